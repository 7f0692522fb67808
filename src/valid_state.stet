// What's true of the stored rows between changes. `State.rules` has the lines that prove that
// every route and job keeps it true. Nothing here runs.
part of state

pub proof fn new_state_is_valid() { claim State {}.is_valid() }

pub spec fn State.is_valid(self) -> Bool {
  @has_plans_that_can_close()
    and @has_tributes_by_their_guests()
    and @has_programs_for_closed_debuts()
    and @has_no_program_that_ends_by_clock()
    and @has_sound_programs()
    and @has_right_turns()
    and @has_notices_about_own_speeches()
}

spec fn State.has_plans_that_can_close(self) -> Bool {
  every id: Text {
    if @debuts.row(id) is some(party) {
      party.guests.size <= debut.max_guests
        and (every _, guest in party.guests { guest.segment < party.segments.size })
        and has_spare_for_each_dancer(party)
    }
  }
}

pub spec fn has_spare_for_each_dancer(party: Debut) -> Bool {
  if songs.count_different(party.spare_songs) returns different {
    party.guests.entry_list().count(entry => party.is_dance(entry.value.segment)) <= different
  }
}

spec fn State.has_tributes_by_their_guests(self) -> Bool {
  every key: (Text, Text) {
    if @submissions.row(key) is some(row) { row.tribute.owner == key.1 }
  }
}

spec fn State.has_programs_for_closed_debuts(self) -> Bool {
  every id: Text {
    if @debuts.row(id)?.ends_at is not none {
      @programs.row(id)?.owner == id
    } else {
      @programs.row(id) is none
    }
  }
}

spec fn State.has_no_program_that_ends_by_clock(self) -> Bool {
  every id: Text {
    if @debuts.row(id) is some(party) and party.ends_at is not none {
      party.ending is not :by_clock
    }
  }
}

spec fn State.has_sound_programs(self) -> Bool {
  every id: Text {
    if @debuts.row(id) is some(party) and slots_in(@programs.row(id)) is some(slots) {
      program.is_sound(party, slots) and ends_with_last_turn(party, slots)
    }
  }
}

// The debut's stored end, which the host's finish waits for, is the last turn's, and no earlier
// than any other's.
spec fn ends_with_last_turn(party: Debut, slots: [Slot]) -> Bool {
  party.ends_at is some(ends_at)
    and ends_at == (slots.last()?.ends_at else party.starts_at)
    and every slot in slots { slot.ends_at <= ends_at }
}

spec fn State.has_right_turns(self) -> Bool {
  every key: (Text, Text) {
    if @debuts.row(key.0) is some(party) and slots_in(@programs.row(key.0)) is some(slots) {
      @is_right_for(key.0, party, slots, key.1)
    }
  }
}

spec fn State.has_notices_about_own_speeches(self) -> Bool {
  every key: (Text, Text) {
    if notice_in(@notices.row(key)) is some(notice) {
      tribute_in(@submissions.row(key)) is some(own) and program.is_notice_for(notice, own)
    }
  }
}

// All that a valid state asks of a debut's program, but for the debut's stored end.
pub spec fn State.can_store(self, id: Text, party: Debut, slots: [Slot]) -> Bool {
  program.is_sound(party, slots)
    and every guest_id: Text { @is_right_for(id, party, slots, guest_id) }
}

// A confirmed guest has the right turn, and anyone else has none.
pub spec fn State.is_right_for(
  self,
  id: Text,
  party: Debut,
  slots: [Slot],
  guest_id: Text,
) -> Bool {
  guest = @participant(id, party, guest_id)
    else return every slot in slots { slot.guest != guest_id }
  program.has_right_turn(party, slots, guest)
}

// A guest is confirmed while they have a tribute whose arrival is within 12 hours of the start.
pub spec fn State.participant(self, id: Text, party: Debut, guest_id: Text) -> Participant? {
  submission = @submissions.row((id, guest_id))
  segment = (try party.guests.get(guest_id)).segment
  arrives_at = (try submission).arrives_at
  if arrives_at < party.starts_at - 12h or arrives_at > party.starts_at + 12h { return none }
  Participant { id: guest_id, segment, arrives_at, tribute: try tribute_in(submission) }
}

// ## What's inside a private row

pub spec fn tribute_in(row: Submission?) -> Tribute? {
  stored = (try row).tribute
  stored.read(private_rows.read_as(stored.owner))
}

pub spec fn slots_in(row: Private<Program>?) -> List<Slot>? {
  stored = try row
  stored.read(private_rows.read_as(stored.owner))?.slots
}

pub spec fn notice_in(row: Private<Notice>?) -> Notice? {
  stored = try row
  stored.read(private_rows.read_as(stored.owner))
}
