// A function for each rule that `State.rules` lists. Each looks only at the rows that a change has
// touched.
part of state

// ## Who may write what

fn only_host_changes_debut(before: State, after: State, user_id: Str) -> Bool {
  after.debuts.all_changes(before.debuts, (_, was, now) => {
    (was is none or was?.host == user_id) and (now is none or now?.host == user_id)
  })
}

// This covers closing, even at the deadline, as well as swaps.
fn only_host_stores_program(before: State, after: State, user_id: Str) -> Bool {
  after.programs.all_changes(before.programs, (id, _, now) => {
    now is none or after.debuts.get(id)?.host == user_id
  })
}

fn only_guest_writes_tribute(before: State, after: State, user_id: Str) -> Bool {
  after.submissions.all_changes(before.submissions, ((debut_id, guest_id), _, now) => {
    if now is some(row) {
      guest_id == user_id
        and row.tribute.owner == user_id
        and after.debuts.get(debut_id) is some(party)
        and party.guests.has(guest_id)
    } else {
      guest_id == user_id or before.debuts.get(debut_id)?.host == user_id
    }
  })
}

fn guest_owns_notice(before: State, after: State) -> Bool {
  after.notices.all_changes(before.notices, ((_, guest_id), _, now) => {
    now is none or now?.owner == guest_id
  })
}

// ## What has to stay as it is

fn celebrant_stays(before: State, after: State) -> Bool {
  after.debuts.all_changes(before.debuts, (_, was, now) => {
    was is none or now is none or was?.celebrant == now?.celebrant
  })
}

// The cue cards read the breaks from the wishes, so those have to be the ones that closing used.
fn wishes_stay(before: State, after: State) -> Bool {
  after.debuts.all_changes(before.debuts, (_, was, now) => {
    party = now else return true
    not party.has_program() or was?.wishes == party.wishes
  })
}

fn turns_stay(before: State, after: State) -> Bool {
  after.programs.all_changes(before.programs, (id, was, now) => {
    earlier = was?.read(private_rows.read_as(id))?.slots else return true
    later = now?.read(private_rows.read_as(id))?.slots else return true
    has_same_turns(earlier, later)
  })
}

fn has_same_turns(earlier: [Slot], later: [Slot]) -> Bool {
  later.size == earlier.size and later.all(now => {
    earlier.any(was => {
      now.guest == was.guest and now.song == was.song and now.length() == was.length()
    })
  })
}

// ## How a debut ends

// Only the host can make these changes, by `only_host_changes_debut`.
fn program_waits_for_host(before: State, after: State, time: Moment) -> Bool {
  after.debuts.all_changes(before.debuts, (_, was, now) => {
    party = now else return true
    not party.has_program() or match party.ending {
      :by_clock => old_data.stays_clock_ended(was, party)
      :by_host => true
      :finished => party.has_reached_planned_end(time) and was?.ends_at == party.ends_at
    }
  })
}

// The celebrant may have read the tributes by then, so there can't be another party.
fn debut_stays_over(before: State, after: State, time: Moment) -> Bool {
  after.debuts.all_changes(before.debuts, (_, was, now) => {
    now is none or was?.stage(time) is not some(:over)
  })
}

// Nor can what she reads be rewritten, or taken out of her keepsake.
fn keepsake_stays(before: State, after: State, time: Moment) -> Bool {
  tributes_stay = after.submissions.all_changes(before.submissions, ((id, _), _, _) => {
    not after.debuts.has(id) or not before.is_over(id, time)
  })

  tributes_stay and after.programs.all_changes(before.programs, (id, _, _) => {
    not after.debuts.has(id) or not before.is_over(id, time)
  })
}

fn State.is_over(self, id: Str, now: Moment) -> Bool { @debuts.get(id)?.stage(now) is some(:over) }

// ## What a valid state implies

fn spares_suffice(before: State, after: State) -> Bool {
  after.debuts.all_changes(before.debuts, (_, was, now) => {
    missing = now?.missing_spares() else return true
    missing == 0 or old_data.is_no_shorter_of_spares(was, missing)
  })
}

fn programs_fit(before: State, after: State) -> Bool {
  after.debuts.all_changes(before.debuts, (id, _, _) => after.program_fits(id))
    and after.submissions.all_changes(before.submissions, ((id, _), _, _) => after.program_fits(id))
    and after.programs.all_changes(before.programs, (id, was, _) => {
      after.program_fits(id) and (was is not none or not after.repeats_a_song(id))
    })
}

// Compares a debut's program with its stored rows. It leaves out whether each speech fits its turn,
// since counting everyone's words again would hold up other writers.
fn State.program_fits(self, id: Str) -> Bool {
  claim if @is_valid() { result }

  party = @debuts.get(id) else return not @programs.has(id)
  ends_at = party.ends_at else return not @programs.has(id)
  slots = @programs.get(id)?.read(private_rows.read_as(id))?.slots else return false
  prove if @is_valid() {
    @can_store(id, party, slots) and ends_with_last_turn(party, slots)
  }

  prove if @is_valid() {
    every slot in slots { @slot_fits(id, party, slot) }
  }

  slots.all(slot => slot.ends_at <= ends_at and @slot_fits(id, party, slot))
    and party.guests.all((guest_id, _) => @has_turns_due(id, party, slots, guest_id))
    and follow_each_other(slots, party.starts_at)
}

// A confirmed guest is due one turn, and any other none.
fn State.has_turns_due(self, id: Str, party: Debut, slots: [Slot], guest_id: Str) -> Bool {
  is_confirmed =
    @submissions.get((id, guest_id)) is some(row) and party.accepts_arrival(row.arrives_at)
  count_turns(slots, guest_id) == if is_confirmed { 1 } else { 0 }
}

fn State.slot_fits(self, id: Str, party: Debut, slot: Slot) -> Bool {
  guest = party.guests.get(slot.guest) else return false
  row = @submissions.get((id, slot.guest)) else return false
  chosen = row.tribute.read(private_rows.read_as(slot.guest))?.songs else return false
  has_right_song = if slot.song is some(song) {
    party.is_dance(guest.segment) and (chosen.has(song) or party.spare_songs.has(song))
  } else {
    not party.is_dance(guest.segment)
  }

  slot.segment == guest.segment and slot.starts_at >= row.arrives_at and has_right_song
}

fn count_turns(slots: [Slot], guest_id: Str) -> Int {
  claim if slots.all_distinct(slot => slot.guest) {
    result == if any slot in slots { slot.guest == guest_id } { 1 } else { 0 }
  }

  slots.count(slot => slot.guest == guest_id)
}

fn follow_each_other(slots: [Slot], starts_at: Moment) -> Bool {
  slots.all(slot => starts_at <= slot.starts_at <= slot.ends_at)
    and every i in 1..slots.size { slots[i - 1].ends_at <= slots[i].starts_at }
}

// This is only asked of a program as it's first stored, so that merged titles (old_data.stet) don't
// stop a rewording or a swap. Its songs can't change after that.
fn State.repeats_a_song(self, id: Str) -> Bool {
  claim if @is_valid() { not result }

  slots = @programs.get(id)?.read(private_rows.read_as(id))?.slots else return false
  prove if @is_valid() { songs.are_different(slots.filter_map(slot => slot.song)) }
  played = slots.filter_map(slot => slot.song)
  keys = played.map(song => song.key())
  prove every song in played { song.key() returns _ }
  Set.of(keys).size < keys.size
}

// ## The one rule that a request can break

const max_debuts_per_host = 50

fn hosts_are_within_quota(before: State, after: State) -> Bool {
  after.debuts.all_new_values(
    before.debuts,
    row => row.host,
    host => after.debuts.count_by(it => it.host, host) <= max_debuts_per_host,
  )
}
