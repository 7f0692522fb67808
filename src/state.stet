// The stored data, and the rules that every change to it has to follow.
part valid_state

import server/private_rows { Private }
import server/saved_state { Tx }
import server/store
import ./debut { Debut }
import ./program { Participant, Program, Slot }
import ./songs
import ./stories { Notice }
import ./tribute { Submission, Tribute }

const max_debuts_per_host = 50

pub data DebutIndexes { host: store.Index<Text>, member: store.Index<Text>, closes: store.Due }

pub DebutIndexes is store.Indexes<Text, Debut> {
  fn add_keys(edit self, _id: Text, row: Debut) {
    @host.add(row.host)
    if not row.has_program() { @closes.add(row.closes_at) }
    for id in [row.host, row.celebrant] { @member.add(id) }
    for id, _ in row.guests {
      if id != row.host { @member.add(id) }
    }
  }
}

pub type State {
  pub debuts: store.Table<Text, Debut, store.InMemory, DebutIndexes> = store.Table(),
  pub submissions: store.Table<(Text, Text), Submission> = store.Table(),  // by debut and guest
  pub programs: store.Table<Text, Private<Program>> = store.Table(),  // by debut, which owns it
  pub notices: store.Table<(Text, Text), Private<Notice>> = store.Table(),  // by debut and guest
}

pub State is store.Tables

pub const database = saved_state.Database<State>.new()

// Closing and a swap both store their program this way. The debut then waits for its host, even if
// it had an older program that ended by the clock, or a swap that shortened that could end the
// party.
pub fn State.save_program(edit self, id: Str, party: Debut, take slots: List<Slot>) {
  proved require identical(@debuts.row(id), some(party))
  proved require if @is_valid() { @can_store(id, party, slots) }
  claim if (old self).is_valid() { @is_valid() }
  claim if program.is_in_sequence(slots, party.starts_at) {
    @debuts.row(id) is some(stored) and ends_with_last_turn(stored, slots)
  }

  spec kept = slots
  ends_at = slots.last()?.ends_at else party.starts_at
  timed = Debut { ..party, ends_at, ending: :by_host }
  prove if @is_valid() {
    @can_store(id, timed, slots) and ends_with_last_turn(timed, slots)
  }

  @debuts.put(id, timed)
  @programs.put(id, Private(id, Program { slots }))
  prove identical(slots_in(@programs.row(id)), some(kept))
}

pub fn State.remove_submission(edit self, debut_id: Str, guest_id: Str) {
  @submissions.remove((debut_id, guest_id))
  @notices.remove((debut_id, guest_id))
}

pub fn State.remove_debut(edit self, id: Str) {
  // A new table won't compile until it's listed here.
  State { debuts: _, submissions: _, programs: _, notices: _ } = self
  @debuts.remove(id)
  @programs.remove(id)
  _ = @submissions.remove_range(:under(id))
  _ = @notices.remove_range(:under(id))
}

pub State is saved_state.Stored {
  keeps_members = true

  fn rules(before: State, after: State, edit tx: Tx) {
    // A new table won't compile until it's listed here.
    State { debuts, submissions, programs, notices } = after

    only_host = debuts.all_changes(before.debuts, (_, was, now) => {
      (was is none or was?.host == tx.user_id) and (now is none or now?.host == tx.user_id)
    })

    kept_only_host = tx.keeps_rule("only its host can change a debut", only_host)
    proved require kept_only_host

    same_celebrant = debuts.all_changes(before.debuts, (_, was, now) => {
      was is none or now is none or was?.celebrant == now?.celebrant
    })

    kept_same_celebrant = tx.keeps_rule("a debut's celebrant never changes", same_celebrant)
    proved require kept_same_celebrant

    // Only the host can make these changes, by the first rule.
    waits_for_host = debuts.all_changes(before.debuts, (_, was, now) => {
      party = now else return true
      not party.has_program() or match party.ending {
        // An old program may stay as it was, as when a name is corrected.
        :by_clock => was?.ending is some(:by_clock)
          and was?.starts_at == party.starts_at
          and was?.ends_at == party.ends_at
        :by_host => true
        :finished => party.has_reached_planned_end(tx.now) and was?.ends_at == party.ends_at
      }
    })

    kept_waits_for_host = tx.keeps_rule(
      "a new program waits for its host, who can't finish before its planned end",
      waits_for_host,
    )
    proved require kept_waits_for_host

    // The cue cards read the breaks from the wishes, so those have to be the ones that closing
    // used.
    wishes_stay = debuts.all_changes(before.debuts, (_, was, now) => {
      party = now else return true
      not party.has_program() or was?.wishes == party.wishes
    })

    kept_wishes_stay = tx.keeps_rule("a debut that has a program keeps its wishes", wishes_stay)
    proved require kept_wishes_stay

    // The celebrant may have read the tributes by then, so there can't be another party.
    stays_over = debuts.all_changes(before.debuts, (_, was, now) => {
      now is none or was?.stage(tx.now) is not some(:over)
    })

    kept_stays_over = tx.keeps_rule("a debut that's over can only be deleted", stays_over)
    proved require kept_stays_over

    // Nor can what she reads be rewritten, or taken out of her keepsake.
    tributes_stay = submissions.all_changes(before.submissions, ((id, _), _, _) => {
      not debuts.has(id) or not before.is_over(id, tx.now)
    })

    program_stays = programs.all_changes(before.programs, (id, _, _) => {
      not debuts.has(id) or not before.is_over(id, tx.now)
    })

    kept_keepsake_stays = tx.keeps_rule(
      "a debut that's over keeps its tributes and its program",
      tributes_stay and program_stays,
    )
    proved require kept_keepsake_stays

    only_host_swaps = programs.all_changes(
      before.programs,
      (id, _, now) => now is none or debuts.get(id)?.host == tx.user_id,
    )
    kept_only_host_swaps = tx.keeps_rule("only its host can store a program", only_host_swaps)
    proved require kept_only_host_swaps

    turns_stay = programs.all_changes(before.programs, (id, was, now) => {
      earlier = was?.read(private_rows.read_as(id))?.slots else return true
      later = now?.read(private_rows.read_as(id))?.slots else return true
      has_same_turns(earlier, later)
    })

    kept_turns_stay =
      tx.keeps_rule("everyone in a stored program keeps their song and length of turn", turns_stay)
    proved require kept_turns_stay

    // A new build may take two stored spares for one song. The host has to be able to reopen that
    // debut, in order to add another, so it may stay as short as it is.
    enough_spares = debuts.all_changes(before.debuts, (_, was, now) => {
      missing = now?.missing_spares() else return true
      missing == 0 or (was is some(earlier) and missing <= earlier.missing_spares())
    })

    tx.guard_rule("a debut has a spare song for each dancer", enough_spares)

    only_writer = submissions.all_changes(before.submissions, ((debut_id, guest_id), _, now) => {
      if now is some(row) {
        guest_id == tx.user_id
          and row.tribute.owner == tx.user_id
          and debuts.get(debut_id) is some(party)
          and party.guests.has(guest_id)
      } else {
        guest_id == tx.user_id or before.debuts.get(debut_id)?.host == tx.user_id
      }
    })

    kept_only_writer = tx.keeps_rule(
      "only its guest writes a tribute, and only they or the host remove it",
      only_writer,
    )
    proved require kept_only_writer

    own_notices = notices.all_changes(
      before.notices,
      ((_, guest_id), _, now) => now is none or now?.owner == guest_id,
    )
    kept_own_notices = tx.keeps_rule("a notice belongs to the guest that it's about", own_notices)
    proved require kept_own_notices

    programs_fit = debuts.all_changes(before.debuts, (id, _, _) => after.program_fits(id))
      and submissions.all_changes(before.submissions, ((id, _), _, _) => after.program_fits(id))
      and programs.all_changes(before.programs, (id, was, _) => {
        after.program_fits(id) and (was is not none or not after.repeats_a_song(id))
      })

    tx.guard_rule("a program has the right guests, times and songs", programs_fit)

    within_quota = debuts.all_new_values(
      before.debuts,
      row => row.host,
      host => debuts.count_by(it => it.host, host) <= max_debuts_per_host,
    )
    tx.guard_rule(
      "a host has at most 50 debuts",
      within_quota,
      message: "You have too many debuts.",
    )

    // No route or job leaves the state invalid, or is refused by the two guards that follow from
    // that. The `if` leaves out the tests that break a rule on purpose.
    if not tx.skips_proof {
      proved require if before.is_valid() { after.is_valid() }
      proved require if before.is_valid() { enough_spares }
      proved require if before.is_valid() { programs_fit }
    }
  }
}

fn State.is_over(self, id: Str, now: Moment) -> Bool { @debuts.get(id)?.stage(now) is some(:over) }

fn has_same_turns(earlier: [Slot], later: [Slot]) -> Bool {
  later.size == earlier.size and later.all(now => {
    earlier.any(was => {
      now.guest == was.guest and now.song == was.song and now.length() == was.length()
    })
  })
}

// Compares a debut's program with its stored rows. It leaves out whether each speech fits its turn,
// since counting everyone's words again would hold up other writers.
fn State.program_fits(self, id: Str) -> Bool {
  claim if @is_valid() { result }

  party = @debuts.get(id) else return not @programs.has(id)
  ends_at = party.ends_at else return not @programs.has(id)
  slots = @programs.get(id)?.read(private_rows.read_as(id))?.slots else return false
  prove if @is_valid() {
    @can_store(id, party, slots) and ends_with_last_turn(party, slots)
  }

  prove if @is_valid() {
    every slot in slots { @slot_fits(id, party, slot) }
  }

  slots.all(slot => slot.ends_at <= ends_at and @slot_fits(id, party, slot))
    and party.guests.all((guest_id, _) => @has_turns_due(id, party, slots, guest_id))
    and follow_each_other(slots, party.starts_at)
}

// A confirmed guest is due one turn, and any other none.
fn State.has_turns_due(self, id: Str, party: Debut, slots: [Slot], guest_id: Str) -> Bool {
  is_confirmed =
    @submissions.get((id, guest_id)) is some(row) and party.accepts_arrival(row.arrives_at)
  count_turns(slots, guest_id) == if is_confirmed { 1 } else { 0 }
}

fn State.slot_fits(self, id: Str, party: Debut, slot: Slot) -> Bool {
  guest = party.guests.get(slot.guest) else return false
  row = @submissions.get((id, slot.guest)) else return false
  chosen = row.tribute.read(private_rows.read_as(slot.guest))?.songs else return false
  has_right_song = if slot.song is some(song) {
    party.is_dance(guest.segment) and (chosen.has(song) or party.spare_songs.has(song))
  } else {
    not party.is_dance(guest.segment)
  }

  slot.segment == guest.segment and slot.starts_at >= row.arrives_at and has_right_song
}

fn count_turns(slots: [Slot], guest_id: Str) -> Int {
  claim if slots.all_distinct(slot => slot.guest) {
    result == if any slot in slots { slot.guest == guest_id } { 1 } else { 0 }
  }

  slots.count(slot => slot.guest == guest_id)
}

fn follow_each_other(slots: [Slot], starts_at: Moment) -> Bool {
  slots.all(slot => starts_at <= slot.starts_at <= slot.ends_at)
    and every i in 1..slots.size { slots[i - 1].ends_at <= slots[i].starts_at }
}

// This is only asked of a program as it's first stored, since a later build may take two of its
// songs for one, and that shouldn't stop a rewording or a swap. Its songs can't change after that.
fn State.repeats_a_song(self, id: Str) -> Bool {
  claim if @is_valid() { not result }

  slots = @programs.get(id)?.read(private_rows.read_as(id))?.slots else return false
  prove if @is_valid() { songs.are_different(slots.filter_map(slot => slot.song)) }
  played = slots.filter_map(slot => slot.song)
  keys = played.map(song => song.key())
  prove every song in played { song.key() returns _ }
  Set.of(keys).size < keys.size
}
