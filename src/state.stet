// The stored data, and the rules that every change to it has to follow.
part state_rules, valid_state

import server/private_rows { Private }
import server/saved_state { Tx }
import server/store
import ./debut { Debut }
import ./old_data
import ./program { Participant, Program, Slot }
import ./songs
import ./stories { Notice }
import ./tribute { Submission, Tribute }

pub data DebutIndexes { host: store.Index<Text>, member: store.Index<Text>, closes: store.Due }

pub DebutIndexes is store.Indexes<Text, Debut> {
  fn add_keys(edit self, _id: Text, row: Debut) {
    @host.add(row.host)
    if not row.has_program() { @closes.add(row.closes_at) }
    for id in [row.host, row.celebrant] { @member.add(id) }
    for id, _ in row.guests {
      if id != row.host { @member.add(id) }
    }
  }
}

pub type State {
  pub debuts: store.Table<Text, Debut, store.InMemory, DebutIndexes> = store.Table(),
  pub submissions: store.Table<(Text, Text), Submission> = store.Table(),  // by debut and guest
  pub programs: store.Table<Text, Private<Program>> = store.Table(),  // by debut, which owns it
  pub notices: store.Table<(Text, Text), Private<Notice>> = store.Table(),  // by debut and guest
}

pub State is store.Tables

pub const database = saved_state.Database<State>.new()

// Closing and a swap both store their program this way. Even one that was clock-ended
// (old_data.stet) then waits for its host, or a swap that shortened it could end the party.
pub fn State.save_program(edit self, id: Str, party: Debut, take slots: List<Slot>) {
  proved require identical(@debuts.row(id), some(party))
  proved require if @is_valid() { @can_store(id, party, slots) }
  claim if (old self).is_valid() { @is_valid() }
  claim if program.is_in_sequence(slots, party.starts_at) {
    @debuts.row(id) is some(stored) and ends_with_last_turn(stored, slots)
  }

  spec kept = slots
  ends_at = slots.last()?.ends_at else party.starts_at
  timed = Debut { ..party, ends_at, ending: :by_host }
  prove if @is_valid() {
    @can_store(id, timed, slots) and ends_with_last_turn(timed, slots)
  }

  @debuts.put(id, timed)
  @programs.put(id, Private(id, Program { slots }))
  prove identical(slots_in(@programs.row(id)), some(kept))
}

pub fn State.remove_submission(edit self, debut_id: Str, guest_id: Str) {
  @submissions.remove((debut_id, guest_id))
  @notices.remove((debut_id, guest_id))
}

pub fn State.remove_debut(edit self, id: Str) {
  // A new table won't compile until it's listed here.
  State { debuts: _, submissions: _, programs: _, notices: _ } = self
  @debuts.remove(id)
  @programs.remove(id)
  _ = @submissions.remove_range(:under(id))
  _ = @notices.remove_range(:under(id))
}

pub State is saved_state.Stored {
  keeps_members = true

  // state_rules.stet has the function for each rule, in this order.
  fn rules(before: State, after: State, edit tx: Tx) {
    // A new table won't compile until it's listed here.
    State { debuts: _, submissions: _, programs: _, notices: _ } = after
    (user, now) = (tx.user_id, tx.now)

    // Who may write what
    kept_debut_writer = tx.keeps_rule(
      "only its host can change a debut",
      only_host_changes_debut(before, after, user),
    )
    proved require kept_debut_writer

    kept_program_writer = tx.keeps_rule(
      "only its host can store a program",
      only_host_stores_program(before, after, user),
    )
    proved require kept_program_writer

    kept_tribute_writer = tx.keeps_rule(
      "only its guest writes a tribute, and only they or the host remove it",
      only_guest_writes_tribute(before, after, user),
    )
    proved require kept_tribute_writer

    kept_notice_owner = tx.keeps_rule(
      "a notice belongs to the guest that it's about",
      guest_owns_notice(before, after),
    )
    proved require kept_notice_owner

    // What has to stay as it is
    kept_celebrant =
      tx.keeps_rule("a debut's celebrant never changes", celebrant_stays(before, after))
    proved require kept_celebrant

    kept_wishes =
      tx.keeps_rule("a debut that has a program keeps its wishes", wishes_stay(before, after))
    proved require kept_wishes

    kept_turns = tx.keeps_rule(
      "everyone in a stored program keeps their song and length of turn",
      turns_stay(before, after),
    )
    proved require kept_turns

    // How a debut ends
    kept_waiting = tx.keeps_rule(
      "a new program waits for its host, who can't finish before its planned end",
      program_waits_for_host(before, after, now),
    )
    proved require kept_waiting

    kept_over =
      tx.keeps_rule("a debut that's over can only be deleted", debut_stays_over(before, after, now))
    proved require kept_over

    kept_keepsake = tx.keeps_rule(
      "a debut that's over keeps its tributes and its program",
      keepsake_stays(before, after, now),
    )
    proved require kept_keepsake

    // What a valid state implies
    enough_spares = spares_suffice(before, after)
    tx.guard_rule("a debut has a spare song for each dancer", enough_spares)
    fitting_programs = programs_fit(before, after)
    tx.guard_rule("a program has the right guests, times and songs", fitting_programs)

    // No route or job leaves the state invalid, or is refused by those two guards. The `if` leaves
    // out the tests that break a rule on purpose.
    if not tx.skips_proof {
      proved require if before.is_valid() { after.is_valid() }
      proved require if before.is_valid() { enough_spares }
      proved require if before.is_valid() { fitting_programs }
    }

    // The one rule that a request can break
    tx.guard_rule(
      "a host has at most 50 debuts",
      hosts_are_within_quota(before, after),
      message: "You have too many debuts.",
    )
  }
}
