// The stored data, and the rules that every change to it has to follow.
import server/private_rows { Private }
import server/saved_state { Tx }
import server/store
import ./debut { Debut }
import ./program { Program, Slot }
import ./stories { Notice }
import ./tribute { Submission }

const max_debuts_per_host = 50

pub data DebutIndexes { host: store.Index<Text>, member: store.Index<Text>, closes: store.Due }

pub DebutIndexes is store.Indexes<Text, Debut> {
  fn add_keys(edit self, _id: Text, row: Debut) {
    @host.add(row.host)
    if not row.has_program() { @closes.add(row.closes_at) }
    for id in [row.host, row.celebrant] { @member.add(id) }
    for id, _ in row.guests {
      if id != row.host { @member.add(id) }
    }
  }
}

pub type State {
  pub debuts: store.Table<Text, Debut, store.InMemory, DebutIndexes> = store.Table(),
  pub submissions: store.Table<(Text, Text), Submission> = store.Table(),  // by debut and guest
  pub programs: store.Table<Text, Private<Program>> = store.Table(),  // by debut, which owns it
  pub notices: store.Table<(Text, Text), Private<Notice>> = store.Table(),  // by debut and guest
}

pub State is store.Tables

pub const database = saved_state.Database<State>.new()

pub fn State.remove_submission(edit self, debut_id: Str, guest_id: Str) {
  @submissions.remove((debut_id, guest_id))
  @notices.remove((debut_id, guest_id))
}

pub fn State.remove_debut(edit self, id: Str) {
  // A new table won't compile until it's listed here.
  State { debuts: _, submissions: _, programs: _, notices: _ } = self
  @debuts.remove(id)
  @programs.remove(id)
  _ = @submissions.remove_range(:under(id))
  _ = @notices.remove_range(:under(id))
}

pub State is saved_state.Stored {
  keeps_members = true

  fn rules(before: State, after: State, edit tx: Tx) {
    // A new table won't compile until it's listed here.
    State { debuts, submissions, programs, notices } = after

    only_host = debuts.all_changes(before.debuts, (_, was, now) => {
      (was is none or was?.host == tx.user_id) and (now is none or now?.host == tx.user_id)
    })

    tx.guard_rule("only its host can change a debut", only_host)

    same_celebrant = debuts.all_changes(before.debuts, (_, was, now) => {
      was is none or now is none or was?.celebrant == now?.celebrant
    })

    tx.guard_rule("a debut's celebrant never changes", same_celebrant)

    enough_spares =
      debuts.all_changes(before.debuts, (_, _, now) => now?.has_enough_spares() else true)
    tx.guard_rule("a debut has a spare song for each dancer", enough_spares)

    only_writer = submissions.all_changes(before.submissions, ((debut_id, guest_id), _, now) => {
      if now is some(row) {
        guest_id == tx.user_id
          and row.tribute.owner == tx.user_id
          and debuts.get(debut_id) is some(party)
          and party.guests.has(guest_id)
      } else {
        guest_id == tx.user_id or before.debuts.get(debut_id)?.host == tx.user_id
      }
    })

    tx.guard_rule(
      "only its guest writes a tribute, and only they or the host remove it",
      only_writer,
    )

    own_notices = notices.all_changes(
      before.notices,
      ((_, guest_id), _, now) => now is none or now?.owner == guest_id,
    )
    tx.guard_rule("a notice belongs to the guest that it's about", own_notices)

    programs_fit = changed_debuts(before, after).all(id => {
      after.program_fits(id, programs.get(id)?.read(private_rows.read_as(id))?.slots)
    })

    tx.guard_rule("a program has each confirmed guest once, after they arrive", programs_fit)

    within_quota = debuts.all_new_values(
      before.debuts,
      row => row.host,
      host => debuts.count_by(it => it.host, host) <= max_debuts_per_host,
    )
    tx.guard_rule(
      "a host has at most 50 debuts",
      within_quota,
      message: "You have too many debuts.",
    )
  }
}

// The ids of the debuts of which any row was added, edited or removed.
fn changed_debuts(before: State, after: State) -> Set<Text> {
  var ids = Set<Text>()
  _ = after.debuts.all_changes(before.debuts, (id, _, _) => {
    ids.add(id)
    true
  })

  _ = after.submissions.all_changes(before.submissions, ((id, _), _, _) => {
    ids.add(id)
    true
  })

  _ = after.programs.all_changes(before.programs, (id, _, _) => {
    ids.add(id)
    true
  })

  ids
}

// Compares a debut's program with its stored rows. The proofs in program.stet begin from a list of
// participants, so they don't cover making that list, or a later edit to a guest.
fn State.program_fits(self, id: Str, program_slots: List<Slot>?) -> Bool {
  party = @debuts.get(id) else return program_slots is none
  ends_at = party.ends_at else return program_slots is none
  slots = program_slots else return false
  slots.all(slot => party.guests.has(slot.guest) and slot.ends_at <= ends_at)
    and party.guests.all((guest_id, guest) => {
      own = slots.filter(slot => slot.guest == guest_id)
      if @submissions.get((id, guest_id))?.arrives_at is some(time)
          and party.accepts_arrival(time) {
        own is [slot] and slot.segment == guest.segment and slot.starts_at >= time
      } else {
        own.is_empty()
      }
    })
}
