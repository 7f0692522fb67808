// The stored data, and the rules that every change to it has to follow.
import server/saved_state { Tx }
import server/store
import ./debut { Debut }

const max_debuts_per_host = 50

pub data DebutIndexes { host: store.Index<Text>, member: store.Index<Text> }

pub DebutIndexes is store.Indexes<Text, Debut> {
  fn add_keys(edit self, _id: Text, row: Debut) {
    @host.add(row.host)
    for id in [row.host, row.celebrant] { @member.add(id) }
    for id, _ in row.guests {
      if id != row.host { @member.add(id) }
    }
  }
}

pub type State {
  pub debuts: store.Table<Text, Debut, store.InMemory, DebutIndexes> = store.Table(),
}

pub State is store.Tables

pub const database = saved_state.Database<State>.new()

pub State is saved_state.Stored {
  keeps_members = true

  fn rules(before: State, after: State, edit tx: Tx) {
    // A new table won't compile until it's listed here.
    State { debuts } = after

    only_host = debuts.all_changes(before.debuts, (_, was, now) => {
      (was is none or was?.host == tx.user_id) and (now is none or now?.host == tx.user_id)
    })

    tx.guard_rule("only its host can change a debut", only_host)

    same_celebrant = debuts.all_changes(before.debuts, (_, was, now) => {
      was is none or now is none or was?.celebrant == now?.celebrant
    })

    tx.guard_rule("a debut's celebrant never changes", same_celebrant)

    enough_spares =
      debuts.all_changes(before.debuts, (_, _, now) => now?.has_enough_spares() else true)
    tx.guard_rule("a debut has a spare song for each dancer", enough_spares)

    within_quota = debuts.all_new_values(
      before.debuts,
      row => row.host,
      host => debuts.count_by(it => it.host, host) <= max_debuts_per_host,
    )
    tx.guard_rule(
      "a host has at most 50 debuts",
      within_quota,
      message: "You have too many debuts.",
    )
  }
}
