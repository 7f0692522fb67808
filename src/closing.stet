// Closes a debut, at its deadline or when its host says so. This is the only code that compares
// everyone's speeches, and all that leaves it is the program and the notices.
import server/http
import server/jobs
import server/private_rows { Private }
import server/store
import ./debut { Debut }
import ./program { Participant }
import ./state { State, database, notice_in }
import ./stories { Notice }

pub fn add_deadlines(edit router: http.Router<Text>) {
  database.background(edit router, operator => {
    jobs.when_due(
      database,
      state => state.debuts.times(it => it.closes),
      (state, tx, id) => {
        tx.act_for(operator, state.debuts.get(id)?.host else panic("a debut that's due is there"))

        // allow(slow-guard): one pass over the guests and spares is little beside closing.
        close(edit state, id)
      },
    )
  })
}

fn can_close(state: State, id: Str) -> Bool {
  not state.programs.has(id)
    and state.debuts.get(id) is some(party)
    and not party.has_program()
    and party.is_ready_to_close()
}

// So whatever the guests have submitted, a debut that has no program yet gets one.
pub proof fn every_open_debut_can_close(state: State, id: Str) {
  require state.is_valid() and state.debuts.row(id) is some(party) and party.ends_at is none
  claim can_close(state, id)
}

pub fn close(edit state: State, id: Str) fails nothing {
  require can_close(state, id)
  claim never panics except [store.panic_key_has_wrong_type]  // That's a check inside the store.
  claim terminates
  claim state.programs.row(id) is not none
  claim state.debuts.row(id)?.ending is some(:by_host)
  claim if (old state).is_valid() { state.is_valid() }

  // It drops or rewrites nobody's tribute, and puts nothing in a debut's plan, which the celebrant
  // can read, but when and how it ends.
  claim identical(state.submissions, (old state).submissions)
  claim every other: Text {
    identical(plan_in(state.debuts.row(other)), plan_in((old state).debuts.row(other)))
  }

  party = state.debuts.get(id) else never
  confirmed = confirmed_guests(state, id, party)
  arranged = program.arrange(party, confirmed)
  save_notices(edit state.notices, id, confirmed, arranged.notices)
  prove state.can_store(id, party, arranged.slots)
  state.save_program(id, party, arranged.slots)
}

spec fn plan_in(row: Debut?) -> Debut? { Debut { ..(try row), ends_at: none, ending: :by_host } }

type Notices = store.Table<(Text, Text), Private<Notice>>

// Each row is as it was, or else is its own writer's new notice.
spec fn has_only_new_notices(
  table: Notices,
  was: Notices,
  id: Text,
  writers: [Participant],
  notices: [Notice],
) -> Bool {
  writers.size == notices.size and every key: (Text, Text) {
    identical(table.row(key), was.row(key))
      or (key.0 == id and table.row(key)?.owner == key.1 and any i in 0..writers.size {
        writers[i].id == key.1 and identical(notice_in(table.row(key)), some(notices[i]))
      })
  }
}

fn save_notices(edit table: Notices, id: Str, writers: [Participant], notices: [Notice]) {
  proved require notices.size == writers.size
  claim has_only_new_notices(table, old table, id, writers, notices)

  for at, writer in writers {
    invariant has_only_new_notices(table, old table, id, writers, notices)

    table.put((id, writer.id), Private(writer.id, notices[at]))
  }
}

fn confirmed_guests(state: State, id: Str, party: Debut) -> List<Participant> {
  claim every guest in result { state.participant(id, party, guest.id) == guest }

  claim every guest_id: Text {
    if state.participant(id, party, guest_id) is not none {
      any guest in result { guest.id == guest_id }
    }
  }

  claim result.all_distinct(guest => guest.id)

  // There are no more of them than were invited, and no more dancers.
  claim result.size <= party.guests.size
  claim result.count(guest => party.is_dance(guest.segment))
    <= party.guests.entry_list().count(entry => party.is_dance(entry.value.segment))
  claim if every _, guest in party.guests { guest.segment < party.segments.size } {
    result.all(guest => guest.segment < party.segments.size)
  }

  var confirmed = List<Participant>()
  for guest_id, guest in party.guests {
    invariant every earlier in confirmed { not _rest.has(earlier.id) }

    stored = state.submissions.get((id, guest_id)) else continue
    if not party.accepts_arrival(stored.arrives_at) { continue }
    tribute = stored.tribute.read(private_rows.read_as(stored.tribute.owner)) else never
    confirmed.push(Participant {
      id: guest_id,
      segment: guest.segment,
      arrives_at: stored.arrives_at,
      tribute,
    })
  }

  confirmed
}
