// Closes a debut, at its deadline or when its host says so. This is the only code that reads
// everyone's tributes, and all that leaves it is the program and the notices.
import server/http
import server/jobs
import server/private_rows { Private }
import ./program { Participant, Program }
import ./state { database, State }

pub fn add_deadlines(edit router: http.Router<Text>) {
  database.background(edit router, operator => {
    jobs.when_due(
      database,
      state => state.debuts.times(it => it.closes),
      (state, tx, id) => {
        tx.act_for(operator, state.debuts.get(id)?.host else panic("a debut that's due is there"))
        close(edit state, id)
      },
    )
  })
}

pub fn close(edit state: State, id: Str) {
  var party = state.debuts.get(id) else panic("the caller has found this debut")
  var confirmed = List<Participant>()
  for guest_id, guest in party.guests {
    stored = state.submissions.get((id, guest_id)) else continue
    if not party.accepts_arrival(stored.arrives_at) { continue }
    tribute = stored.tribute.read(private_rows.read_as(guest_id)) else panic("it's their own")
    confirmed.push(Participant {
      id: guest_id,
      segment: guest.segment,
      arrives_at: stored.arrives_at,
      tribute,
    })
  }

  arranged = program.arrange(party, confirmed)
  party.ends_at = arranged.slots.last()?.ends_at else party.starts_at
  state.programs.insert(id, Private(id, Program { slots: arranged.slots }))
  state.debuts.put(id, party)
  for i, writer in confirmed {
    state.notices.put((id, writer.id), Private(writer.id, arranged.notices[i]))
  }
}
