// Tests of the whole server: crashes, and requests that are made up for every route.
import server/access_test { Customer }
import server/request_search
import server/scenarios
import ./scenes { log_in, new_party, submission, with_server }

// A customer is everyone at one debut.
fn set_up_customer(name: Str) -> Customer {
  party = new_party(name, "{name}-debutante")
  story = "We got lost in Baguio with {name}"
  dancer = party.confirm("{name}-rose", "Roses", submission("18:00", story, ["Song of {name}"]))
  speaker = party.confirm("{name}-candle", "Candles", submission("19:10", story))
  (spare, dropped) = (log_in(name), party.invite("{name}-dropped", "Candles"))
  dropped_id = party.host.get("{party.path}/guests").text_at("guests.2.id")
  closed = party.with_another_debut("{name}-debutante")
  expect closed.send_invitation("{name}-candle", "Candles").status() == 201
  expect speaker.put("{closed.path}/tribute", submission("18:00", story)).status() == 204
  closed.close()
  expect speaker.get("{closed.path}/notice").status() == 200
  Customer {
    people: [party.host, dancer, speaker, party.celebrant],
    leavers: [
      (spare, spare.new_request("POST", "/logout", "")),
      (dropped, party.host.new_request("DELETE", "{party.path}/guests/{dropped_id}", "")),
    ],
  }
}

test "each route keeps debuts apart" with scenarios {
  set_time_limit(5m)

  // A host may name any account as the celebrant, or as a guest.
  access_test.run(with_server, set_up_customer, [
    :shared_input("POST /debuts", "celebrant"),
    :shared_input("POST /debuts/:id/guests", "account"),
  ])
}

test "no sequence of requests breaks a rule" (seed: request_search.Seed) with scenarios {
  request_search.run(with_server, seed, set_up_customer)
}
