// Tests of the whole server: crashes, and requests that are made up for every route.
import server/access_test { Customer }
import server/request_search
import server/scenarios { anonymous, day, wait }
import server/two_worlds
import ./scenes { log_in, new_cast, new_party, submission, with_server }

// A customer is everyone at one debut.
fn set_up_customer(name: Str) -> Customer {
  party = new_party(name, "{name}-debutante")
  story = "We got lost in Baguio with {name}"
  dancer = party.confirm("{name}-rose", "Roses", submission("18:00", story, ["Song of {name}"]))
  speaker = party.confirm("{name}-candle", "Candles", submission("19:10", story))
  (spare, dropped) = (log_in(name), party.invite("{name}-dropped", "Candles"))
  dropped_id = party.host.get("{party.path}/guests").text_at("guests.2.id")
  closed = party.with_another_debut("{name}-debutante")
  expect closed.send_invitation("{name}-candle", "Candles").status() == 201
  expect speaker.put("{closed.path}/tribute", submission("18:00", story)).status() == 204
  closed.close()
  expect speaker.get("{closed.path}/notice").status() == 200
  Customer {
    people: [party.host, dancer, speaker, party.celebrant],
    leavers: [
      (spare, spare.new_request("POST", "/logout", "")),
      (dropped, party.host.new_request("DELETE", "{party.path}/guests/{dropped_id}", "")),
    ],
  }
}

test "each route keeps debuts apart" with scenarios {
  set_time_limit(5m)

  // A host may name any account as the celebrant, or as a guest.
  access_test.run(with_server, set_up_customer, [
    :shared_input("POST /debuts", "celebrant"),
    :untested("GET /debuts/:id/keepsake"),  // It takes days to open, so it has its own scene.
    :shared_input("POST /debuts/:id/guests", "account"),
  ])
}

test "no sequence of requests breaks a rule" (seed: request_search.Seed) with scenarios {
  request_search.run(with_server, seed, set_up_customer)
}

// The next two tests play a scene in two worlds that differ in one secret. The outsiders then try
// every route, and must be sent the same bytes in both.
test "before the party, the celebrant can't tell what a guest has submitted, or whether they did"
    with scenarios {
  set_time_limit(5m)
  has_started = each(false, true)
  two_worlds.run(with_server, worlds => {
    party = new_party()
    _ = party.confirm("carlo", "Roses", submission("20:00", "We got lost in Baguio.", ["Ikaw"]))
    ben = party.invite("ben", "Roses")
    _ = worlds.secretly(
      owner: ben,
      outsiders: [party.celebrant, anonymous()],
      () => ben.put("{party.path}/tribute", submission("18:00", "We got lost in Baguio.", [
        "Ikaw",
      ])),
    )
    if has_started { wait(day * 5 + 2h + 10m) }
    _ = party.celebrant.put("{party.path}/tribute/speech", `{"speech":"We got lost in Baguio."}`)
    _ = party.celebrant.delete("{party.path}/tribute")
  })
}

test "neither a notice nor a cue card depends on another guest's own words" with scenarios {
  set_time_limit(5m)
  two_worlds.run(with_server, worlds => {
    cast = new_cast()
    path = "{cast.party.path}/tribute"
    _ = worlds.secretly_either(
      owner: cast.bea,
      outsiders: [cast.ana, cast.party.host],
      () => cast.bea.put(path, submission("19:08", "I got lost in Baguio, hunting taho.")),
      () => cast.bea.put(path, submission("19:08", "Your violin! It got lost in Baguio.")),
    )
    cast.party.close()
    bea_id = cast.party.host.get("{cast.party.path}/guests").text_at("guests.3.id")
    _ = (cast.ana.delete(path), cast.party.host.delete("{cast.party.path}/guests/{bea_id}"))
  })
}
