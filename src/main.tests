// Tests of the whole server: crashes, and requests that are made up for every route.
import json
import tasks
import server/access_test { Customer }
import server/request_search
import server/scenarios { anonymous, day, power_loss, start, wait }
import server/two_worlds
import ./debut { Stage }
import ./scenes {
  arrival, in_any_order, log_in, new_cast, new_party, sign_up, spare_songs, submission, with_server,
}

// A customer is everyone at three debuts: one that's open, one that's closed and one that's over.
fn set_up_customer(name: Str) -> Customer {
  party = new_party(name, "{name}-debutante")
  story = "We got lost in Baguio with {name}"
  dancer = party.confirm("{name}-rose", "Roses", submission("18:00", story, ["Song of {name}"]))
  speaker = party.confirm("{name}-candle", "Candles", submission("19:10", story))
  (spare, dropped) = (log_in(name), party.invite("{name}-dropped", "Roses"))
  dropped_id = party.host.get("{party.path}/guests").text_at("guests.2.id")
  for place in ["first", "last"] {
    party.wish("""
      \{"segments": [\{"name": "Roses", "{place}": [@{name}-rose, @{name}-dropped],
                     "break_before": \{"name": "Entrance of {name}", "minutes": 5}}],
       "first_pick": [@{name}-rose, @{name}-dropped]}
      """)
  }

  closed = party.with_another_debut("{name}-debutante")
  expect closed.send_invitation("{name}-candle", "Candles").status() == 201
  expect speaker.put("{closed.path}/tribute", submission("18:00", story)).status() == 204
  expect closed.send_invitation("{name}-rose", "Candles").status() == 201
  expect dancer.put("{closed.path}/tribute", submission("19:10", story)).status() == 204
  closed.close()
  closed.swap("{name}-candle", "{name}-rose")
  expect closed.send_name(closed.guest_ids()["{name}-rose"], "Rose of {name}").status() == 204
  expect speaker.get("{closed.path}/notice").status() == 200
  over = party.with_another_debut("{name}-debutante")
  over.hold_now(speaker, "{name}-candle", story)
  expect over.celebrant.get("{over.path}/keepsake").text_at("tributes.0.speech") == story
  Customer {
    people: [party.host, dancer, speaker, party.celebrant],
    refused: [party.host, dancer, speaker].map(other => (other, "GET /debuts/:id/keepsake"))
      + [dancer, speaker, party.celebrant].map(other => (other, "GET /debuts/:id/wishes"))
      + [dancer, speaker, party.celebrant].map(other => (other, "PUT /debuts/:id/wishes"))
      + [dancer, speaker, party.celebrant].map(other => (other, "POST /debuts/:id/swap"))
      + [dancer, speaker, party.celebrant].map(
        other => (other, "PUT /debuts/:id/guests/:guest_id")
      ),
    leavers: [
      (spare, spare.new_request("POST", "/logout", "")),
      (dropped, party.host.new_request("DELETE", "{party.path}/guests/{dropped_id}", "")),
    ],
  }
}

test "each route keeps debuts apart" with scenarios {
  set_time_limit(5m)

  // A host may name any account as the celebrant, or as a guest.
  access_test.run(with_server, set_up_customer, [
    :shared_input("POST /debuts", "celebrant"),
    :shared_input("POST /debuts/:id/guests", "account"),
  ])
}

test "no sequence of requests breaks a rule" (seed: request_search.Seed) with scenarios {
  set_time_limit(5m)
  request_search.run(with_server, seed, set_up_customer)
}

// A refusal that's given no message sends its code as one.
test "every refusal has a message in words" with scenarios {
  stage = each(Stage.all)
  with_server(() => {
    cast = new_cast()
    (party, stranger) = (cast.party, sign_up("stranger"))
    if stage is not :open { party.close() }
    if stage is :under_way | :over { wait(day * 6) }
    if stage is :over { party.finish() }

    writes: List<(Text, Text, Text)> = [
      ("POST", "/guests", `{"account":"stranger","name":"S","segment":"Candles"}`),
      ("POST", "/guests", `{"account":"maria","name":"M","segment":"Candles"}`),
      ("PUT", "/guests/nobody", `{"name":"N"}`),
      ("DELETE", "/guests/nobody", ""),
      ("PUT", "/spare-songs", spare_songs(0)),
      ("PUT", "/wishes", `{"first_pick":["nobody"]}`),
      ("PUT", "/tribute", submission("06:00", "Hello")),
      ("PUT", "/tribute", submission("18:00", "Hello", ["Ikaw"])),
      ("PUT", "/tribute/speech", `{"speech":""}`),
      ("PUT", "/tribute/speech", json.object().put("speech", "word ".repeat(31)).finish()),
      ("DELETE", "/tribute", ""),
      ("POST", "/swap", party.swap_of(["ana", "ben"])),
      ("POST", "/finish", ""),
      ("PUT", "/times", `{"closes_at":"2027-01-01T00:00:00Z","starts_at":"2027-01-01T00:00:00Z"}`),
      ("POST", "/close", ""),
      ("DELETE", "", ""),
    ]
    reads: List<Text> = [
      "/guests", "/spare-songs", "/wishes", "/tribute", "/notice", "/program", "/cue-cards",
      "/keepsake",
    ]
    for client in [stranger, party.celebrant, cast.ana, party.host] {
      for (method, path, body) in reads.map(path => (Text("GET"), path, Text())) + writes {
        // Some requests are only refused the second time.
        for _ in 0..2 {
          reply = client.call(method, party.path + path, body)
          if reply.status() >= 400 { expect reply.text_at("message").contains(" ") }
        }
      }
    }
  })
}

// The next two tests play a scene in two worlds that differ in one secret. The outsiders then try
// every route, and must be sent the same bytes in both.
test "until the finish, the celebrant can't tell what a guest has submitted, or whether they did"
    with scenarios {
  set_time_limit(5m)
  delay = each(0s, day * 5 + 2h + 10m, day * 6)  // It's open, under way, or past its planned end.
  two_worlds.run(with_server, worlds => {
    party = new_party()
    _ = party.confirm("carlo", "Roses", submission("20:00", "We got lost in Baguio.", ["Ikaw"]))
    ben = party.invite("ben", "Roses")
    _ = worlds.secretly(
      owner: ben,
      outsiders: [party.celebrant, anonymous()],
      () => ben.put("{party.path}/tribute", submission("18:00", "We got lost in Baguio.", [
        "Ikaw",
      ])),
    )
    wait(delay)
    _ = party.celebrant.put("{party.path}/tribute/speech", `{"speech":"We got lost in Baguio."}`)
    _ = party.celebrant.delete("{party.path}/tribute")
    _ = party.celebrant.post("{party.path}/finish", "")
  })
}

test "neither a notice nor a cue card depends on another guest's own words" with scenarios {
  set_time_limit(5m)
  two_worlds.run(with_server, worlds => {
    cast = new_cast()
    path = "{cast.party.path}/tribute"
    _ = worlds.secretly_either(
      owner: cast.bea,
      outsiders: [cast.ana, cast.party.host],
      () => cast.bea.put(path, submission("19:08", "I got lost in Baguio, hunting taho.")),
      () => cast.bea.put(path, submission("19:08", "Your violin! It got lost in Baguio.")),
    )
    cast.party.close()
    bea_id = cast.party.host.get("{cast.party.path}/guests").text_at("guests.3.id")
    _ = (cast.ana.delete(path), cast.party.host.delete("{cast.party.path}/guests/{bea_id}"))
    swap = cast.party.swap_of(["ana", "cora"])
    for outsider in [cast.ana, cast.party.host] {
      _ = outsider.post("{cast.party.path}/swap", swap)
      _ = outsider.put("{cast.party.path}/guests/{bea_id}", `{"name":"Bea"}`)
      _ = outsider.post("{cast.party.path}/finish", "")
    }
  })
}

test "even after the party, only the celebrant can tell what a guest said" with scenarios {
  set_time_limit(5m)
  two_worlds.run(with_server, worlds => {
    (cast, elsewhere) = (new_cast(), new_party("lola", "clara"))
    path = "{cast.party.path}/tribute"
    _ = worlds.secretly_either(
      owner: cast.party.celebrant,
      outsiders: [cast.ana, cast.party.host, elsewhere.celebrant],
      () => cast.cora.put(path, submission("18:00", "You burned the adobo twice.")),
      () => cast.cora.put(path, submission("18:00", "Your violin recital moved me.")),
    )
    wait(day * 6)
    cast.party.finish()

    // These are refused now, so the test wouldn't find them by itself.
    (host, debut) = (cast.party.host, cast.party.path)
    cora_id = host.get("{debut}/guests").text_at("guests.4.id")
    times = `{"closes_at":"2027-04-01T00:00:00Z","starts_at":"2027-04-02T00:00:00Z"}`
    for outsider in [cast.ana, host, elsewhere.celebrant] {
      _ = (outsider.delete("{debut}/guests/{cora_id}"), outsider.put("{debut}/times", times))
      _ = outsider.put("{debut}/guests/{cora_id}", `{"name":"Cora"}`)
      _ = outsider.put("{path}/speech", `{"speech":"You burned the adobo twice."}`)
      _ = (outsider.delete(path), outsider.put("{debut}/wishes", "\{}"))
      _ = outsider.post("{debut}/swap", cast.party.swap_of(["ana", "cora"]))
    }
  })
}

test "nobody but the host can tell what the wishes are, or that there are any" with scenarios {
  set_time_limit(5m)
  delay = each(0s, day * 6)  // It's open, or past its planned end.
  two_worlds.run(with_server, worlds => {
    cast = new_cast()
    party = cast.party

    // Ben would be first anyway, and he arrives after the break, so no turn changes.
    wishes =
      `{"segments":[{"name":"Roses","first":[@ben],"break_before":{"name":"Grace","minutes":1}}]}`
    expect cast.ben.put("{party.path}/tribute", submission("19:02")).status() == 204
    _ = worlds.secretly(
      owner: party.host,
      outsiders: [cast.ben, cast.ana, party.celebrant, anonymous()],
      () => party.send_wishes(wishes),
    )
    wait(delay)
    for outsider in [cast.ben, cast.ana, party.celebrant] {
      _ = (outsider.put("{party.path}/wishes", "\{}"), outsider.post("{party.path}/finish", ""))
      _ = outsider.post("{party.path}/swap", party.swap_of(["ben", "carlo"]))
    }
  })
}

test "a tribute that races with closing is either in the program or refused" with scenarios {
  with_server(() => {
    party = new_party()
    dancers = ["ben", "carlo"].map(name => party.invite(name, "Roses"))
    statuses = in_any_order(() => tasks.map_index(4, i => {
      if i >= 2 { return party.host.post("{party.path}/close", "").status() }
      dancers[i].put("{party.path}/tribute", submission("18:00", "", ["Ikaw"])).status()
    }))

    expect statuses[2] == 204 and statuses[3] == 204
    for i, dancer in dancers {
      turn_count = dancer.get("{party.path}/program").int_at("turns.size")
      expect (statuses[i], turn_count) is (204, 1) | (409, 0)
    }
  })
}

test "corrections that race with a new arrival and with closing lose nothing" with scenarios {
  with_server(() => {
    party = new_party()
    ben = party.confirm("ben", "Roses", submission("18:00", "Hello.", ["Ikaw"]))
    _ = party.confirm("ana", "Candles", submission("18:00", "Hello."))
    (ids, path) = (party.guest_ids(), "{party.path}/tribute")
    statuses = in_any_order(() => tasks.map_index(4, i => match i {
      0 => party.send_name(ids["ben"], "Benjie").status()
      1 => party.send_name(ids["ana"], "Anita").status()
      2 => party.host.post("{party.path}/close", "").status()
      else => ben.put(path, arrival("19:10")).status()
    }))

    expect statuses[..3] == [204, 204, 204]
    expect (statuses[3], party.schedule()) is (204, "Benjie 7:10, Anita 7:11")
      | (409, "Benjie 7:00, Anita 7:01")
    expect ben.get(path).text_at("speech") == "Hello." and party.cards()[0].song?.title == "Ikaw"
  })
}

test "two dancers who are invited at once can't share the last spare song" with scenarios {
  with_server(() => {
    (party, names) = (new_party(), ["ben", "carlo"])
    for name in names { _ = sign_up(name) }
    expect party.host.put("{party.path}/spare-songs", spare_songs(1)).status() == 204
    statuses =
      in_any_order(() => tasks.map_index(2, i => party.send_invitation(names[i], "Roses").status()))
    expect statuses.sorted() == [201, 409]
  })
}

// This runs with a crash, a power loss, a full disk or a failed sync, at each write in turn.
test "whatever fails, an acknowledged tribute is kept, and closing is all or nothing"
    with scenarios {
  set_time_limit(5m)
  with_server(() => {
    party = new_party()
    _ = party.confirm("ana", "Candles", submission("18:00", "We got lost in Baguio."))
    bea = party.invite("bea", "Candles")
    (submitted, closed) = simulate(
      () => (
        bea.put("{party.path}/tribute", submission("18:00", "I got lost in Baguio.")),
        party.host.post("{party.path}/close", ""),
      )
    )

    has_tribute = bea.get("{party.path}/tribute").status() == 200
    has_program = party.host.get("{party.path}/program").status() == 200
    if submitted.end is :status(204) { expect has_tribute }
    if closed.end is :status(204) { expect has_program }
    expect (bea.get("{party.path}/notice").status() == 200) == (has_tribute and has_program)

    party.close()
    cards = party.host.get("{party.path}/cue-cards")
    expect cards.int_at("cards.size") == if has_tribute { 2 } else { 1 }
    power_loss()
    start([])
    expect party.host.get("{party.path}/cue-cards").body == cards.body
  })
}
