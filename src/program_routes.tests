import tasks
import time
import server/scenarios { TestClient, day, kill, move_clock, power_loss, start, wait }
import ./scenes {
  Party, in_any_order, log_in, new_cast, new_party, party_start, refusal, scene_time, sign_up,
  submission, wait_until, with_server,
}

with scenarios

test "at the deadline, the confirmed guests are given their turns and songs" {
  with_server(() => {
    cast = new_cast()
    (host, path) = (cast.party.host, "{cast.party.path}/program")
    _ = cast.party.invite("silent", "Candles")
    expect host.get(path).contains("not_closed")

    wait(day * 2)
    made = host.get(path)
    expect List.filled_by(made.int_at("turns.size"), i => made.text_at("turns.{i}.name"))
      == ["BEN", "CARLO", "ANA", "CORA", "BEA"]
    expect made.text_at("turns.0.starts_at") == "2027-03-06T11:00:00.000Z"
    expect made.text_at("turns.0.song.title") == "Tadhana"
    expect made.text_at("turns.1.starts_at") == "2027-03-06T11:05:00.000Z"
    expect made.text_at("turns.1.song.title") == "perfect"
    expect host.get(cast.party.path).text_at("stage") == "closed"
  })
}

test "a deadline that passes while the server is down isn't missed" {
  with_server(() => {
    party = new_cast().party
    kill()
    wait(day * 3)
    start([])
    wait(5s)
    expect party.host.get("{party.path}/program").int_at("turns.size") == 5
  })
}

test "only the host closes early, and then a guest sees just their own turn" {
  with_server(() => {
    cast = new_cast()
    party = cast.party
    for other in [party.celebrant, cast.ben] {
      expect other.post("{party.path}/close", "").status() == 403
    }

    party.close()
    party.close()

    own = cast.ben.get("{party.path}/program")
    expect own.int_at("turns.size") == 1 and own.text_at("turns.0.name") == "BEN"
    expect party.celebrant.get("{party.path}/program").status() == 403
    expect cast.ben.put("{party.path}/tribute", submission("20:00")).status() == 409
  })
}

test "of five dancers who copy one song from different music apps, just one gets it" {
  titles = [
    "Perfect",
    "Perfect - Acoustic",
    "Perfect – Ed Sheeran",
    "Perfect feat. Beyoncé",
    "Perfect ft. Beyoncé",
  ]
  with_server(() => {
    party = new_party(spare_count: 5)
    guests = List.filled_by(5, i => {
      party.confirm("guest{i}", "Roses", submission("18:00", "", [titles[i]]))
    })

    party.close()
    given = guests.map(guest => guest.get("{party.path}/program").text_at("turns.0.song.title"))
    expect List.filled_by(5, i => given[i] == titles[i]).count(it => it) == 1
    expect Set.of(given.filter(title => title.starts_with("Waltz "))).size == 4
  })
}

test "a debut that nobody has answered closes with an empty program" {
  with_server(() => {
    party = new_party()
    party.close()
    expect party.host.get("{party.path}/program").json_at("turns") == "[]"
  })
}

test "the celebrant reads the tributes once the host has finished, and not before" {
  with_server(() => {
    cast = new_cast()
    (party, path) = (cast.party, "{cast.party.path}/keepsake")
    expect party.celebrant.get(path).contains("surprise")
    party.close()
    expect party.celebrant.get(path).contains("surprise")

    last_turn_ends = party.host.get("{party.path}/program").text_at("turns.4.ends_at")
    wait_until((time.parse(last_turn_ends) else panic("it's a time")) - 2s)
    expect party.celebrant.get(party.path).text_at("stage") == "under_way"
    expect party.celebrant.get(path).status() == 403

    wait(2s)
    expect party.celebrant.get(path).text_at("message")
      == "It's a surprise until the host opens the keepsake, after the party."
    party.finish()
    keepsake = party.celebrant.get(path)
    expect keepsake.int_at("tributes.size") == 5
      and keepsake.text_at("tributes.0.song.title") == "Tadhana"
    expect keepsake.text_at("tributes.2.speech") == "Hi! We got lost in Baguio."
    expect party.celebrant.get("{party.path}/program").int_at("turns.size") == 5
    expect party.host.get(path).status() == 403 and cast.ben.get(path).status() == 403
  })
}

fn stage_of(party: Party) -> Text { party.host.get(party.path).text_at("stage") }

fn is_too_early(party: Party) -> Bool {
  refusal(party.host.post("{party.path}/finish", "")) == (409, "too_early")
}

// A debut whose only turn is this guest's, and lasts 16 seconds.
fn short_party() -> (Party, TestClient) {
  party = new_party(segments: `{"name": "Candles", "kind": "speech", "seconds_each": 1}`)
  (party, party.confirm("ana", "Candles", submission("18:00", "A secret.")))
}

test "a party that's past its planned end is still a surprise, and can be moved" {
  with_server(() => {
    (party, ana) = short_party()
    wait_until(party_start() + 1h)
    expect party.celebrant.get("{party.path}/keepsake").status() == 403

    moved = party.move_to_next_week()
    expect moved.status() == 200 and moved.text_at("stage") == "open"
    expect ana.get("{party.path}/tribute").text_at("speech") == "A secret."
    expect party.celebrant.get("{party.path}/keepsake").status() == 403
    expect is_too_early(party)
  })
}

test "the host can finish once the planned end has come, and that's final" {
  with_server(() => {
    (party, _) = short_party()
    expect is_too_early(party)
    party.close()
    expect is_too_early(party)
    wait_until(party_start() + 15s)
    expect is_too_early(party)
    wait_until(party_start() + 16s)
    party.finish()

    for _ in 0..2 {
      expect stage_of(party) == "over"
      expect party.celebrant.get("{party.path}/keepsake").text_at("tributes.0.speech")
        == "A secret."
      party.finish()
      expect refusal(party.move_to_next_week()) == (409, "over")
      power_loss()
      start([])
    }
  })
}

test "a party is under way until it's finished, which only its host can do" {
  with_server(() => {
    (planned, _) = short_party()
    wait_until(party_start() + day * 30)

    // Their sessions have ended by now.
    party = Party { ..planned, host: log_in("tita"), celebrant: log_in("maria") }
    for other in [log_in("ana"), party.celebrant] {
      expect refusal(other.post("{party.path}/finish", "")) == (403, "not_host")
    }

    expect sign_up("stranger").post("{party.path}/finish", "").status() == 404
    expect stage_of(party) == "under_way"
    for secret in ["keepsake", "program"] {
      expect refusal(party.celebrant.get("{party.path}/{secret}")) == (403, "surprise")
    }

    party.finish()
  })
}

test "a guest sees other people's turns only after the finish" {
  with_server(() => {
    cast = new_cast()
    wait(day * 6)
    expect cast.ben.get("{cast.party.path}/program").int_at("turns.size") == 1
    cast.party.finish()
    expect cast.ben.get("{cast.party.path}/program").int_at("turns.size") == 5
  })
}

test "once an empty program has started, the host can move it or finish it" {
  is_moved = each(false, true)
  with_server(() => {
    party = new_party()
    wait_until(party_start() - 1s)
    expect is_too_early(party)
    wait(1s)
    expect stage_of(party) == "under_way"
    if is_moved {
      expect party.move_to_next_week().text_at("stage") == "open"
    } else {
      party.finish()
      expect party.celebrant.get("{party.path}/keepsake").json_at("tributes") == "[]"
    }
  })
}

test "if the clock is set back, a finished debut stays over, and the keepsake waits" {
  with_server(() => {
    (party, ana) = short_party()
    wait_until(party_start() + 1m)
    party.finish()
    move_clock(-1h)
    expect stage_of(party) == "over"
    expect refusal(party.move_to_next_week()) == (409, "over")
    expect refusal(ana.put("{party.path}/tribute/speech", `{"speech":"Hi"}`)) == (409, "started")
    expect refusal(party.celebrant.get("{party.path}/keepsake")) == (403, "surprise")
    move_clock(1h)
    expect party.celebrant.get("{party.path}/keepsake").status() == 200
  })
}

test "of a finish and a move that race, just one succeeds" {
  with_server(() => {
    (party, _) = short_party()
    wait_until(party_start() + 1m)
    (finished, moved) = in_any_order(
      () => tasks.all(
        () => party.host.post("{party.path}/finish", "").status(),
        () => party.move_to_next_week().status(),
      )
    )

    keepsake = party.celebrant.get("{party.path}/keepsake").status()
    expect (finished, moved, keepsake) is (204, 409, 200) | (409, 200, 403)
  })
}

table Span | length: Duration {
  seconds  | 10s
  minutes  | 10m
  days     | day * 2
}

type Person = host | celebrant | guest
type Event = time_passes(Span) | closing | postponement | restart | finish(Person)
type Events = List<Event> where it.size <= 10

test "whatever happens, a party is a surprise and can be moved until its host finishes it" (
  events: Events,
) {
  with_server(() => {
    (party, ana) = short_party()
    move_clock(party_start() - 15s - scene_time())
    var is_finished = false
    for event in events {
      match event {
        :time_passes(span) => move_clock(span.length)
        :closing => party.close()
        :postponement => {
          soon = scene_time() + 15s
          expect party.send_times(soon, soon).status() == if is_finished { 409 } else { 200 }
        }
        :restart => start([])
        :finish(person) => {
          client = match person {
            :host => party.host
            :celebrant => party.celebrant
            :guest => ana
          }

          if client.post("{party.path}/finish", "").status() == 204 {
            expect person is :host
            is_finished = true
          }
        }
      }

      wait(2s)  // so that the job sees a deadline that has passed
      for secret in ["keepsake", "program"] {
        expect party.celebrant.get("{party.path}/{secret}").status()
          == if is_finished { 200 } else { 403 }
      }
    }
  })
}

// No character is longer in JSON than one that's escaped. slow/keepsake.stet runs this for real.
test "the largest keepsake has every speech, whole" {
  set_time_limit(5m)
  with_server(() => {
    party = new_party(spare_count: 200)
    speeches = List.filled_by(200, i => "{i}".pad_end(4_000, '\u{1}'))
    for i, speech in speeches {
      _ = party.confirm("guest{i}", "Roses", submission("18:00", speech))
    }

    wait(day * 7)
    party.finish()
    kept = json.decode<Keepsake>(party.celebrant.get("{party.path}/keepsake").body).tributes
    expect kept.size == 200
    for i, speech in speeches {
      expect kept.first_where(it => it.name == "GUEST{i}")?.speech == speech
    }
  })
}
