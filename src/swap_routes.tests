import json
import tasks
import server/scenarios { power_loss, start }
import ./program_routes { Keepsake }
import ./scenes {
  Party, in_any_order, log_in, new_candles, new_minute_party, new_roses, party_start, refusal,
  reminder, sign_up, submission, wait_until, with_server,
}

with scenarios

const dinner = `{"segments":[{"name":"Candles","break_before":{"name":"Dinner","minutes":45}}]}`

// Closing keeps them in the order Al, Ben, Carlo and Dan.
fn four_roses() -> Party {
  party = new_minute_party()
  for account in ["al", "ben", "carlo", "dan"] {
    _ = party.confirm(account, "Roses", submission("18:30", "", ["Song of {account}"]))
  }

  party.close()
  expect party.schedule() == "AL 7:00, BEN 7:01, CARLO 7:02, DAN 7:03"
  party
}

// Ben dances, and Ana and Cora speak after dinner. It's still open.
fn dinner_party() -> Party {
  party = new_minute_party()
  _ = party.confirm("ben", "Roses", submission("18:30"))
  for account in ["ana", "cora"] {
    _ = party.confirm(account, "Candles", submission("18:30", "Hello."))
  }

  party.wish(dinner)
  party
}

fn program_of(party: Party) -> Text { party.host.get("{party.path}/program").body }

test "two dancers trade places with their songs, and can trade back" {
  with_server(() => {
    party = four_roses()
    first_program = program_of(party)
    party.swap("al", "carlo")
    for _ in 0..2 {
      expect party.schedule() == "CARLO 7:00, BEN 7:01, AL 7:02, DAN 7:03"
      cards = party.cards()
      expect cards.all(card => card.song?.title == "Song of {card.name.lower_ascii()}")
      expect cards[0].say.starts_with("To open the") and cards[1].up_next == "AL"
      own = log_in("al").get("{party.path}/program")
      expect own.int_at("turns.size") == 1
      expect own.text_at("turns.0.starts_at") == "2027-03-06T11:02:00.000Z"
      power_loss()
      start([])
    }

    party.swap("carlo", "al")
    expect program_of(party) == first_program
  })
}

test "a swap that's sent twice undoes itself, unless both have the same idempotency key" {
  with_server(() => {
    party = new_candles()
    for _ in 0..2 { party.swap("ana", "cora") }
    expect party.schedule() == "ANA 7:00, CORA 7:01"

    keyed = Party { ..party, host: party.host.with_header("Idempotency-Key", "swap-0001-abcdefgh") }
    for _ in 0..2 { keyed.swap("ana", "cora") }
    expect party.schedule() == "CORA 7:00, ANA 7:01"
  })
}

test "a turn keeps its length, even if its speech has been shortened since closing" {
  is_reworded = each(false, true)
  with_server(() => {
    party = new_minute_party()
    _ = party.confirm("ben", "Roses", submission("18:30"))
    carlo = party.confirm("carlo", "Roses", submission("18:30", "salamat ".repeat(120)))
    party.close()
    if is_reworded {
      expect carlo.put("{party.path}/tribute/speech", `{"speech":"Hi."}`).status() == 204
    }

    for schedule in ["CARLO 7:00, BEN 7:02", "BEN 7:00, CARLO 7:01"] {
      party.swap("ben", "carlo")
      expect party.schedule() == schedule
      expect party.host.get("{party.path}/program").text_at("turns.1.ends_at")
        == "2027-03-06T11:03:00.000Z"
      for card in party.cards() {
        expect card.notes.any(note => note.contains("microphone")) == (card.name == "CARLO")
      }
    }
  })
}

test "a break stays before its segment's first turn" {
  with_server(() => {
    party = dinner_party()
    party.close()
    expect party.schedule() == "BEN 7:00, ANA 7:46, CORA 7:47"
    party.swap("ana", "cora")
    expect party.schedule() == "BEN 7:00, CORA 7:46, ANA 7:47"
    expect party.cards().map(card => card.notes.join(" "))
      == ["", "Dinner comes first, for 45 minutes.", reminder]
  })
}

test "a swap calls nobody before they arrive, and the finish waits for the new end" {
  with_server(() => {
    party = new_minute_party()
    _ = party.confirm("ana", "Candles", submission("18:30", "Hello."))
    _ = party.confirm("dina", "Candles", submission("19:30", "Hello."))
    _ = party.confirm("elsa", "Treasures", submission("18:30", "Hello."))
    party.close()
    party.swap("ana", "dina")
    expect party.schedule() == "DINA 7:30, ANA 7:31, ELSA 7:32"
    expect party.cards()[0].notes == ["Fill up to 30 minutes first, until DINA arrives."]

    wait_until(party_start() + 32m)
    expect refusal(party.host.post("{party.path}/finish", "")) == (409, "too_early")
    party.swap("ana", "dina")
    expect party.schedule() == "ANA 7:00, DINA 7:30, ELSA 7:31"
    party.finish()
  })
}

fn warned_cards(party: Party) -> List<Int> {
  party.cards().filter(card => card.notes.any(note => note.contains("echo"))).map(it => it.number)
}

test "echo warnings follow the new order, by what closing found" {
  with_server(() => {
    party = new_minute_party()
    dina = party.confirm("dina", "Candles", submission("18:30", "Hello."))
    tellers = ["ana", "cora"].map(account => {
      party.confirm(account, "Candles", submission("18:30", "We got lost in Baguio."))
    })

    party.close()
    expect party.cards()[1].name == "DINA" and warned_cards(party).is_empty()
    third = party.cards()[2].name.lower_ascii()

    // Speeches aren't compared again, so this changes nothing below.
    reworded = `{"speech":"We got lost in Baguio."}`
    expect dina.put("{party.path}/tribute/speech", reworded).status() == 204
    start([])
    for is_side_by_side in [true, false] {
      party.swap("dina", third)
      expect warned_cards(party) == if is_side_by_side { [2] } else { [] }
      for teller in tellers {
        expect teller.get("{party.path}/notice").int_at("similar_speeches") == 1
      }
    }
  })
}

test "a swap that joins similar speeches of two segments warns, unless a break is between them" {
  has_dinner = each(false, true)
  with_server(() => {
    party = new_minute_party()
    _ = party.confirm("ben", "Roses", submission("18:30", "We got lost in Baguio."))
    _ = party.confirm("dina", "Candles", submission("18:30", "Hello."))
    _ = party.confirm("ana", "Candles", submission("18:30", "We got lost in Baguio."))
    if has_dinner { party.wish(dinner) }
    party.close()
    party.swap("ana", "dina")
    expect party.cards()[1].name == "ANA"
    expect warned_cards(party) == if has_dinner { [] } else { [2] }
  })
}

test "the host can swap turns whose time has passed, until the debut is over" {
  with_server(() => {
    party = four_roses()
    wait_until(party_start() + 10m)
    party.swap("al", "carlo")
    expect party.celebrant.get("{party.path}/keepsake").status() == 403
    party.finish()
    expect refusal(party.send_swap(["al", "carlo"])) == (409, "over")
    kept = json.decode<Keepsake>(party.celebrant.get("{party.path}/keepsake").body).tributes
    expect kept.map(it => it.name) == ["CARLO", "BEN", "AL", "DAN"]
  })
}

test "a swap that makes no sense is refused with the reason, and changes nothing" {
  cases: List<(List<Text>, Text)> = [
    (["ana", "ana"], "with themselves"),
    (["ana", "ben"], "same segment"),
    (["ana", "dina"], "has no turn"),
    (["dina", "ana"], "has no turn"),
    (["ana", "nobody"], "isn't on the guest list"),
    ([], "exactly two"),
    (["ana"], "exactly two"),
    (["ana", "cora", "ben"], "exactly two"),
    (["ana", "cora", "ana"], "exactly two"),
  ]
  with_server(() => {
    party = dinner_party()
    _ = party.invite("dina", "Candles")
    expect refusal(party.send_swap(["ana", "cora"])) == (409, "not_closed")
    party.close()
    made = program_of(party)
    for (accounts, reason) in cases {
      reply = party.send_swap(accounts)
      expect reply.status() == 400 and reply.text_at("message").contains(reason)
      expect program_of(party) == made
    }
  })
}

test "a guest who's to open or close a segment can't be swapped, but those between them can" {
  with_server(() => {
    party = new_roses()
    party.close()
    made = program_of(party)
    for (one, other) in [("lolo", "ben"), ("carlo", "papa"), ("kuya", "papa"), ("lolo", "papa")] {
      expect refusal(party.send_swap([one, other])) == (409, "placed_by_wishes")
      expect program_of(party) == made
    }

    party.swap("ben", "carlo")
    expect party.schedule() == "LOLO 7:00, CARLO 7:01, BEN 7:02, KUYA 7:03, PAPA 7:04"
  })
}

test "only the host can swap" {
  with_server(() => {
    party = dinner_party()
    party.close()
    (path, body, made) = ("{party.path}/swap", party.swap_of(["ana", "cora"]), program_of(party))
    for other in [log_in("ana"), party.celebrant] {
      expect refusal(other.post(path, body)) == (403, "not_host")
    }

    expect sign_up("stranger").post(path, body).status() == 404
    expect program_of(party) == made
  })
}

test "reopening discards the swaps" {
  with_server(() => {
    party = four_roses()
    party.swap("al", "carlo")
    party.reopen()
    expect refusal(party.send_swap(["al", "carlo"])) == (409, "not_closed")
    party.close()
    expect party.schedule() == "AL 7:00, BEN 7:01, CARLO 7:02, DAN 7:03"
  })
}

test "two swaps that race are both made, one after the other" {
  with_server(() => {
    party = four_roses()
    bodies = [party.swap_of(["al", "ben"]), party.swap_of(["ben", "carlo"])]
    statuses = in_any_order(
      () => tasks.map_index(2, i => party.host.post("{party.path}/swap", bodies[i]).status())
    )

    expect statuses == [204, 204]
    expect party.cards().map(card => card.name).join(" ") is "CARLO AL BEN DAN" | "BEN CARLO AL DAN"
  })
}

test "a swap that races with the finish is either in the keepsake or refused" {
  with_server(() => {
    party = four_roses()
    body = party.swap_of(["al", "carlo"])
    wait_until(party_start() + 10m)
    (swapped, finished) = in_any_order(
      () => tasks.all(
        () => party.host.post("{party.path}/swap", body).status(),
        () => party.host.post("{party.path}/finish", "").status(),
      )
    )

    opener = party.celebrant.get("{party.path}/keepsake").text_at("tributes.0.name")
    expect finished == 204 and (swapped, opener) is (204, "CARLO") | (409, "AL")
  })
}
