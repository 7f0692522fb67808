// Tests that a closed debut's program and cue cards keep the host's wishes.
import tasks
import server/scenarios { day, kill, start, wait }
import ./scenes {
  in_any_order, in_march, new_minute_party, new_roses, refusal, reminder, submission, wait_until,
  with_server,
}

with scenarios

type Closing = by_hand | at_deadline | after_reopening

test "Lolo opens the Roses, and Kuya and Papa close them, however the debut is closed" {
  closing = each(Closing.all)
  with_server(() => {
    party = new_roses()
    match closing {
      :by_hand => party.close()
      :at_deadline => {
        kill()
        start([])
        wait(day * 2)
      }
      :after_reopening => {
        party.close()
        party.reopen()
        party.close()
      }
    }

    expect party.schedule() == "LOLO 7:00, BEN 7:01, CARLO 7:02, KUYA 7:03, PAPA 7:04"
    expect party.cards()[4].say.starts_with("To close the")
  })
}

test "those who close a segment wait for a guest who's late" {
  with_server(() => {
    party = new_roses(late: "ben")
    party.close()
    expect party.schedule() == "LOLO 7:00, CARLO 7:01, BEN 7:30, KUYA 7:31, PAPA 7:32"
    expect party.cards()[2].notes == ["Fill up to 28 minutes first, until BEN arrives."]
  })
}

test "the party waits for the guest who opens it" {
  with_server(() => {
    party = new_roses(late: "lolo")
    party.close()
    expect party.schedule() == "LOLO 7:30, BEN 7:31, CARLO 7:32, KUYA 7:33, PAPA 7:34"
    expect party.cards()[0].notes == ["Fill up to 30 minutes first, until LOLO arrives."]
  })
}

test "a placed guest who hasn't confirmed is skipped, and stays in the wishes" {
  with_server(() => {
    party = new_roses(silent: "kuya")
    party.close()
    expect party.schedule() == "LOLO 7:00, BEN 7:01, CARLO 7:02, PAPA 7:03"
    expect party.wishes().contains(`"last":[@kuya,@papa]`)

    party.reopen()
    party.remove("papa")
    expect party.send_invitation("papa", "Roses").status() == 201
    expect party.wishes().contains(`"last":[@kuya]`)
  })
}

test "a speech is kept from a placed guest's, unless the host placed it there too" {
  (first, coras_place) = each(("@ana", 3), ("@ana,@cora", 1))
  with_server(() => {
    party = new_minute_party()
    tellers = ["cora", "ana"].map(account => {
      party.confirm(account, "Candles", submission("18:30", "We got lost in Baguio."))
    })

    for account in ["dina", "elsa"] {
      _ = party.confirm(account, "Candles", submission("18:30", "Hello."))
    }

    party.wish(`{"segments":[{"name":"Candles","first":[` + first + "]}]}")
    party.close()
    cards = party.cards()
    expect cards[0].name == "ANA" and cards[coras_place].name == "CORA"
    expect cards[coras_place].notes.any(note => note.contains("echo")) == (coras_place == 1)
    for teller in tellers {
      expect teller.get("{party.path}/notice").int_at("similar_speeches") == 1
    }
  })
}

test "a dancer who picks first gets their song, even if another then needs a spare" {
  (first_pick, papas_song, bens_song) = each(
    ("", "Anak", "Dance with my Father - Live"),
    ("@ben,@papa", "Anak", "Dance with my Father - Live"),
    ("@papa", "Dance With My Father", "Waltz"),
    ("@papa,@ben", "Dance With My Father", "Waltz"),
  )
  with_server(() => {
    party = new_minute_party()
    spares = `{"songs":[{"title":"Dance With My Father"},{"title":"Waltz"}]}`
    expect party.host.put("{party.path}/spare-songs", spares).status() == 204
    papa = party.confirm("papa", "Roses", submission("18:30", "", ["Dance With My Father", "Anak"]))
    ben = party.confirm("ben", "Roses", submission("18:30", "", ["Dance with my Father - Live"]))
    if not first_pick.is_empty() { party.wish(`{"first_pick":[` + first_pick + "]}") }
    party.close()
    expect papa.get("{party.path}/program").text_at("turns.0.song.title") == papas_song
    expect ben.get("{party.path}/program").text_at("turns.0.song.title") == bens_song
  })
}

// Wishes for these breaks, each of which has its segment, its name and its minutes.
fn breaks_of(breaks: [(Str, Str, Int)]) -> Text {
  segments = breaks.map(((segment, name, minutes)) => {
    """
      \{"name": "{segment}", "break_before": \{"name": "{name}", "minutes": {minutes}}}
      """
  })

  `{"segments":[` + segments.join(",") + "]}"
}

test "dinner comes before the Candles, and only a wait after it needs filling" {
  is_late = each(false, true)
  with_server(() => {
    party = new_minute_party()
    _ = party.confirm("papa", "Roses", submission("18:30"))
    _ = party.confirm("ana", "Candles", submission(if is_late { "20:00" } else { "19:30" }, "Hi."))
    party.wish(breaks_of([("Candles", "Dinner", 45)]))
    party.close()

    (dinner, notes) = ("Dinner comes first, for 45 minutes.", party.cards()[1].notes)
    if is_late {
      expect party.schedule() == "PAPA 7:00, ANA 8:00"
      expect notes == [dinner, "Fill up to 14 minutes first, until ANA arrives.", reminder]
    } else {
      expect party.schedule() == "PAPA 7:00, ANA 7:46" and notes == [dinner, reminder]
    }
  })
}

test "a segment with no turns keeps its break, unless no turn follows" {
  with_server(() => {
    party = new_minute_party()
    _ = party.confirm("papa", "Roses", submission("18:30"))
    _ = party.confirm("ana", "Treasures", submission("18:30", "Hello."))
    party.wish(breaks_of([
      ("Shots", "Games", 20),
      ("Treasures", "Gown change", 15),
      ("Candles", "Dinner", 45),
      ("Roses", "Entrance", 10),
    ]))
    party.close()

    expect party.schedule() == "PAPA 7:10, ANA 8:11"
    cards = party.cards()
    expect cards[0].notes == ["Entrance comes first, for 10 minutes."]
    expect cards[1].notes == [
      "Dinner comes first, for 45 minutes.",
      "Gown change comes first, for 15 minutes.",
      reminder,
    ]

    wait_until(in_march("06T20:12") - 1s)
    expect refusal(party.host.post("{party.path}/finish", "")) == (409, "too_early")
    wait(1s)
    party.finish()
  })
}

test "a guest who arrives during a break holds nobody up, and only the first card names it" {
  with_server(() => {
    party = new_minute_party()
    _ = party.confirm("ana", "Candles", submission("19:01", "Hello."))
    _ = party.confirm("dina", "Candles", submission("18:30", "Hello."))
    party.wish(breaks_of([("Candles", "Grace", 1)]))
    party.close()
    expect party.schedule() == "ANA 7:01, DINA 7:02"
    expect party.cards().map(card => card.notes.join(" "))
      == ["Grace comes first, for 1 minute.", reminder]
  })
}

test "a break keeps two similar speeches apart, even if its own segment has no turns" {
  (segment, has_dinner) = (each("Treasures", "Shots"), each(false, true))
  with_server(() => {
    party = new_minute_party()
    ana = party.confirm("ana", "Candles", submission("18:30", "We got lost in Baguio."))
    cora = party.confirm("cora", segment, submission("18:30", "We got lost in Baguio."))
    _ = party.confirm("dina", segment, submission("20:30", "Hello."))
    if has_dinner { party.wish(breaks_of([("Treasures", "Dinner", 45)])) }
    party.close()

    expect party.schedule()
      == if has_dinner {
        "ANA 7:00, CORA 7:46, DINA 8:30"
      } else {
        "ANA 7:00, DINA 8:30, CORA 8:31"
      }

    expect not party.host.get("{party.path}/cue-cards").contains("echo")
    for teller in [ana, cora] {
      expect teller.get("{party.path}/notice").int_at("similar_speeches") == 1
    }
  })
}

test "a program with no turns has no breaks either" {
  with_server(() => {
    party = new_minute_party()
    party.wish(breaks_of([("Roses", "Entrance", 240)]))
    wait(day * 5 + 2h)  // until just after 7:00 PM
    expect party.cards().is_empty()
    party.finish()
  })
}

test "wishes that race with closing are either kept or refused" {
  with_server(() => {
    party = new_minute_party()
    _ = party.confirm("papa", "Roses", submission("18:30"))
    (wished, closed) = in_any_order(
      () => tasks.all(
        () => party.host.put("{party.path}/wishes", breaks_of([("Roses", "Entrance", 10)]))
          .status(),
        () => party.host.post("{party.path}/close", "").status(),
      )
    )

    expect closed == 204 and party.wishes().contains("Entrance") == (wished == 204)
    expect (wished, party.schedule()) is (204, "PAPA 7:10") | (409, "PAPA 7:00")
  })
}
