// Tests that a closed debut's program and cue cards keep the host's wishes.
import json
import server/scenarios { day, kill, start, wait }
import ./cue_cards { CueCard }
import ./program_routes { CueCards }
import ./scenes { Party, new_minute_party, new_roses, submission, with_server }

with scenarios

fn cards_of(party: Party) -> List<CueCard> {
  json.decode<CueCards>(party.host.get("{party.path}/cue-cards").body).cards
}

fn schedule_of(party: Party) -> Text {
  cards_of(party).map(card => "{card.name} {card.clock.trim_suffix(" PM")}").join(", ")
}

type Closing = by_hand | at_deadline | after_reopening

test "Lolo opens the Roses, and Kuya and Papa close them, however the debut is closed" {
  closing = each(Closing.all)
  with_server(() => {
    party = new_roses()
    match closing {
      :by_hand => party.close()
      :at_deadline => {
        kill()
        start([])
        wait(day * 2)
      }
      :after_reopening => {
        party.close()
        party.reopen()
        party.close()
      }
    }

    expect schedule_of(party) == "LOLO 7:00, BEN 7:01, CARLO 7:02, KUYA 7:03, PAPA 7:04"
    expect cards_of(party)[4].say.starts_with("To close the")
  })
}

test "those who close a segment wait for a guest who's late" {
  with_server(() => {
    party = new_roses(late: "ben")
    party.close()
    expect schedule_of(party) == "LOLO 7:00, CARLO 7:01, BEN 7:30, KUYA 7:31, PAPA 7:32"
    expect cards_of(party)[2].notes == ["Fill up to 28 minutes first, until BEN arrives."]
  })
}

test "the party waits for the guest who opens it" {
  with_server(() => {
    party = new_roses(late: "lolo")
    party.close()
    expect schedule_of(party) == "LOLO 7:30, BEN 7:31, CARLO 7:32, KUYA 7:33, PAPA 7:34"
    expect cards_of(party)[0].notes == ["Fill up to 30 minutes first, until LOLO arrives."]
  })
}

test "a placed guest who hasn't confirmed is skipped, and stays in the wishes" {
  with_server(() => {
    party = new_roses(silent: "kuya")
    party.close()
    expect schedule_of(party) == "LOLO 7:00, BEN 7:01, CARLO 7:02, PAPA 7:03"
    expect party.wishes().contains(`"last":[@kuya,@papa]`)

    party.reopen()
    party.remove("papa")
    expect party.send_invitation("papa", "Roses").status() == 201
    expect party.wishes().contains(`"last":[@kuya]`)
  })
}

test "a speech is kept from a placed guest's, unless the host placed it there too" {
  (first, coras_place) = each(("@ana", 3), ("@ana,@cora", 1))
  with_server(() => {
    party = new_minute_party()
    tellers = ["cora", "ana"].map(account => {
      party.confirm(account, "Candles", submission("18:30", "We got lost in Baguio."))
    })

    for account in ["dina", "elsa"] {
      _ = party.confirm(account, "Candles", submission("18:30", "Hello."))
    }

    party.wish(`{"segments":[{"name":"Candles","first":[` + first + "]}]}")
    party.close()
    cards = cards_of(party)
    expect cards[0].name == "ANA" and cards[coras_place].name == "CORA"
    expect cards[coras_place].notes.any(note => note.contains("echo")) == (coras_place == 1)
    for teller in tellers {
      expect teller.get("{party.path}/notice").int_at("similar_speeches") == 1
    }
  })
}

test "a dancer who picks first gets their song, even if another then needs a spare" {
  (first_pick, papas_song, bens_song) = each(
    ("", "Anak", "Dance with my Father - Live"),
    ("@ben,@papa", "Anak", "Dance with my Father - Live"),
    ("@papa", "Dance With My Father", "Waltz"),
    ("@papa,@ben", "Dance With My Father", "Waltz"),
  )
  with_server(() => {
    party = new_minute_party()
    spares = `{"songs":[{"title":"Dance With My Father"},{"title":"Waltz"}]}`
    expect party.host.put("{party.path}/spare-songs", spares).status() == 204
    papa = party.confirm("papa", "Roses", submission("18:30", "", ["Dance With My Father", "Anak"]))
    ben = party.confirm("ben", "Roses", submission("18:30", "", ["Dance with my Father - Live"]))
    if not first_pick.is_empty() { party.wish(`{"first_pick":[` + first_pick + "]}") }
    party.close()
    expect papa.get("{party.path}/program").text_at("turns.0.song.title") == papas_song
    expect ben.get("{party.path}/program").text_at("turns.0.song.title") == bens_song
  })
}
