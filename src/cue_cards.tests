import server/scenarios
import ./scenes { Party, new_cast, new_party, plan, reminder, submission, with_server }

test "the clock is read as a host would say it" {
  (minutes, said) = each((0, "12:00 AM"), (65, "1:05 AM"), (720, "12:00 PM"), (1_439, "11:59 PM"))
  expect clock_time(Moment.epoch() + 1m * minutes) == said
}

test "the host gets a card for each turn, without any speech" with scenarios {
  with_server(() => {
    cast = new_cast()
    (party, path) = (cast.party, "{cast.party.path}/cue-cards")
    expect party.host.get(path).contains("not_closed")
    party.close()

    cards = party.host.get(path)
    expect cards.int_at("cards.size") == 5
    expect cards.text_at("cards.0.clock") == "7:00 PM" and cards.int_at("cards.0.seconds") == 90
    expect cards.text_at("cards.0.say")
      == "To open the Roses, please welcome BEN, dancing with Maria Clara to “Tadhana”."
    expect cards.text_at("cards.0.up_next") == "CARLO" and cards.json_at("cards.0.notes") == "[]"
    expect cards.json_at("cards.1.notes") == `["Fill up to 4 minutes first, until CARLO arrives."]`
    expect cards.text_at("cards.3.say").starts_with("Next in the Candles")
    expect cards.text_at("cards.4.say")
      == "To close the Candles, please welcome BEA, with a few words for Maria Clara."
    expect cards.json_at("cards.3.notes") == "[]"
    expect cards.json_at("cards.4.notes") == "[\"{reminder}\"]"
    expect not cards.contains("Baguio") and not cards.contains("adobo")
    expect party.celebrant.get(path).status() == 403 and cast.ben.get(path).status() == 403
  })
}

test "a segment's only guest opens it, and their song is announced with its artist" with scenarios {
  with_server(() => {
    party = new_party(spare_count: 2)
    song = `{"title":"Tadhana","artist":"Up Dharma Down"}`
    tribute = `{"arrives_at":"2027-03-06T18:30:00+08:00","songs":[` + song + "]}"
    _ = party.confirm("ben", "Roses", tribute)
    expect party.send_name(party.guest_ids()["ben"], "Ben").status() == 204
    party.close()
    expect party.cards()[0].say
      == "To open the Roses, please welcome Ben, dancing with Maria Clara to “Tadhana” by Up Dharma Down."
  })
}

test "a card warns of a dancer's speech, and of an echo that couldn't be avoided" with scenarios {
  with_server(() => {
    party = new_party()
    for name in ["ben", "carlo"] {
      _ = party.confirm(name, "Roses", submission("18:00", "We got lost in Baguio."))
    }

    party.close()
    cards = party.host.get("{party.path}/cue-cards")
    expect cards.json_at("cards.0.notes") == `["Have the microphone ready for a speech too."]`
    expect cards.text_at("cards.1.notes.1").contains("echo")
  })
}

test "a debut abroad has its own time on the cards" with scenarios {
  with_server(() => {
    home = new_party()
    abroad = plan("maria").replace(`"segments"`, `"utc_offset_minutes": -480, "segments"`)
    party = Party { ..home, path: "/debuts/{home.host.post("/debuts", abroad).text_at("id")}" }
    _ = party.confirm("ana", "Candles", submission("18:00", "Hello"))
    party.close()
    expect party.host.get("{party.path}/cue-cards").text_at("cards.0.clock") == "3:00 AM"
  })
}
