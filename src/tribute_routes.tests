import server/scenarios { checkpoint, day, stored_rows, wait }
import ./scenes { arrival, new_cast, new_minute_party, new_party, submission, with_server }
import ./songs { Song }

with scenarios

test "a guest confirms, revises and withdraws, and the host sees only when they arrive" {
  with_server(() => {
    party = new_party()
    (ben, path, since) = (party.invite("ben", "Roses"), "{party.path}/tribute", checkpoint())
    expect party.host.get("{party.path}/guests").json_at("guests.0.is_confirmed") == "false"
    expect ben.put(path, submission("18:00", "A first draft", ["Ikaw"])).status() == 204
    expect ben.put(path, submission("18:30", "Strawberry taho", ["Tadhana", "Ikaw"])).status()
      == 204
    expect ben.get(path).text_at("speech") == "Strawberry taho"
    expect ben.get(path).text_at("songs.1.title") == "Ikaw"

    guests = party.host.get("{party.path}/guests")
    expect guests.json_at("guests.0.is_confirmed") == "true"
    expect guests.text_at("guests.0.arrives_at") == "2027-03-06T10:30:00.000Z"
    expect not guests.contains("taho") and not guests.contains("Tadhana")
    expect since.places_reached("Strawberry taho").is_empty()

    for other in [party.host, party.celebrant] {
      expect other.get(path).status() == 403
        and other.put(path, submission("18:00")).status() == 403
    }

    expect ben.delete(path).status() == 204
    expect ben.get(path).status() == 404 and ben.delete(path).status() == 404
  })
}

test "a tribute has to suit its segment, and its writer has to come that day" {
  with_server(() => {
    party = new_party()
    (ana, path) = (party.invite("ana", "Candles"), "{party.path}/tribute")
    for body in [
      submission("18:00"),
      submission("18:00", " ... "),
      submission("18:00", "Hello", ["Ikaw"]),
      submission("18:00", "a".repeat(4_001)),
      submission("06:59", "Hello"),
      submission("18:00", "Hello").replace("03-06", "03-07"),
    ] {
      expect ana.put(path, body).status() == 400
    }

    expect ana.put(path, submission("07:00", "ñ".repeat(4_000))).status() == 204
  })
}

test "a dancer who sends only a new arrival keeps their speech and songs" {
  with_server(() => {
    party = new_minute_party()
    (first, path) = (
      submission("18:30", "We got lost in Baguio!", ["Tadhana", "Perfect"]),
      "{party.path}/tribute",
    )
    ben = party.confirm("ben", "Roses", first)
    expect ben.put(path, arrival("19:10")).status() == 204
    kept = ben.get(path)
    expect kept.text_at("arrives_at") == "2027-03-06T11:10:00.000Z"
    expect kept.text_at("speech") == "We got lost in Baguio!"
    expect kept.json_at("songs")
      == `[{"title":"Tadhana","artist":""},{"title":"Perfect","artist":""}]`

    at_ten_past = `{"arrives_at":"2027-03-06T19:10:00+08:00",`
    for refused in [at_ten_past + `"speech":null}`, at_ten_past + `"songs":null}`, `{"songs":[]}`] {
      expect ben.put(path, refused).status() == 400 and ben.get(path).body == kept.body
    }

    expect ben.put(path, at_ten_past + `"songs":[]}`).status() == 204
    expect ben.get(path).text_at("speech") == "We got lost in Baguio!"
    expect ben.get(path).json_at("songs") == "[]"
    expect ben.put(path, at_ten_past + `"speech":""}`).status() == 204
    expect ben.get(path).text_at("speech") == "" and ben.get(path).json_at("songs") == "[]"

    expect ben.put(path, first).status() == 204 and ben.delete(path).status() == 204
    expect ben.put(path, arrival("19:10")).status() == 204
    expect ben.get(path).text_at("speech") == "" and ben.get(path).json_at("songs") == "[]"
  })
}

test "a speaker confirms a new day with only an arrival, and keeps their speech and notice" {
  with_server(() => {
    party = new_minute_party()
    story = submission("18:30", "We got lost in Baguio.")
    (ana, _) = (party.confirm("ana", "Candles", story), party.confirm("cora", "Candles", story))
    (dina, path) = (party.invite("dina", "Candles"), "{party.path}/tribute")
    party.close()
    expect party.move_to_next_week().status() == 200

    new_day = arrival("18:30").replace("03-06", "03-13")
    expect ana.put(path, new_day).status() == 204
    kept = ana.get(path)
    expect kept.json_at("is_confirmed") == "true"
    expect kept.text_at("speech") == "We got lost in Baguio."

    expect ana.put(path, `{"arrives_at":"2027-03-13T19:10:00+08:00","speech":""}`).status() == 400
    expect ana.get(path).body == kept.body
    expect ana.get("{party.path}/notice").int_at("similar_speeches") == 1
    expect dina.put(path, new_day).status() == 400
  })
}

type Part = left_out | empty | new
data Sent { speech: Part, songs: Part, is_late: Bool }
type Writer = dancer | speaker

type Event =
  | submit(Writer, Sent)
  | reword(Writer)
  | withdraw(Writer)
  | correction(Writer)
  | closing
  | reopening

type Events = List<Event> where it.size <= 12

test "whatever happens, each guest has the speech and the songs that they last sent" (
  events: Events,
) {
  set_time_limit(120s)
  with_server(() => {
    party = new_minute_party()
    (first, path) = (submission("18:30", "Hello."), "{party.path}/tribute")
    guests = [party.confirm("ben", "Roses", first), party.confirm("ana", "Candles", first)]
    var due = List<Tribute?>.filled(2, Tribute { speech: "Hello.", songs: [] }), is_open = true
    for step, event in events {
      speech: Speech = "Draft {step}"
      match event {
        :submit(writer, sent) => {
          var draft = due[Int(writer)] else Tribute { speech: "", songs: [] }
          time = if sent.is_late { "19:10" } else { "18:30" }
          var body = json.object().put("arrives_at", "2027-03-06T{time}:00+08:00")
          if sent.speech is not :left_out {
            draft.speech = if sent.speech is :new { speech } else { "" }
            body = body.put("speech", draft.speech)
          }

          if sent.songs is not :left_out {
            draft.songs = if sent.songs is :new { [Song { title: "Song {step}" }] } else { [] }
            body = body.put("songs", draft.songs)
          }

          suits = writer is :dancer or (not draft.speech.is_empty() and draft.songs.is_empty())
          status = guests[Int(writer)].put(path, body.finish()).status()
          expect status == if not is_open { 409 } else if suits { 204 } else { 400 }
          if status == 204 { due[Int(writer)] = draft }
        }
        :reword(writer) => {
          earlier = due[Int(writer)] else continue
          if earlier.speech.is_empty() and not is_open { continue }  // Their turn has no room.
          body = json.object().put("speech", speech).finish()
          expect guests[Int(writer)].put("{path}/speech", body).status() == 204
          due[Int(writer)] = Tribute { ..earlier, speech }
        }
        :withdraw(writer) => {
          if guests[Int(writer)].delete(path).status() == 204 { due[Int(writer)] = none }
        }
        :correction(writer) => {
          id = party.host.get("{party.path}/guests").text_at("guests.{Int(writer)}.id")
          expect party.send_name(id, "Guest {step}").status() == 204
        }
        :closing => {
          party.close()
          is_open = false
        }
        :reopening => {
          party.reopen()
          is_open = true
        }
      }

      for i, guest in guests {
        shown = json.try_decode<TributeView>(guest.get(path).body)
        expect shown.map(it => Tribute { speech: it.speech, songs: it.songs }) == due[i]
      }
    }
  })
}

test "nobody confirms or withdraws after closing" {
  with_server(() => {
    party = new_party()
    (ben, path) = (party.invite("ben", "Roses"), "{party.path}/tribute")
    expect ben.put(path, submission("18:00")).status() == 204
    wait(day * 2)
    expect ben.put(path, submission("20:00")).status() == 409 and ben.delete(path).status() == 409
  })
}

test "a tribute is deleted with its guest, or with its debut" {
  with_server(() => {
    party = new_party()
    for name in ["ben", "carlo"] { _ = party.confirm(name, "Roses", submission("18:00")) }
    ben_id = party.host.get("{party.path}/guests").text_at("guests.0.id")
    expect party.host.delete("{party.path}/guests/{ben_id}").status() == 204
    expect stored_rows("submissions").size == 1
    expect party.host.delete(party.path).status() == 204
    expect stored_rows("submissions").size == 0
  })
}

test "at closing, each writer is told which of their own sentences overlap" {
  with_server(() => {
    cast = new_cast()
    path = "{cast.party.path}/notice"
    expect cast.ana.get(path).status() == 404
    cast.party.close()

    expect cast.ana.get(path).json_at("sentences") == "[2]"
    expect cast.bea.get(path).json_at("sentences") == "[1]"
    expect cast.cora.get(path).int_at("similar_speeches") == 0
    notice = cast.ana.get(path)
    expect notice.int_at("similar_speeches") == 1
    expect not ["Baguio", "baguio", "lost", "taho", "BEA"].any(word => notice.contains(word))
    expect cast.party.host.get(path).status() == 403
    expect cast.party.celebrant.get(path).status() == 403

    expect cast.party.host.delete(cast.party.path).status() == 204
    expect stored_rows("notices").is_empty()
  })
}

// Closes the Candles of Ana and Cora, who say these, and of Dina, who arrives at 8:30. Returns the
// schedule, and each of their notices as its count and its sentences.
fn close_candles(ana_says: Str, cora_says: Str) -> (Text, List<Text>) {
  party = new_minute_party()
  guests = [
    party.confirm("ana", "Candles", submission("18:30", ana_says)),
    party.confirm("cora", "Candles", submission("18:30", cora_says)),
    party.confirm("dina", "Candles", submission("20:30", "Hello.")),
  ]
  party.close()

  var notices = List<Text>()
  for guest in guests {
    notice = guest.get("{party.path}/notice")
    notices.push("{notice.int_at("similar_speeches")} {notice.json_at("sentences")}")
  }

  (party.schedule(), notices)
}

test "two guests who share only a Filipino greeting get no overlap, and nobody waits" {
  greeting = each(
    "Maligayang ika-labingwalong kaarawan, Maria!",
    "Maligayang ika-labing walong kaarawan!",
    "Maligayang ika-18 kaarawan! Mag-ingat ka. Mag-enjoy ka!",
    "Magandang hapon po sa inyong lahat.",
    "Magandang umaga po sa inyong lahat.",
    "Magandang tanghali sa inyo at sa kanilang lahat.",
    "Salamat sa inyo at sa kanila.",
    "Sana'y ika'y maging masaya.",
    "Nawa'y ika'y pagpalain ng Diyos.",
    "Ako’y masaya’t ika’y mabait.",
  )
  with_server(() => {
    (schedule, notices) =
      close_candles("{greeting} I taught you to swim.", "{greeting} Your lumpia is terrible.")
    expect notices == ["0 []", "0 []", "0 []"]
    expect schedule == "ANA 7:00, CORA 7:01, DINA 8:30"
  })
}

test "a real story is found after a greeting, after a prefix, or in words that look contracted" {
  (ana_says, cora_says, sentence) = each(
    (
      "Magandang hapon po sa inyong lahat. Nahulog ka sa puno ng mangga.",
      "Magandang hapon po sa inyong lahat. Dati, nahulog siya sa puno ng mangga.",
      2,
    ),
    ("Nag-camping tayo sa Sagada.", "Nag-camping tayo sa Sagada.", 1),
    ("A bat sat on your hat.", "A bat sat on your hat.", 1),
  )
  with_server(() => {
    (schedule, notices) = close_candles(ana_says, cora_says)
    expect notices == ["1 [{sentence}]", "1 [{sentence}]", "0 []"]
    expect schedule.contains(", DINA 8:30, ")
  })
}

test "a writer whose story is the party's theme isn't told that nobody else tells it" {
  with_server(() => {
    party = new_party()
    guests = List.filled_by(18, i => {
      speech = if i < 10 { "We got lost in Baguio." } else { "Hello." }
      party.confirm("guest{i}", "Candles", submission("18:00", speech))
    })

    party.close()
    for guest in guests {
      notice = guest.get("{party.path}/notice")
      expect notice.int_at("similar_speeches") == 0 and notice.json_at("sentences") == "[]"
      expect notice.text_at("advice")
        == "We found no distinctive phrase of yours in another speech. We don't count phrases that most guests use, and can't spot a story told in other words."
    }
  })
}

type GuestCount = Int where 0 <= it <= 7

test "a writer whose story others tell is either warned, or told why we may have missed it" (
  copies: GuestCount,
  is_retold: Bool,
  others: GuestCount,
) {
  speeches = List.filled(copies, "We got lost in Baguio.")
    + List.filled(if is_retold { 1 } else { 0 }, "Up in the mountains, we took a wrong turn.")
    + List.filled(others, "Hello.")
  with_server(() => {
    party = new_party()
    ana = party.confirm("ana", "Candles", submission("18:00", "We got lost in Baguio."))
    for i, speech in speeches {
      _ = party.confirm("guest{i}", "Candles", submission("18:00", speech))
    }

    party.close()
    notice = ana.get("{party.path}/notice")
    advice = notice.text_at("advice")
    if notice.int_at("similar_speeches") > 0 {
      expect notice.int_at("similar_speeches") == copies and advice.contains("share a phrase")
    } else {
      if copies > 0 {
        expect copies + 1 > speeches.size - copies and advice.contains("most guests")
      }

      if is_retold { expect advice.contains("other words") }
    }
  })
}

type Aside = Text where it.char_count() <= 1_000

test "whatever else another guest says, a writer is sent the same notice" (
  before: Aside,
  after: Aside,
) {
  with_server(() => {
    party = new_party()
    ana = party.confirm("ana", "Candles", submission("18:00", "Hi! We got lost in Baguio."))
    _ = party.confirm(
      "bea",
      "Candles",
      submission("18:00", "{before} I got lost in Baguio {after}"),
    )
    party.close()
    expect ana.get("{party.path}/notice").body
      == `{"similar_speeches":1,"sentences":[2],"advice":"` + advice_to_reword + `"}`
  })
}

test "a writer may reword within their turn until the party, and learns nothing more by it" {
  with_server(() => {
    cast = new_cast()
    (party, path) = (cast.party, "{cast.party.path}/tribute/speech")
    party.close()
    program_before = party.host.get("{party.path}/program").body

    expect cast.ana.put(path, `{"speech":"Hi! We got lost in Baguio."}`).status() == 204
    expect cast.ana.get("{party.path}/notice").status() == 200
    expect cast.ana.put(path, "\{\"speech\":\"{"word ".repeat(31)}\"}").contains("too_long")
    expect cast.ana.put(path, `{"speech":""}`).status() == 400

    expect cast.ana.put(path, `{"speech":"You burned the adobo twice."}`).status() == 204
    expect cast.ana.get("{party.path}/tribute").text_at("speech") == "You burned the adobo twice."
    expect cast.ana.get("{party.path}/notice").status() == 404
    expect cast.cora.get("{party.path}/notice").int_at("similar_speeches") == 0
    expect party.host.get("{party.path}/program").body == program_before

    wait(day * 5 + 2h)
    expect cast.ana.put(path, `{"speech":"Too late"}`).contains("started")
    wait(day)
    expect cast.ana.put(path, `{"speech":"Too late"}`).contains("started")
    party.finish()
    expect cast.ana.put(path, `{"speech":"Too late"}`).contains("started")
  })
}
