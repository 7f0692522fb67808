import tasks
import server/scenarios { day, kill, start, wait }
import ./scenes {
  Party, arrival, in_any_order, log_in, new_candles, new_cast, new_minute_party, new_party, plan,
  refusal, sign_up, submission, with_server,
}

with scenarios

test "a host plans a debut" {
  with_server(() => {
    _ = sign_up("maria")
    reply = sign_up("tita").post("/debuts", plan("maria"))
    expect reply.status() == 201
    expect reply.text_at("starts_at") == "2027-03-06T11:00:00.000Z"
    expect reply.text_at("segments.1.name") == "Candles"
  })
}

test "a plan that makes no sense is refused" {
  with_server(() => {
    (host, maria) = (sign_up("tita"), sign_up("maria"))
    expect maria.post("/debuts", plan("MARIA")).status() == 400
    expect host.post("/debuts", plan("nobody")).status() == 400
    for (good, bad) in [
      ("2027-03-03", "2027-02-03"),
      ("2027-03-03", "2027-03-07"),
      ("2027-03-06", "9999-12-31"),
      ("Candles", "roses "),
      ("Candles", " "),
      ("90", "0"),
    ] {
      expect host.post("/debuts", plan("maria").replace(good, bad)).status() == 400
    }
  })
}

test "a debut is shown to its people, and only its host can delete it" {
  with_server(() => {
    (host, maria, stranger) = (sign_up("tita"), sign_up("maria"), sign_up("stranger"))
    path = "/debuts/{host.post("/debuts", plan("maria")).text_at("id")}"
    expect host.get(path).json_at("your_roles") == `["host"]`
    expect maria.get("/debuts").json_at("debuts.0.your_roles") == `["celebrant"]`
    expect stranger.get(path).status() == 404 and stranger.get("/debuts").int_at("debuts.size") == 0

    expect stranger.delete(path).status() == 404 and maria.delete(path).status() == 403
    expect host.delete(path).status() == 204
    expect host.get(path).status() == 404
  })
}

test "a guest can tell the real debut from a stranger's copy, by its host" {
  with_server(() => {
    (tita, maria, stranger) = (sign_up("tita"), sign_up("maria"), sign_up("stranger"))
    (created, copied) =
      (tita.post("/debuts", plan("maria")), stranger.post("/debuts", plan("maria")))
    expect created.text_at("host") == "tita"
    party = Party { host: tita, celebrant: maria, path: "/debuts/{created.text_at("id")}" }
    fake = Party { ..party, host: stranger, path: "/debuts/{copied.text_at("id")}" }
    ana = party.invite("ana", "Candles")
    expect fake.send_invitation("ana", "Candles").status() == 201

    for _ in 0..2 {
      listed = ana.get("/debuts")
      expect listed.text_at("debuts.0.host") == "tita"
      expect listed.text_at("debuts.1.host") == "stranger"
      for client in [tita, ana, maria] { expect client.get(party.path).text_at("host") == "tita" }
      expect party.move("03T12:00", "06T19:00").text_at("host") == "tita"
      kill()
      start([])
    }
  })
}

test "a debut is listed with its host, even one who has only just joined" {
  with_server(() => {
    maria = sign_up("maria")
    (_, listed) = in_any_order(
      () => tasks.all(
        () => sign_up("tita").post("/debuts", plan("maria")),
        () => tasks.map_index(4, _ => maria.get("/debuts")),
      )
    )

    for reply in listed {
      expect reply.int_at("debuts.size") == 0 or reply.text_at("debuts.0.host") == "tita"
    }
  })
}

test "debuts are listed in pages" {
  with_server(() => {
    (host, _) = (sign_up("tita"), sign_up("maria"))
    ids = List.filled_by(3, _ => host.post("/debuts", plan("maria")).text_at("id"))
    first = host.get("/debuts?limit=2")
    expect first.int_at("debuts.size") == 2
    expect host.get("/debuts?from={first.text_at("next")}").text_at("debuts.0.id") == ids[2]
  })
}

test "a host reopens a debut for a guest who drops out, and another who is delayed" {
  with_server(() => {
    cast = new_cast()
    party = cast.party
    party.close()
    expect party.move("05T12:00", "04T19:00").status() == 400
    expect Party { ..party, host: cast.ana }.move("05T12:00", "06T19:00").status() == 403
    expect party.move("05T12:00", "06T19:00").text_at("stage") == "open"
    expect party.host.get("{party.path}/program").status() == 409

    expect cast.bea.delete("{party.path}/tribute").status() == 204
    expect cast.ben.put("{party.path}/tribute", submission("20:00")).status() == 204
    wait(day * 4)
    made = party.host.get("{party.path}/program")
    expect made.int_at("turns.size") == 4 and made.text_at("turns.1.name") == "BEN"
    expect made.text_at("turns.1.starts_at") == "2027-03-06T12:00:00.000Z"
    expect cast.ana.get("{party.path}/notice").int_at("similar_speeches") == 0

    wait(day * 2)
    party.finish()
    expect party.move("20T12:00", "27T19:00").contains("over")
  })
}

fn dances_of(party: Party) -> List<Text> {
  party.cards().map(card => "{card.name} {card.clock} {card.song?.title else "-"}")
}

test "dancers keep their songs when the host reopens for a delay, or to place one of them" {
  with_server(() => {
    party = new_minute_party(spare_count: 2)
    tadhana = submission("18:30", "", ["Tadhana"])
    (ben, carlo) =
      (party.confirm("ben", "Roses", tadhana), party.confirm("carlo", "Roses", tadhana))
    party.close()
    is_bens = ben.get("{party.path}/program").text_at("turns.0.song.title") == "Tadhana"
    (winner, other) = if is_bens { (ben, carlo) } else { (carlo, ben) }
    (his_name, other_name) = if is_bens { ("BEN", "CARLO") } else { ("CARLO", "BEN") }
    spare = other.get("{party.path}/program").text_at("turns.0.song.title")

    party.reopen()
    expect winner.put("{party.path}/tribute", arrival("19:01")).status() == 204
    party.close()
    expect dances_of(party) == ["{other_name} 7:00 PM {spare}", "{his_name} 7:01 PM Tadhana"]

    party.reopen()
    party.wish(`{"segments":[{"name":"Roses","first":[@` + his_name.lower_ascii() + "]}]}")
    party.close()
    expect dances_of(party) == ["{his_name} 7:01 PM Tadhana", "{other_name} 7:02 PM {spare}"]
  })
}

test "dancers keep their songs when one is removed and invited again" {
  with_server(() => {
    (party, tadhana) = (new_minute_party(spare_count: 2), submission("18:30", "", ["Tadhana"]))
    for account in ["ben", "carlo"] { _ = party.confirm(account, "Roses", tadhana) }
    party.close()
    first_songs = Map.of(party.cards(), card => (card.name, card.song))
    for account in ["ben", "carlo"] {
      party.reopen()
      party.remove(account)
      expect party.send_invitation(account, "Roses").status() == 201
      expect log_in(account).put("{party.path}/tribute", tadhana).status() == 204
      party.close()
      expect Map.of(party.cards(), card => (card.name, card.song)) == first_songs
    }
  })
}

test "after a postponement, closing leaves out those who arrive over 12 hours from the start" {
  with_server(() => {
    party = new_candles()
    expect party.move("05T12:00", "07T06:30").status() == 200
    party.close()
    expect party.schedule() == "ANA 6:30 AM, CORA 6:31 AM"

    expect party.move("05T12:00", "07T06:31").status() == 200
    guests = party.host.get("{party.path}/guests")
    for i in 0..2 { expect guests.json_at("guests.{i}.is_confirmed") == "false" }
    party.close()
    expect party.host.get("{party.path}/program").json_at("turns") == "[]"
    expect log_in("ana").get("{party.path}/tribute").text_at("speech") == "Hello."
  })
}

test "a postponed party stays a surprise, and its guests have to confirm the new day" {
  with_server(() => {
    cast = new_cast()
    party = cast.party
    party.close()
    expect party.move("07T12:00", "13T19:00").status() == 200
    expect cast.ana.get("{party.path}/tribute").json_at("is_confirmed") == "false"
    expect cast.ben.put("{party.path}/tribute", submission("18:00").replace("03-06", "03-13"))
        .status()
      == 204

    wait(day * 7)
    expect party.celebrant.get("{party.path}/keepsake").status() == 403
    expect party.host.get("{party.path}/program").int_at("turns.size") == 1
  })
}

test "a host can't unlock the tributes early by moving the party to today" {
  with_server(() => {
    party = new_cast().party
    expect party.move("01T17:30", "01T17:30").status() == 200
    wait(day)
    party.finish()
    expect party.celebrant.get("{party.path}/keepsake").json_at("tributes") == "[]"
  })
}

test "a finished debut can only be deleted, which takes its keepsake and its tributes" {
  with_server(() => {
    party = new_party(spare_count: 2)
    ben = party.confirm("ben", "Roses", submission("18:30"))
    wait(day * 6)
    party.finish()
    expect refusal(party.send_name("nobody", "Benjie")) == (409, "over")
    expect party.celebrant.get("{party.path}/keepsake").text_at("tributes.0.name") == "BEN"

    expect party.host.delete(party.path).status() == 204
    expect party.celebrant.get("{party.path}/keepsake").status() == 404
    expect ben.get("{party.path}/tribute").status() == 404
  })
}

test "a host can't keep the server busy by reopening a debut" {
  with_server(() => {
    party = new_cast().party
    for _ in 0..60 { expect party.move("05T12:00", "06T19:00").status() == 200 }
    expect party.move("05T12:00", "06T19:00").status() == 429
  })
}
