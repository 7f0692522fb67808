import server/scenarios { TestClient, day, kill, start, wait }
import ./scenes {
  Party, new_cast, new_minute_party, new_party, refusal, sign_up, spare_songs, submission,
  with_server,
}

with scenarios

test "the host keeps the guest list, and nobody else sees it" {
  with_server(() => {
    party = new_party()
    (ana, ben) = (party.invite("ana", "candles"), party.invite("ben", "Roses"))
    guests = party.host.get("{party.path}/guests")
    expect guests.text_at("guests.0.segment") == "Candles"
      and guests.text_at("guests.1.name") == "BEN"
    expect ben.get(party.path).text_at("your_segment") == "Roses"

    removal = "{party.path}/guests/{guests.text_at("guests.0.id")}"
    for other in [party.celebrant, ana] {
      expect other.get("{party.path}/guests").status() == 403
      expect other.get("{party.path}/spare-songs").status() == 403
      expect other.delete(removal).status() == 403
    }

    expect party.host.delete(removal).status() == 204 and party.host.delete(removal).status() == 404
    expect ana.get(party.path).status() == 404 and ana.get("/debuts").int_at("debuts.size") == 0
  })
}

test "the host may be a guest, but the celebrant may not, and nobody is invited twice" {
  with_server(() => {
    party = new_party()
    expect party.send_invitation("tita", "Candles").status() == 201
    expect party.host.get("/debuts").json_at("debuts.0.your_roles") == `["host","guest"]`
    again = party.send_invitation("TITA", "Roses")
    expect again.status() == 409 and again.text_at("error") == "already_invited"
    expect again.text_at("message") == "That account is already a guest of this debut."
    expect party.send_invitation("maria", "Candles").status() == 400
    expect party.send_invitation("nobody", "Candles").status() == 400
    _ = sign_up("ana")
    expect party.send_invitation("ana", "Shots").status() == 400
  })
}

test "there's always a different spare song for each dancer" {
  same_song = each(
    `{"songs":[{"title":"Ikaw"},{"title":"ikaw!"}]}`,
    `{"songs":[{"title":"Anak"},{"title":"Anak - Remastered"}]}`,
  )
  with_server(() => {
    party = new_party()
    path = "{party.path}/spare-songs"
    expect party.host.put(path, same_song).status() == 204
    _ = (party.invite("ben", "Roses"), sign_up("carlo"))
    expect party.send_invitation("carlo", "Roses").contains("too_few_spare_songs")
    expect party.host.put(path, spare_songs(0)).contains("too_few_spare_songs")
    expect party.host.get(path).int_at("songs.size") == 2
  })
}

test "a debut has at most 200 guests, and removing one makes room for another" {
  set_time_limit(120s)
  with_server(() => {
    (party, _) = (new_party(spare_count: 2), sign_up("ana"))
    for i in 0..200 { _ = party.invite("guest{i}", "Candles") }
    expect refusal(party.send_invitation("ana", "Candles")) == (409, "too_many_guests")
    expect party.guest_ids().size == 200

    party.remove("guest0")
    expect party.send_invitation("ana", "Candles").status() == 201
  })
}

test "the guest list is fixed at closing" {
  with_server(() => {
    (party, _) = (new_party(), sign_up("ana"))
    wait(day * 2)
    expect party.send_invitation("ana", "Candles").status() == 409
  })
}

test "only the host sets the spare songs, and only until there's a program" {
  with_server(() => {
    party = new_party()
    (ben, path) = (party.invite("ben", "Roses"), "{party.path}/spare-songs")
    for other in [ben, party.celebrant] { expect other.put(path, spare_songs(5)).status() == 403 }
    party.close()
    expect party.host.put(path, spare_songs(5)).text_at("error") == "closed"
    expect party.host.get(path).int_at("songs.size") == 3
  })
}

// The Candles are Cora, and Ana, who was invited as "ANNA" and is to close them. Returns Ana's id
// too.
fn misspelled_party() -> (Party, TestClient, Text) {
  (party, story) = (new_minute_party(), submission("18:30", "We got lost in Baguio."))
  (_, ana) = (party.confirm("cora", "Candles", story), party.confirm("anna", "Candles", story))
  party.wish(`{"segments":[{"name":"Candles","last":[@anna]}]}`)
  (party, ana, party.guest_ids()["anna"])
}

// Each read's reply, to the host and to this guest.
fn all_shown(party: Party, guest: TestClient) -> List<Text> {
  var bodies = List<Text>()
  for path in ["", "/guests", "/wishes", "/program", "/cue-cards", "/tribute", "/notice"] {
    for client in [party.host, guest] { bodies.push(client.get(party.path + path).body) }
  }

  bodies
}

test "the host corrects a name after closing, and nothing else changes" {
  with_server(() => {
    (party, ana, id) = misspelled_party()
    party.close()
    corrected = all_shown(party, ana).map(body => body.replace("ANNA", "Ana"))
    expect party.send_name(id, "Ana").status() == 204
    expect party.schedule() == "CORA 7:00, Ana 7:01"
    expect all_shown(party, ana) == corrected
    kill()
    start([])
    expect all_shown(party, ana) == corrected

    wait(day * 6)
    party.finish()
    expect refusal(party.send_name(id, "Anne")) == (409, "over")
    keepsake = party.celebrant.get("{party.path}/keepsake")
    expect keepsake.text_at("tributes.1.name") == "Ana"
    expect keepsake.text_at("tributes.1.speech") == "We got lost in Baguio."
  })
}

test "whoever's name is corrected, and whenever, the replies differ only in that name" {
  account = each("ben", "ana", "silent")

  // It's open, closed, under way, or past its end.
  delay = each(0s, day * 2, day * 5 + 2h, day * 6)
  with_server(() => {
    cast = new_cast()
    (party, _) = (cast.party, cast.party.invite("silent", "Candles"))
    wait(delay)
    if delay > 0s { party.swap("ben", "carlo") }

    before = all_shown(party, cast.ben) + all_shown(party, cast.ana)
    expect party.send_name(party.guest_ids()[account], "Ninang Luz").status() == 204
    expect all_shown(party, cast.ben) + all_shown(party, cast.ana)
      == before.map(body => body.replace(account.upper_ascii(), "Ninang Luz"))
  })
}

test "only the host corrects a name, and it has an invitation's limits" {
  with_server(() => {
    (party, ana, id) = misspelled_party()
    before = all_shown(party, ana)
    for name in ["", " ", "a".repeat(121)] { expect party.send_name(id, name).status() == 400 }
    expect party.send_name("nobody", "Ana").status() == 404
    for other in [ana, party.celebrant] {
      expect refusal(Party { ..party, host: other }.send_name(id, "Ana")) == (403, "not_host")
    }

    expect Party { ..party, host: sign_up("stranger") }.send_name(id, "Ana").status() == 404
    expect all_shown(party, ana) == before
    expect party.send_name(id, "ñ".repeat(120)).status() == 204
  })
}
