import server/scenarios { day, wait }
import ./scenes { new_party, sign_up, spare_songs, with_server }

with scenarios

test "the host keeps the guest list, and nobody else sees it" {
  with_server(() => {
    party = new_party()
    (ana, ben) = (party.invite("ana", "candles"), party.invite("ben", "Roses"))
    guests = party.host.get("{party.path}/guests")
    expect guests.text_at("guests.0.segment") == "Candles"
      and guests.text_at("guests.1.name") == "BEN"
    expect ben.get(party.path).text_at("your_segment") == "Roses"

    removal = "{party.path}/guests/{guests.text_at("guests.0.id")}"
    for other in [party.celebrant, ana] {
      expect other.get("{party.path}/guests").status() == 403
      expect other.get("{party.path}/spare-songs").status() == 403
      expect other.delete(removal).status() == 403
    }

    expect party.host.delete(removal).status() == 204 and party.host.delete(removal).status() == 404
    expect ana.get(party.path).status() == 404 and ana.get("/debuts").int_at("debuts.size") == 0
  })
}

test "the host may be a guest, but the celebrant may not, and nobody is invited twice" {
  with_server(() => {
    party = new_party()
    expect party.send_invitation("tita", "Candles").status() == 201
    expect party.host.get("/debuts").json_at("debuts.0.your_roles") == `["host","guest"]`
    again = party.send_invitation("TITA", "Roses")
    expect again.status() == 409 and again.text_at("error") == "already_invited"
    expect again.text_at("message") == "That account is already a guest of this debut."
    expect party.send_invitation("maria", "Candles").status() == 400
    expect party.send_invitation("nobody", "Candles").status() == 400
    _ = sign_up("ana")
    expect party.send_invitation("ana", "Shots").status() == 400
  })
}

test "there's always a different spare song for each dancer" {
  same_song = each(
    `{"songs":[{"title":"Ikaw"},{"title":"ikaw!"}]}`,
    `{"songs":[{"title":"Anak"},{"title":"Anak - Remastered"}]}`,
  )
  with_server(() => {
    party = new_party()
    path = "{party.path}/spare-songs"
    expect party.host.put(path, same_song).status() == 204
    _ = (party.invite("ben", "Roses"), sign_up("carlo"))
    expect party.send_invitation("carlo", "Roses").contains("too_few_spare_songs")
    expect party.host.put(path, spare_songs(0)).contains("too_few_spare_songs")
    expect party.host.get(path).int_at("songs.size") == 2
  })
}

test "the guest list is fixed at closing" {
  with_server(() => {
    (party, _) = (new_party(), sign_up("ana"))
    wait(day * 2)
    expect party.send_invitation("ana", "Candles").status() == 409
  })
}

test "only the host sets the spare songs, and only until there's a program" {
  with_server(() => {
    party = new_party()
    (ben, path) = (party.invite("ben", "Roses"), "{party.path}/spare-songs")
    for other in [ben, party.celebrant] { expect other.put(path, spare_songs(5)).status() == 403 }
    party.close()
    expect party.host.put(path, spare_songs(5)).text_at("error") == "closed"
    expect party.host.get(path).int_at("songs.size") == 3
  })
}
