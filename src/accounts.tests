import json
import server/scenarios { Reply, anonymous, as_user }
import ./scenes { Party, new_party, plan, refusal, sign_up, with_server }

with scenarios

fn try_to_join(name: Str) -> Reply {
  login = json.object().put("name", name).put("password", "a long password")
  anonymous().post("/join", login.finish())
}

test "someone who tries to join by their email address is asked for another name" {
  with_server(() => {
    reply = try_to_join("ben@example.com")
    expect reply.status() == 400 and reply.text_at("error") == "bad_name"
    expect anonymous()
        .post("/login", "name=ben@example.com&password=a+long+password", :form)
        .status()
      == 401
  })
}

test "a name is taken whatever its case, but one that only looks the same isn't" {
  lookalike = "t\u{456}ta"
  with_server(() => {
    real = new_party()
    expect refusal(try_to_join("TITA")) == (409, "taken")

    stranger = as_user("stranger").with_login(try_to_join(lookalike))
    fake = Party { ..real, host: stranger }.with_another_debut("maria")
    expect fake.invite("ana", "Candles").get(fake.path).text_at("host") == lookalike
  })
}

table Piece | text: Str {
  word      | "ben"
  capital   | "B"
  accented  | "ñ"
  digit     | "18"
  space     | " "
  dot       | "."
  at        | "@"
  plus      | "+"
}

type Pieces = List<Piece> where 1 <= it.size <= 6

test "whoever can join can be invited, and can be a celebrant" (pieces: Pieces) {
  name = pieces.map(piece => piece.text).join("")
  with_server(() => {
    party = new_party()
    joined = try_to_join(name)
    if joined.status() != 200 {
      expect joined.text_at("error") == "bad_name"

      // Nobody is turned away for a name of letters and digits.
      expect pieces.any(piece => piece is :space | :dot | :at | :plus)
      return
    }

    expect party.send_invitation(name, "Candles").text_at("id") == joined.text_at("id")
    expect party.host.post("/debuts", plan(name)).status() == 201
  })
}

// A name logs in to just one account, so no other host's debut can show it.
test "whoever hosts a debut, every reply that describes it has the name that they log in with" (
  pieces: Pieces,
  is_closed: Bool,
) {
  name = pieces.map(piece => piece.text).join("")
  with_server(() => {
    joined = try_to_join(name)
    if joined.status() != 200 { return }
    (host, celebrant) = (as_user("host").with_login(joined), sign_up("maria"))
    created = host.post("/debuts", plan("maria"))
    party = Party { host, celebrant, path: "/debuts/{created.text_at("id")}" }
    var shown: List<Text> = [created.text_at("host")]
    shown.push(party.move("05T12:00", "06T19:00").text_at("host"))

    // The name that the host is announced by as a guest makes no difference.
    expect party.send_invitation(name, "Candles").status() == 201
    ana = party.invite("ana", "Candles")
    if is_closed { party.close() }
    for client in [host, celebrant, ana] {
      shown.push(client.get(party.path).text_at("host"))
      shown.push(client.get("/debuts").text_at("debuts.0.host"))
    }

    expect shown == List.filled(8, name)
    login = json.object().put("name", shown[0]).put("password", "a long password")
    expect anonymous().post("/login", login.finish()).text_at("id") == joined.text_at("id")
  })
}
