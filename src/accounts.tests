import json
import server/scenarios { Reply, anonymous }
import ./scenes { new_party, plan, with_server }

with scenarios

fn try_to_join(name: Str) -> Reply {
  login = json.object().put("name", name).put("password", "a long password")
  anonymous().post("/join", login.finish())
}

test "someone who tries to join by their email address is asked for another name" {
  with_server(() => {
    reply = try_to_join("ben@example.com")
    expect reply.status() == 400 and reply.text_at("error") == "bad_name"
    expect anonymous()
        .post("/login", "name=ben@example.com&password=a+long+password", :form)
        .status()
      == 401
  })
}

table Piece | text: Str {
  word      | "ben"
  capital   | "B"
  accented  | "ñ"
  digit     | "18"
  space     | " "
  dot       | "."
  at        | "@"
  plus      | "+"
}

type Pieces = List<Piece> where 1 <= it.size <= 6

test "whoever can join can be invited, and can be a celebrant" (pieces: Pieces) {
  name = pieces.map(piece => piece.text).join("")
  with_server(() => {
    party = new_party()
    joined = try_to_join(name)
    if joined.status() != 200 {
      expect joined.text_at("error") == "bad_name"

      // Nobody is turned away for a name of letters and digits.
      expect pieces.any(piece => piece is :space | :dot | :at | :plus)
      return
    }

    expect party.send_invitation(name, "Candles").text_at("id") == joined.text_at("id")
    expect party.host.post("/debuts", plan(name)).status() == 201
  })
}
