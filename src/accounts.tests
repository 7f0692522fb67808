import json
import server/scenarios { Reply, anonymous }
import ./scenes { with_server }

with scenarios

fn try_to_join(name: Str) -> Reply {
  login = json.object().put("name", name).put("password", "a long password")
  anonymous().post("/join", login.finish())
}

test "someone who tries to join by their email address is asked for another name" {
  with_server(() => {
    reply = try_to_join("ben@example.com")
    expect reply.status() == 400 and reply.text_at("error") == "bad_name"
    expect anonymous()
        .post("/login", "name=ben@example.com&password=a+long+password", :form)
        .status()
      == 401
  })
}
