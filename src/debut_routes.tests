import server/scenarios
import ./scenes { plan, sign_up, with_server }

with scenarios

test "a host plans a debut" {
  with_server(() => {
    _ = sign_up("maria")
    reply = sign_up("tita").post("/debuts", plan("maria"))
    expect reply.status() == 201
    expect reply.text_at("starts_at") == "2027-03-06T11:00:00.000Z"
    expect reply.text_at("segments.1.name") == "Candles"
  })
}

test "a plan that makes no sense is refused" {
  with_server(() => {
    (host, maria) = (sign_up("tita"), sign_up("maria"))
    expect maria.post("/debuts", plan("MARIA")).status() == 400
    expect host.post("/debuts", plan("nobody")).status() == 400
    for (good, bad) in [
      ("2027-03-03", "2027-02-03"),
      ("2027-03-03", "2027-03-07"),
      ("2027-03-06", "9999-12-31"),
      ("Candles", "roses "),
      ("Candles", " "),
      ("90", "0"),
    ] {
      expect host.post("/debuts", plan("maria").replace(good, bad)).status() == 400
    }
  })
}

test "a debut is shown to its people, and only its host can delete it" {
  with_server(() => {
    (host, maria, stranger) = (sign_up("tita"), sign_up("maria"), sign_up("stranger"))
    path = "/debuts/{host.post("/debuts", plan("maria")).text_at("id")}"
    expect host.get(path).json_at("your_roles") == `["host"]`
    expect maria.get("/debuts").json_at("debuts.0.your_roles") == `["celebrant"]`
    expect stranger.get(path).status() == 404 and stranger.get("/debuts").int_at("debuts.size") == 0

    expect stranger.delete(path).status() == 404 and maria.delete(path).status() == 403
    expect host.delete(path).status() == 204
    expect host.get(path).status() == 404
  })
}

test "debuts are listed in pages" {
  with_server(() => {
    (host, _) = (sign_up("tita"), sign_up("maria"))
    ids = List.filled_by(3, _ => host.post("/debuts", plan("maria")).text_at("id"))
    first = host.get("/debuts?limit=2")
    expect first.int_at("debuts.size") == 2
    expect host.get("/debuts?from={first.text_at("next")}").text_at("debuts.0.id") == ids[2]
  })
}
