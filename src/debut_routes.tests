import server/scenarios
import ./scenes { plan, sign_up, with_server }

with scenarios

test "a host plans a debut" {
  with_server(() => {
    _ = sign_up("maria")
    reply = sign_up("tita").post("/debuts", plan("maria"))
    expect reply.status() == 201
    expect reply.text_at("starts_at") == "2027-03-06T11:00:00.000Z"
    expect reply.text_at("segments.1.name") == "Candles"
  })
}

test "a plan that makes no sense is refused" {
  with_server(() => {
    (host, maria) = (sign_up("tita"), sign_up("maria"))
    expect maria.post("/debuts", plan("MARIA")).status() == 400
    expect host.post("/debuts", plan("nobody")).status() == 400
    for (good, bad) in [
      ("2027-03-03", "2027-02-03"),
      ("2027-03-03", "2027-03-07"),
      ("Candles", "roses "),
      ("Candles", " "),
      ("90", "0"),
    ] {
      expect host.post("/debuts", plan("maria").replace(good, bad)).status() == 400
    }
  })
}
