// Reads the largest keepsake from the built server: 200 speeches of 4,000 characters, each of which
// takes six bytes in JSON. The shortest party for 200 dancers lasts 200 seconds, so the gate leaves
// this out. README.md says how to run it.
import exec
import json { Json }
import tasks
import web
import /test/largest { Created, guest_count, sign_up, song }

data Kept is Json { name: Text, speech: Text }
data Keepsake is Json { tributes: List<Kept> }

// It has no words, so it adds no time to its turn.
fn speech(guest: Int) -> Text { "!".repeat(guest).pad_end(4_000, '\u{1}') }

fn put_of(body: Str) -> web.Request { web.Request { method: "PUT", body: :json(body) } }

fn main() {
  server = largest.start()
  (host, celebrant) = (sign_up("tita"), sign_up("maria"))
  var guests = List<web.Client>()
  for i in 0..guest_count { guests.push(sign_up("guest{i}")) }

  starts_at = Clock.now() + 20s
  plan = """
    \{"celebrant": "maria", "celebrant_name": "Maria", "closes_at": "{starts_at}",
     "starts_at": "{starts_at}", "segments": [\{"name": "Roses", "kind": "dance", "seconds_each": 1}]}
    """
  id = host.post_json<Created>("/debuts", json.parse(plan).root().json()).id
  spares = List.filled_by(guest_count, i => song("Waltz {i}"))
  _ = host.request("/debuts/{id}/spare-songs", put_of(json.object().put("songs", spares).finish()))
  for i, guest in guests {
    invitation = json.object().put("account", "guest{i}").put("name", "{i}").put("segment", "Roses")
    _ = host.post("/debuts/{id}/guests", :json(invitation.finish()))
    tribute = json.object()
      .put("arrives_at", starts_at)
      .put("speech", speech(i))
      .put("songs", List.filled_by(10, rank => song("Hit {i} {rank}")))
    _ = guest.request("/debuts/{id}/tribute", put_of(tribute.finish()))
  }

  ends_at = starts_at + 1s * guest_count
  _ = tasks.sleep(ends_at - 10s - Clock.now())
  if celebrant.send("/debuts/{id}/keepsake", web.Request {}).status() != some(403) {
    panic("the keepsake opened before the last turn")
  }

  _ = tasks.sleep(ends_at + 1s - Clock.now())
  finishing_began = Clock.monotonic()
  _ = host.post("/debuts/{id}/finish", :empty)
  Console.print("finishing took {Clock.monotonic() - finishing_began}")

  began = Clock.monotonic()
  kept = celebrant.get_json<Keepsake>("/debuts/{id}/keepsake").tributes
  Console.print("the keepsake took {Clock.monotonic() - began}")
  if kept.size != guest_count { panic("the keepsake has the wrong number of speeches") }
  for i in 0..guest_count {
    if kept.first_where(it => it.name == "{i}")?.speech != speech(i) { panic("a speech is wrong") }
  }

  if exec.stop(server, :term, 10s) is not :exited(0) { panic("the server didn't stop cleanly") }
}
