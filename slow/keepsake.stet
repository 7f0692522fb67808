// Reads the largest keepsake from the built server: 200 speeches of 4,000 characters, each of which
// takes six bytes in JSON. The shortest party for 200 dancers lasts 200 seconds, so the gate leaves
// this out. AGENTS.md says how to run it.
import json { Json }
import tasks
import web
import /test/driver { Submission, guest_count, sign_up, ten_hits }

data Kept is Json { name: Text, speech: Text }
data Keepsake is Json { tributes: List<Kept> }

// It has no words, so it adds no time to its turn.
fn speech(guest: Int) -> Text { "!".repeat(guest).pad_end(4_000, '\u{1}') }

fn main() {
  server = driver.start()
  (host, celebrant) = (sign_up("tita"), sign_up("maria"))
  guests = driver.sign_up_guests()

  starts_at = Clock.now() + 20s
  id = driver.fill_debut(host, guests, starts_at, seconds_each: 1, guest => Submission {
    arrives_at: starts_at,
    speech: speech(guest),
    songs: ten_hits(guest),
  })

  ends_at = starts_at + 1s * guest_count
  _ = tasks.sleep(ends_at - 10s - Clock.now())
  if celebrant.send("/debuts/{id}/keepsake", web.Request {}).status() != some(403) {
    panic("the keepsake opened before the last turn")
  }

  _ = tasks.sleep(ends_at + 1s - Clock.now())
  finishing_began = Clock.monotonic()
  _ = host.post("/debuts/{id}/finish", :empty)
  Console.print("finishing took {Clock.monotonic() - finishing_began}")

  began = Clock.monotonic()
  kept = celebrant.get_json<Keepsake>("/debuts/{id}/keepsake").tributes
  Console.print("the keepsake took {Clock.monotonic() - began}")
  if kept.size != guest_count { panic("the keepsake has the wrong number of speeches") }
  for i in 0..guest_count {
    if kept.first_where(it => it.name == "Guest {i}")?.speech != speech(i) {
      panic("a speech is wrong")
    }
  }

  driver.stop(server)
}
