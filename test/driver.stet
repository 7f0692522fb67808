// Helpers for the scripts that fill the built server with the largest debut.
import exec
import json { Json }
import settings
import web

pub const guest_count = 200

data Joined is Json { token: Text }
data Created is Json { id: Text }
pub data Song is Json { title: Text, artist: Text }
pub data Submission is Json { arrives_at: Moment, speech: Text, songs: List<Song> }

pub fn start() -> exec.Child {
  program = settings.program("PROGRAM") else panic("PROGRAM isn't set")
  options = exec.Start { output: :pipe, overrides: exec.any_environment() }
  :started(server) = exec.start(program, options) else panic("the server didn't start")
  if Exec.stream(server, :output)?.next() is none { panic("the server didn't start") }
  server
}

pub fn stop(server: exec.Child) {
  if exec.stop(server, :term, 10s) is not :exited(0) { panic("the server didn't stop cleanly") }
}

pub fn sign_up(name: Str) -> web.Client {
  url = settings.url("URL") else panic("URL isn't set")
  var api = web.Client { site: web.site(url) }
  login = json.object().put("name", name).put("password", "a long password").finish()
  api.auth = web.bearer_from_secret(api.post_json<Joined>("/join", login).token, url)
  api
}

pub fn sign_up_guests() -> List<web.Client> {
  List.filled_by(guest_count, i => sign_up("guest{i}"))
}

pub fn put(client: web.Client, path: Url, body: Str) {
  _ = client.request(path, web.Request { method: "PUT", body: :json(body) })
}

// The title is padded with a character that folds to several.
pub fn song(name: Str) -> Song {
  Song { title: name + "\u{d4db}".repeat(120 - name.size), artist: "ñ".repeat(120) }
}

// Lists with different numbers have no song in common.
pub fn ten_hits(list: Int) -> List<Song> { List.filled_by(10, rank => song("Hit {list} {rank}")) }

// Plans Maria's debut, which closes as it starts, and returns its id. Every guest is a dancer who's
// announced as "Guest 0" or the like, and has confirmed.
pub fn fill_debut(
  host: web.Client,
  guests: [web.Client],
  starts_at: Moment,
  seconds_each: Int,
  submission_of: fn(Int) -> Submission,
) -> Text {
  plan = """
    \{"celebrant": "maria", "celebrant_name": "Maria",
     "closes_at": "{starts_at}", "starts_at": "{starts_at}",
     "segments": [\{"name": "Roses", "kind": "dance", "seconds_each": {seconds_each}}]}
    """
  id = host.post_json<Created>("/debuts", json.parse(plan).root().json()).id
  spares = List.filled_by(guest_count, i => song("Waltz {i}"))
  put(host, "/debuts/{id}/spare-songs", json.object().put("songs", spares).finish())
  for i, guest in guests {
    invitation =
      json.object().put("account", "guest{i}").put("name", "Guest {i}").put("segment", "Roses")
    _ = host.post("/debuts/{id}/guests", :json(invitation.finish()))
    put(guest, "/debuts/{id}/tribute", json.encode(submission_of(i)))
  }

  id
}
