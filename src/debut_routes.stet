// The routes for planning a debut.
import error
import json { Json }
import server/http { Created, Reply, Request, Response, SignedIn }
import server/verbs { Verbs }
import ./debut { Debut, Name, Segments, has_repeated_name }
import ./state { database }

pub fn add_routes(edit router: http.Router<Text>) { router.write("POST /debuts", create) }

data DebutView is Json {
  id: Text,
  celebrant_name: Text,
  closes_at: Moment,
  starts_at: Moment,
  segments: Segments,
}

fn view(id: Str, party: Debut) -> DebutView {
  Debut { celebrant_name, closes_at, starts_at, segments, .. } = party
  DebutView { id, celebrant_name, closes_at, starts_at, segments }
}

fn check_times(now: Moment, closes_at: Moment, starts_at: Moment) {
  if closes_at <= now { fail error.bad_request("closes_at has to be in the future.") }
  if starts_at < closes_at {
    fail error.bad_request("closes_at can't be after starts_at.")
  }
}

// `celebrant` is the name that she logs in with.
data NewDebut is Json {
  celebrant: Name,
  celebrant_name: Name,
  closes_at: Moment,
  starts_at: Moment,
  segments: Segments,
}

fn create(caller: SignedIn<Text>, request: Request, new: NewDebut) -> Response {
  NewDebut { celebrant_name, closes_at, starts_at, segments, .. } = new
  if has_repeated_name(segments) { fail error.bad_request("Each segment needs its own name.") }

  database.write(request, caller, (state, tx) => {
    check_times(tx.now, closes_at, starts_at)
    celebrant =
      error.check_field("celebrant", tx.members.by_name(new.celebrant), "has no account").id
    if celebrant == tx.user_id {
      fail error.bad_request("The celebrant can't host her own debut.")
    }

    id = tx.new_id()
    party = Debut { host: tx.user_id, celebrant, celebrant_name, closes_at, starts_at, segments }
    state.debuts.insert(id, party)
    Created(view(id, party)).respond()
  })
}
