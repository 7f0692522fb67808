// The routes for planning a debut.
import error
import json { Json }
import time
import server/http { Created, Reply, Request, Response, SignedIn }
import server/members { Members }
import server/rate
import server/verbs { Verbs }
import ./access { Role, Viewer }
import ./debut { Debut, Name, Segments, Stage, has_repeated_name, philippine_time }
import ./state { database }

pub fn add_routes(edit router: http.Router<Text>) {
  router.write("POST /debuts", create)
  router.read("GET /debuts", list)
  router.read("GET /debuts/:id", show)
  router.write("PUT /debuts/:id/times", reschedule)
  router.write("DELETE /debuts/:id", delete)
}

// What everyone at a debut may see, including the celebrant. `host` is the name that its host logs
// in with, which is the one part that a stranger can't copy.
pub data DebutView is Json {
  id: Text,
  host: Text,
  your_roles: List<Role>,
  your_segment: Text?,
  stage: Stage,
  celebrant_name: Text,
  closes_at: Moment,
  starts_at: Moment,
  segments: Segments,
}

pub fn view(viewer: Viewer, accounts: Members) -> DebutView {
  Debut { celebrant_name, closes_at, starts_at, segments, .. } = viewer.debut
  DebutView {
    id: viewer.debut_id,
    host: accounts.get(viewer.debut.host)?.name else panic("accounts are never removed"),
    your_roles: viewer.roles(),
    your_segment: viewer.debut.segment_of(viewer.id)?.name,
    stage: viewer.stage(),
    celebrant_name,
    closes_at,
    starts_at,
    segments,
  }
}

const ten_years = 24h * 3_653

fn check_times(now: Moment, closes_at: Moment, starts_at: Moment) {
  if closes_at <= now { fail error.bad_request("closes_at has to be in the future.") }
  if starts_at < closes_at {
    fail error.bad_request("closes_at can't be after starts_at.")
  }

  if starts_at > now + ten_years {
    fail error.bad_request("starts_at has to be within ten years.")
  }
}

// `celebrant` is the name that she logs in with.
data NewDebut is Json {
  celebrant: Name,
  celebrant_name: Name,
  closes_at: Moment,
  starts_at: Moment,
  segments: Segments,
  utc_offset_minutes: time.Offset = philippine_time,
}

fn create(caller: SignedIn<Text>, request: Request, new: NewDebut) -> Response {
  NewDebut { celebrant_name, closes_at, starts_at, segments, .. } = new
  if has_repeated_name(segments) { fail error.bad_request("Each segment needs its own name.") }

  database.write(request, caller, (state, tx) => {
    check_times(tx.now, closes_at, starts_at)
    celebrant =
      error.check_field("celebrant", tx.members.by_name(new.celebrant), "has no account").id
    if celebrant == tx.user_id {
      fail error.bad_request("The celebrant can't host her own debut.")
    }

    id = tx.new_id()
    party = Debut {
      host: tx.user_id,
      celebrant,
      celebrant_name,
      closes_at,
      starts_at,
      segments,
      utc_offset_minutes: new.utc_offset_minutes,
    }

    state.debuts.insert(id, party)
    Created(view(access.writer_for(state, tx, id), tx.members)).respond()
  })
}

type PageSize = Int where 1 <= it <= 200
data Wanted is http.Query { from: Text = "", limit: PageSize = 50 }

data DebutPage { debuts: List<DebutView>, next: Text? }
DebutPage is Json { writes_null = true }

fn list(caller: SignedIn<Text>, request: Request, wanted: Wanted) -> DebutPage {
  (now, accounts) = (Clock.now(), database.members())
  database.read(request, state => {
    page = state.debuts
      .all_with_key(it => it.member, caller.id)
      .page(
        wanted.from,
        wanted.limit,
        (id, _) => view(access.viewer_for(state, caller, id, now), accounts),
      )
    DebutPage { debuts: page.items, next: page.next }
  })
}

fn show(caller: SignedIn<Text>, request: Request, id: Str) -> DebutView {
  (now, accounts) = (Clock.now(), database.members())
  database.read(request, state => view(access.viewer_for(state, caller, id, now), accounts))
}

data Times is Json { closes_at: Moment, starts_at: Moment }

// Each reopening leads to another closing, which every other writer has to wait for.
const reschedulings = rate.Rate { name: "reschedulings", n: 60, per: 1h }

// Moves the deadline and the party. A closed debut opens again, which is how a host deals with a
// guest who drops out or is delayed.
fn reschedule(caller: SignedIn<Text>, request: Request, id: Str, times: Times) -> Response {
  rate.enforce(reschedulings, caller.id)
  Times { closes_at, starts_at } = times
  database.write(request, caller, (state, tx) => {
    host = access.writer_for(state, tx, id)
    host.must_be(:host)
    host.must_not_be_over()
    check_times(tx.now, closes_at, starts_at)

    state.programs.remove(id)
    state.debuts.put(id, Debut { ..host.debut, closes_at, starts_at, ends_at: none })
    http.json_of(200, view(access.writer_for(state, tx, id), tx.members))
  })
}

fn delete(caller: SignedIn<Text>, request: Request, id: Str) -> Response {
  database.write(request, caller, (state, tx) => {
    access.writer_for(state, tx, id).must_be(:host)
    state.remove_debut(id)
    http.empty(204)
  })
}
