// A guest's routes for their own tribute.
import error
import json { Json }
import server/http { Request, Response, SignedIn }
import server/private_rows { Private }
import server/verbs { Verbs }
import ./access { Viewer }
import ./songs { Choices }
import ./state { database, State }
import ./stories
import ./tribute { Speech, Submission, Tribute }

pub fn add_routes(edit router: http.Router<Text>) {
  router.write("PUT /debuts/:id/tribute", submit)
  router.read("GET /debuts/:id/tribute", show)
  router.write("DELETE /debuts/:id/tribute", withdraw)
}

data NewTribute is Json { arrives_at: Moment, speech: Speech = "", songs: Choices = [] }

fn submit(caller: SignedIn<Text>, request: Request, id: Str, new: NewTribute) -> Response {
  database.write(request, caller, (state, tx) => {
    writer = access.writer_for(state, tx, id)
    writer.must_be(:guest)
    writer.must_be_in_time()
    if not writer.debut.accepts_arrival(new.arrives_at) {
      fail error.bad_request("arrives_at has to be within 12 hours of the party's start.")
    }

    save(edit state, writer, new.arrives_at, Tribute { speech: new.speech, songs: new.songs })
    http.empty(204)
  })
}

fn save(edit state: State, writer: Viewer, arrives_at: Moment, draft: Tribute) {
  if writer.debut.segment_of(writer.id)?.kind is some(:speech) {
    if stories.count_words(draft.speech) == 0 {
      fail error.bad_request("Your turn needs a speech.")
    }

    if not draft.songs.is_empty() { fail error.bad_request("Only dancers choose songs.") }
  }

  state.submissions.put(writer.key(), Submission { arrives_at, tribute: Private(writer.id, draft) })
}

data TributeView is Json { is_confirmed: Bool, arrives_at: Moment, speech: Text, songs: Choices }

fn show(caller: SignedIn<Text>, request: Request, id: Str) -> TributeView {
  now = Clock.now()
  database.read(request, state => {
    writer = access.viewer_for(state, caller, id, now)
    (arrives_at, Tribute { speech, songs: ranked }) = own_submission(state, writer)
    is_confirmed = writer.debut.accepts_arrival(arrives_at)
    TributeView { is_confirmed, arrives_at, speech, songs: ranked }
  })
}

fn own_submission(state: State, writer: Viewer) -> (Moment, Tribute) {
  writer.must_be(:guest)
  stored = error.found(state.submissions.get(writer.key()))
  (stored.arrives_at, access.read_tribute(writer, stored.tribute) else panic("it's their own"))
}

fn withdraw(caller: SignedIn<Text>, request: Request, id: Str) -> Response {
  database.write(request, caller, (state, tx) => {
    writer = access.writer_for(state, tx, id)
    writer.must_be(:guest)
    writer.must_be_in_time()
    if not state.submissions.has(writer.key()) { fail error.not_found() }
    state.remove_submission(id, writer.id)
    http.empty(204)
  })
}
