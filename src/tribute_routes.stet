// A guest's routes for their own tribute, and the notice about it.
import error
import json { Json }
import server/http { Request, Response, SignedIn }
import server/private_rows { Private }
import server/verbs { Verbs }
import ./access { Viewer }
import ./program
import ./songs { Choices }
import ./speech_words
import ./state { State, database, notice_in, slots_in, tribute_in }
import ./tribute { Speech, Submission, Tribute }

pub fn add_routes(edit router: http.Router<Text>) {
  router.write("PUT /debuts/:id/tribute", submit)
  router.read("GET /debuts/:id/tribute", show)
  router.write("DELETE /debuts/:id/tribute", withdraw)
  router.read("GET /debuts/:id/notice", show_notice)
  router.write("PUT /debuts/:id/tribute/speech", reword)
}

// A part that's left out keeps what's stored. A null is refused, since it could mean "clear it".
data NewTribute { arrives_at: Moment, speech: Speech? = none, songs: Choices? = none }
NewTribute is Json { null_is_none = false }

fn submit(caller: SignedIn<Text>, request: Request, id: Str, new: NewTribute) -> Response {
  database.write(request, caller, (state, tx) => {
    accept_tribute(edit state, access.writer_for(state, tx, id), new)
    http.empty(204)
  })
}

fn accept_tribute(edit state: State, writer: Viewer, new: NewTribute) {
  // What's sent is stored, and what's left out stays as it was.
  claim if succeeds and (old state).is_valid() {
    tribute_in(state.submissions.row(writer.key())) is some(now)
      and state.submissions.row(writer.key())?.arrives_at == new.arrives_at
      and (if new.speech is some(sent) { now.speech == sent })
      and (if new.songs is some(sent) { now.songs == sent })
      and if tribute_in((old state).submissions.row(writer.key())) is some(was) {
        (if new.speech is none { now.speech == was.speech })
          and if new.songs is none { now.songs == was.songs }
      }
  }

  // Nobody else's tribute changes, and a refusal changes none.
  claim every key: (Text, Text) {
    if fails or key != writer.key() {
      identical(state.submissions.row(key), (old state).submissions.row(key))
    }
  }

  writer.must_be(:guest)
  writer.must_be_in_time()
  if not writer.debut.accepts_arrival(new.arrives_at) {
    fail error.bad_request("arrives_at has to be within 12 hours of the party's start.")
  }

  earlier = access.read_tribute(state, writer, writer.id)
  draft = Tribute {
    speech: new.speech else earlier?.speech else "",
    songs: new.songs else earlier?.songs else [],
  }

  check_suits_segment(writer, draft)
  save(edit state, writer, new.arrives_at, draft, is_new_speech: earlier?.speech != draft.speech)
}

fn check_suits_segment(writer: Viewer, draft: Tribute) {
  if writer.debut.segment_of(writer.id)?.kind is not some(:speech) { return }
  if speech_words.count_words(draft.speech) == 0 {
    fail error.bad_request("Your turn needs a speech.")
  }

  if not draft.songs.is_empty() { fail error.bad_request("Only dancers choose songs.") }
}

fn save(
  edit state: State,
  writer: Viewer,
  arrives_at: Moment,
  draft: Tribute,
  is_new_speech: Bool,
) {
  // A notice points into the speech that was compared, so it goes when that does.
  if is_new_speech { state.notices.remove(writer.key()) }
  state.submissions.put(writer.key(), Submission { arrives_at, tribute: Private(writer.id, draft) })
}

pub data TributeView is Json {
  is_confirmed: Bool,
  arrives_at: Moment,
  speech: Text,
  songs: Choices,
}

fn show(caller: SignedIn<Text>, request: Request, id: Str) -> TributeView {
  now = Clock.now()
  database.read(request, state => tribute_for(state, access.viewer_for(state, caller, id, now)))
}

pub fn tribute_for(state: State, writer: Viewer) -> TributeView {
  (arrives_at, Tribute { speech, songs: ranked }) = own_submission(state, writer)
  is_confirmed = writer.debut.accepts_arrival(arrives_at)
  TributeView { is_confirmed, arrives_at, speech, songs: ranked }
}

fn own_submission(state: State, writer: Viewer) -> (Moment, Tribute) {
  writer.must_be(:guest)
  stored = error.found(state.submissions.get(writer.key()))
  (stored.arrives_at, access.read_tribute(state, writer, writer.id) else panic("it's their own"))
}

fn withdraw(caller: SignedIn<Text>, request: Request, id: Str) -> Response {
  database.write(request, caller, (state, tx) => {
    writer = access.writer_for(state, tx, id)
    writer.must_be(:guest)
    writer.must_be_in_time()
    if not state.submissions.has(writer.key()) { fail error.not_found() }
    state.remove_submission(id, writer.id)
    http.empty(204)
  })
}

const no_overlap_found = "We found no distinctive phrase of yours in another speech. We don't count phrases that most guests use, and can't spot a story told in other words."
const advice_to_reword = "These sentences of your speech share a phrase with another guest's. You may reword them before the party."

pub data NoticeView is Json { similar_speeches: Int, sentences: List<Int>, advice: Text }

fn show_notice(caller: SignedIn<Text>, request: Request, id: Str) -> NoticeView {
  now = Clock.now()
  database.read(request, state => notice_for(state, access.viewer_for(state, caller, id, now)))
}

pub fn notice_for(state: State, writer: Viewer) -> NoticeView {
  // It's the numbers that were stored for this writer, one of two fixed texts, and nothing else.
  claim if succeeds {
    notice_in(state.notices.row(writer.key())) is some(stored)
      and [no_overlap_found, advice_to_reword].any(
        advice => result == NoticeView {
          similar_speeches: stored.similar_speeches,
          sentences: stored.sentences,
          advice,
        }
      )
  }

  claim succeeds
    == (writer.debut.guests.has(writer.id) and state.notices.row(writer.key())?.owner == writer.id)

  writer.must_be(:guest)
  notice = access.read_notice(state, writer) else fail error.new(
    404,
    "A notice is made at closing, and lasts until you change your speech.",
    code: "no_notice",
  )
  advice = if notice.similar_speeches == 0 { no_overlap_found } else { advice_to_reword }
  NoticeView { similar_speeches: notice.similar_speeches, sentences: notice.sentences, advice }
}

data NewSpeech is Json { speech: Speech }

fn reword(caller: SignedIn<Text>, request: Request, id: Str, new: NewSpeech) -> Response {
  database.write(request, caller, (state, tx) => {
    replace_speech(edit state, access.writer_for(state, tx, id), new.speech)
    http.empty(204)
  })
}

// The new speech isn't compared with the others, or a guest could find their words by guessing.
fn replace_speech(edit state: State, writer: Viewer, speech: Speech) {
  proved require access.is_from(state, writer.debut_id, writer)
  claim if succeeds and (old state).is_valid() { state.is_valid() }

  (arrives_at, earlier) = own_submission(state, writer)
  if writer.stage() is :under_way | :over {
    fail error.conflict("The party has started.", code: "started")
  }

  draft = Tribute { ..earlier, speech }
  check_length(state, writer, draft)
  check_suits_segment(writer, draft)

  spec stored = slots_in(state.programs.row(writer.debut_id))
  spec was_valid = state.is_valid()
  save(edit state, writer, arrives_at, draft, is_new_speech: speech != earlier.speech)

  // Only the speech has changed, so the writer's turn still suits them.
  prove if was_valid and stored is some(slots) {
    state.is_right_for(writer.debut_id, writer.debut, slots, writer.id)
  }
}

fn check_length(state: State, writer: Viewer, draft: Tribute) {
  claim if succeeds and slots_in(state.programs.row(writer.debut_id)) is some(slots) {
    every slot in slots {
      if slot.guest == writer.id { program.has_time_for(writer.debut, slot, draft) }
    }
  }

  for slot in access.read_slots(state, writer) {
    if slot.guest != writer.id { continue }
    if slot.starts_at + program.turn_length(writer.debut.segments[slot.segment], draft.speech)
        > slot.ends_at {
      fail error.conflict("That speech is too long for your turn in the program.", code: "too_long")
    }
  }
}
