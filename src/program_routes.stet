// The routes for closing a debut, for what comes of that, and for finishing it.
import error
import json { Json }
import server/http { Request, Response, SignedIn }
import server/verbs { Verbs }
import ./access { Viewer }
import ./closing
import ./cue_cards { CueCard }
import ./debut { Debut }
import ./program { Slot }
import ./songs { Song }
import ./state { State, database, slots_in, tribute_in }

pub fn add_routes(edit router: http.Router<Text>) {
  // The largest debut takes about half a second at worst.
  router.with(http.Options { cpu: 1s }, group => group.write("POST /debuts/:id/close", close))
  router.read("GET /debuts/:id/program", show)
  router.read("GET /debuts/:id/cue-cards", show_cue_cards)
  router.write("POST /debuts/:id/finish", finish)
  router.read("GET /debuts/:id/keepsake", show_keepsake)
}

fn close(caller: SignedIn<Text>, request: Request, id: Str) -> Response {
  database.write(request, caller, (state, tx) => {
    close_now(edit state, access.writer_for(state, tx, id))
    http.empty(204)
  })
}

pub fn close_now(edit state: State, host: Viewer) {
  host.must_be(:host)
  if host.debut.has_program() { return }

  // Only merged titles (old_data.stet) can have left too few.
  host.debut.must_have_enough_spares()

  // allow(slow-guard): one pass over the guests and spares is little beside closing.
  closing.close(edit state, host.debut_id)
}

pub data TurnView is Json {
  segment: Text,
  name: Text,
  starts_at: Moment,
  ends_at: Moment,
  song: Song?,
}

pub data ProgramView is Json { turns: List<TurnView> }

fn view(party: Debut, slot: Slot) -> TurnView {
  Slot { starts_at, ends_at, song, .. } = slot
  name = party.name_of(slot.guest)
  TurnView { segment: party.segments[slot.segment].name, name, starts_at, ends_at, song }
}

fn show(caller: SignedIn<Text>, request: Request, id: Str) -> ProgramView {
  now = Clock.now()
  database.read(request, state => program_for(state, access.viewer_for(state, caller, id, now)))
}

pub fn program_for(state: State, viewer: Viewer) -> ProgramView {
  viewer.must_not_peek()
  ProgramView { turns: access.visible_slots(state, viewer).map(slot => view(viewer.debut, slot)) }
}

pub data CueCards is Json { cards: List<CueCard> }

fn show_cue_cards(caller: SignedIn<Text>, request: Request, id: Str) -> CueCards {
  now = Clock.now()
  database.read(request, state => cue_cards_for(state, access.viewer_for(state, caller, id, now)))
}

pub fn cue_cards_for(state: State, host: Viewer) -> CueCards {
  host.must_be(:host)
  CueCards { cards: cue_cards.write(host.debut, access.visible_slots(state, host)) }
}

fn finish(caller: SignedIn<Text>, request: Request, id: Str) -> Response {
  database.write(request, caller, (state, tx) => {
    host = access.writer_for(state, tx, id)
    host.must_be(:host)
    if host.stage() is :over { return http.empty(204) }
    if not host.debut.has_reached_planned_end(host.now) {
      fail error.conflict(
        "A debut can't be finished before its program's planned end.",
        code: "too_early",
      )
    }

    state.debuts.put(id, Debut { ..host.debut, ending: :finished })
    http.empty(204)
  })
}

pub data KeptTribute is Json { segment: Text, name: Text, song: Song?, speech: Text }
pub data Keepsake is Json { tributes: List<KeptTribute> }

fn show_keepsake(caller: SignedIn<Text>, request: Request, id: Str) -> Keepsake {
  now = Clock.now()
  database.read(request, state => keepsake_for(state, access.viewer_for(state, caller, id, now)))
}

// It follows the program, so it leaves out what was submitted by a guest who didn't take part.
pub fn keepsake_for(state: State, celebrant: Viewer) -> Keepsake {
  // She gets it once the party is over, and nobody else ever does.
  claim succeeds == (celebrant.id == celebrant.debut.celebrant and access.is_after_party(celebrant))

  // It has an entry for each turn, with that turn's song and its own guest's speech.
  claim if succeeds and slots_in(state.programs.row(celebrant.debut_id)) is some(slots) {
    result.tributes.size == slots.size and every i in 0..slots.size {
      result.tributes[i].song == slots[i].song
        and result.tributes[i].name == celebrant.debut.guests.get(slots[i].guest)?.name
        and result.tributes[i].speech
          == tribute_in(state.submissions.row((celebrant.debut_id, slots[i].guest)))?.speech
    }
  }

  celebrant.must_be(:celebrant)
  celebrant.must_not_peek()
  tributes = access.visible_slots(state, celebrant).map(slot => {
    TurnView { segment, name, song, .. } = view(celebrant.debut, slot)
    speech = access.read_tribute(state, celebrant, slot.guest)?.speech
      else panic("everyone in the program has a tribute")
    KeptTribute { segment, name, song, speech }
  })

  Keepsake { tributes }
}
