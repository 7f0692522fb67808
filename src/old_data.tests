// No route can store old data now, so these tests make the rows themselves, and have no scenes.
import error
import server/private_rows { Private }
import server/saved_state
import ./access { Viewer }
import ./changes { is_allowed }
import ./closing
import ./debut { Guest, Segment }
import ./guest_routes
import ./program { Program }
import ./program_routes
import ./songs { Song }
import ./state { State }
import ./swap_routes
import ./tribute { Submission, Tribute }

const starts_at = Moment.epoch() + 48h
const ends_at = starts_at + 2m  // with two dancers
const dancers: List<Text> = ["ben", "carlo", "dan", "eli"]

const merged_titles: [Str; 2] = ["Anak", "Anak - Remastered"]

// A dancer for each spare has confirmed, and chosen no songs. It has no `ending`, which is newer.
fn old_debut(spares: [Str]) -> State {
  var state = State {}
  state.debuts.put("d", Debut {
    host: "tita",
    celebrant: "maria",
    celebrant_name: "Maria",
    closes_at: starts_at,
    starts_at,
    segments: [Segment { name: "Roses", kind: :dance }],
    guests: Map.of(dancers[..spares.size], id => (id, Guest { name: id, segment: 0 })),
    spare_songs: spares.map(title => Song { title }),
  })

  for id in dancers[..spares.size] {
    tribute = Private(id, Tribute { speech: "", songs: [] })
    state.submissions.put(("d", id), Submission { arrives_at: starts_at, tribute })
  }

  state
}

// The same debut, with a program that's both clock-ended and unnumbered.
fn old_program(spares: [Str]) -> State {
  var state = old_debut(spares)
  slots = List.filled_by(spares.size, i => Slot {
    guest: dancers[i],
    segment: 0,
    starts_at: starts_at + 1m * i,
    ends_at: starts_at + 1m * (i + 1),
    song: Song { title: spares[i] },
    follows_similar: false,
  })

  state.programs.put("d", Private("d", Program { slots }))
  _ = state.debuts.update("d", party => { party.ends_at = starts_at + 1m * spares.size })
  state
}

fn viewer(state: State, id: Str, now: Moment) -> Viewer {
  access.writer_for(state, saved_state.fake_tx(id, now), "d")
}

// ## Clock-ended programs

test "a clock-ended program is over at its planned end" {
  state = old_program(["Anak", "Ikaw"])
  early = viewer(state, "maria", ends_at - 1s)
  expect early.stage() is :under_way
  expect program_routes.keepsake_for(state, early) fails error.Error { status: 403, .. }

  late = viewer(state, "maria", ends_at)
  expect late.stage() is :over and program_routes.keepsake_for(state, late).tributes.size == 2
}

test "an old debut that closes now waits for its host" {
  var state = old_debut(["Anak", "Ikaw"])
  closing.close(edit state, "d")
  expect viewer(state, "maria", ends_at + 24h).stage() is :under_way
}

test "a clock-ended program takes swaps until its planned end, and then waits for its host" {
  var state = old_program(["Anak", "Ikaw"])
  (early, late) = (viewer(state, "tita", ends_at - 1s), viewer(state, "tita", ends_at))
  expect swap_routes.swap_turns(edit state, late, ["ben", "carlo"]) fails e and e.code == "over"
  swap_routes.swap_turns(edit state, early, ["ben", "carlo"])
  expect viewer(state, "maria", ends_at + 24h).stage() is :under_way
}

test "the host can correct a name in an old debut, and its program still ends by the clock" {
  (spares, was_closed) = (each(merged_titles, ["Anak", "Ikaw"]), each(false, true))
  before = if was_closed { old_program(spares) } else { old_debut(spares) }
  var after = copy before
  guest_routes.correct_name(edit after, viewer(before, "tita", Moment.epoch()), "ben", "Benjie")
  expect is_allowed(before, "tita", state => { state = copy after })

  late = viewer(after, "tita", ends_at)
  expect late.debut.name_of("ben") == "Benjie" and (late.stage() is :over) == was_closed
}

// ## Unnumbered programs

test "an unnumbered program warns of an echo only between the turns that closing marked" {
  (one, other) = (each(0..4), each(0..4))
  if one == other { return }
  var state = old_program(["Anak", "Ikaw", "Perfect", "Tadhana"])
  host = viewer(state, "tita", starts_at)
  var slots = access.read_slots(state, host)
  slots[1].follows_similar = true
  state.programs.put("d", Private("d", Program { slots }))

  swap_routes.swap_turns(edit state, host, [dancers[one], dancers[other]])
  cards = program_routes.cue_cards_for(state, viewer(state, "tita", starts_at)).cards
  for at, card in cards {
    expect card.notes.any(note => note.contains("echo"))
      == (card.name == "carlo" and at > 0 and cards[at - 1].name == "ben")
  }
}

// ## Merged titles

test "a host can reopen a debut whose spares have become one song" {
  expect is_allowed(old_program(merged_titles), "tita", state => {
    state.programs.remove("d")
    _ = state.debuts.update("d", party => { party.ends_at = none })
  })
}

test "a debut that's short of spares may stay as short, but not get shorter" {
  (dancer_count, different_spares) = (each(2..=4), each(0..=4))
  before = old_debut(["Anak", "Anak - Remastered", "Anak ft. Yeng"])  // It's two short.
  expect is_allowed(before, "tita", state => {
    _ = state.debuts.update("d", party => {
      party.guests = Map.of(dancers[..dancer_count], id => (id, Guest { name: id, segment: 0 }))
      party.spare_songs = List.filled_by(different_spares, i => Song { title: "Waltz {i}" })
    })
  }) == (dancer_count - different_spares <= 2)
}

test "a guest can reword, though two songs in the program have become one" {
  tribute = Private("ben", Tribute { speech: "!", songs: [] })
  expect is_allowed(old_program(merged_titles), "ben", state => {
    state.submissions.put(("d", "ben"), Submission { arrives_at: starts_at, tribute })
  })
}

test "the host can swap in an old program, even if two of its songs have become one" {
  before = old_program(each(merged_titles, ["Anak", "Ikaw"]))
  host = viewer(before, "tita", Moment.epoch())
  expect is_allowed(before, "tita", state => {
    swap_routes.swap_turns(edit state, host, ["ben", "carlo"]) catch _ { panic("it's refused") }
  })
}

table OldTitle | text: Str {
  anak         | "Anak"
  remastered   | "Anak - Remastered"
  duet         | "Anak ft. Yeng"
  ikaw         | "Ikaw"
}

type OldTitles = List<OldTitle> where 1 <= it.size <= 4
type Change = postponement | removal | rewording

test "whichever stored titles are now one song, the rules allow a change that adds no song" (
  titles: OldTitles,
  was_closed: Bool,
  change: Change,
) {
  spares = titles.map(title => title.text)
  before = if was_closed { old_program(spares) } else { old_debut(spares) }
  expect is_allowed(before, if change is :rewording { "ben" } else { "tita" }, state => {
    if change is :rewording {
      tribute = Private("ben", Tribute { speech: "!", songs: [] })
      return state.submissions.put(("d", "ben"), Submission { arrives_at: starts_at, tribute })
    }

    state.programs.remove("d")
    if change is :removal { state.remove_submission("d", "ben") }
    _ = state.debuts.update("d", party => {
      party.ends_at = none
      if change is :removal { _ = party.guests.swap_remove("ben") } else { party.starts_at += 24h }
    })
  })
}

test "if its spares have become one song, a debut closes once the host has added another" {
  var state = old_debut(merged_titles)
  expect program_routes.close_now(edit state, viewer(state, "tita", starts_at)) fails e
    and e.status == 409
    and e.code == "too_few_spare_songs"

  _ = state.debuts.update("d", party => party.spare_songs.push(Song { title: "Ikaw" }))
  program_routes.close_now(edit state, viewer(state, "tita", starts_at))
  turns = program_routes.program_for(state, viewer(state, "tita", starts_at)).turns
  expect turns.filter_map(turn => turn.song?.title).sorted() == ["Anak", "Ikaw"]
}
