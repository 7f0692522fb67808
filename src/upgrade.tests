// Tests of rows that an earlier build stored. No route can store them now, so there are no scenes.
import error
import server/private_rows { Private }
import server/saved_state
import ./access { Viewer }
import ./closing
import ./debut { Debut, Guest, Segment }
import ./program { Program, Slot }
import ./program_routes
import ./songs { Song }
import ./state { State }
import ./tribute { Submission, Tribute }

const starts_at = Moment.epoch() + 48h
const ends_at = starts_at + 2m
const dancers: List<Text> = ["ben", "carlo"]

// Two dancers have confirmed, and chosen no songs. The debut has no `ending`, which is newer.
fn old_debut(spares: [Str; 2]) -> State {
  var state = State {}
  state.debuts.put("d", Debut {
    host: "tita",
    celebrant: "maria",
    celebrant_name: "Maria",
    closes_at: starts_at,
    starts_at,
    segments: [Segment { name: "Roses", kind: :dance }],
    guests: Map.of(dancers, id => (id, Guest { name: id, segment: 0 })),
    spare_songs: spares.map(title => Song { title }),
  })

  for id in dancers {
    tribute = Private(id, Tribute { speech: "", songs: [] })
    state.submissions.put(("d", id), Submission { arrives_at: starts_at, tribute })
  }

  state
}

// The same debut, once the earlier build has closed it.
fn old_program(spares: [Str; 2]) -> State {
  var state = old_debut(spares)
  slots = List.filled_by(2, i => Slot {
    guest: dancers[i],
    segment: 0,
    starts_at: starts_at + 1m * i,
    ends_at: starts_at + 1m * (i + 1),
    song: Song { title: spares[i] },
    follows_similar: false,
  })

  state.programs.put("d", Private("d", Program { slots }))
  _ = state.debuts.update("d", party => { party.ends_at = ends_at })
  state
}

fn viewer(state: State, id: Str, now: Moment) -> Viewer {
  access.writer_for(state, saved_state.fake_tx(id, now), "d")
}

test "an old program ends by the clock, so a debut that was over stays over" {
  state = old_program(["Anak", "Ikaw"])
  early = viewer(state, "maria", ends_at - 1s)
  expect early.stage() is :under_way
  expect program_routes.keepsake_for(state, early) fails error.Error { status: 403, .. }

  late = viewer(state, "maria", ends_at)
  expect late.stage() is :over and program_routes.keepsake_for(state, late).tributes.size == 2
}

test "an old debut that closes now waits for its host" {
  var state = old_debut(["Anak", "Ikaw"])
  closing.close(edit state, "d")
  expect viewer(state, "maria", ends_at + 24h).stage() is :under_way
}

// The earlier build took these for two songs.
const one_song: [Str; 2] = ["Anak", "Anak - Remastered"]

fn is_allowed(before: State, user_id: Str, make_edit: fn(edit State)) -> Bool {
  var after = copy before, tx = saved_state.fake_tx(user_id, Moment.epoch())
  make_edit(edit after)
  saved_state.run_rules(before, after, edit tx)
  tx.broken_rule is none
}

test "a host can reopen a debut whose spares have become one song" {
  expect is_allowed(old_program(one_song), "tita", state => {
    state.programs.remove("d")
    _ = state.debuts.update("d", party => { party.ends_at = none })
  })
}

test "a guest can reword, though two songs in the program have become one" {
  tribute = Private("ben", Tribute { speech: "!", songs: [] })
  expect is_allowed(old_program(one_song), "ben", state => {
    state.submissions.put(("d", "ben"), Submission { arrives_at: starts_at, tribute })
  })
}
