// These tests break each rule in `State.rules` on purpose. The routes never do, so nothing else
// would notice if a rule were weakened or removed.
import server/private_rows { Private }
import ./changes { is_allowed, is_allowed_at }
import ./debut { Ending, Guest, Segment }
import ./songs { Song }
import ./tribute { Tribute }
import ./wishes { SegmentWishes }

fn sample_debut() -> Debut {
  Debut {
    host: "tita",
    celebrant: "maria",
    celebrant_name: "Maria",
    closes_at: Moment.epoch() + 24h,
    starts_at: Moment.epoch() + 48h,
    segments: [Segment { name: "Roses", kind: :dance }, Segment { name: "Candles", kind: :speech }],
    guests: Map.of(["ana", "bea"], id => (id, Guest { name: id, segment: 1 })),
  }
}

fn submission_by(writer: Str) -> Submission {
  tribute = Private(writer, Tribute { speech: "Hello", songs: [] })
  Submission { arrives_at: Moment.epoch() + 49h, tribute }
}

fn sample_state() -> State {
  var state = State {}
  state.debuts.put("d", sample_debut())
  state.submissions.put(("d", "ana"), submission_by("ana"))
  state
}

test "only its host can change a debut" {
  user = each("tita", "maria", "")
  renamed = Debut { ..sample_debut(), celebrant_name: "Clara" }
  expect is_allowed(sample_state(), user, state => state.debuts.put("d", renamed))
    == (user == "tita")
  expect is_allowed(sample_state(), user, state => state.debuts.put("e", renamed))
    == (user == "tita")
  expect is_allowed(sample_state(), user, state => state.debuts.remove("d")) == (user == "tita")
}

test "a debut's celebrant never changes" {
  changed = Debut { ..sample_debut(), celebrant: "clara" }
  expect not is_allowed(sample_state(), "tita", state => state.debuts.put("d", changed))
}

test "a host has at most 50 debuts" {
  count = each(50, 51)
  expect is_allowed(State {}, "tita", state => {
    for i in 0..count { state.debuts.put("{i}", sample_debut()) }
  }) == (count == 50)
}

test "a debut has a spare song for each dancer" {
  var party = sample_debut()
  party.guests["carlo"] = Guest { name: "Carlo", segment: 0 }
  expect not is_allowed(sample_state(), "tita", state => state.debuts.put("d", party))
  expect not is_allowed(sample_state(), "tita", state => state.debuts.put("new", party))
  party.spare_songs.push(Song { title: "Ikaw" })
  expect is_allowed(sample_state(), "tita", state => state.debuts.put("d", party))
}

test "only its guest writes a tribute" {
  users = ["bea", "ana", "tita", "maria"]
  (user, guest, owner) = (each(users), each("bea", "maria"), each(users))
  expect is_allowed(
    sample_state(),
    user,
    state => state.submissions.put(("d", guest), submission_by(owner)),
  ) == ((user, guest, owner) == ("bea", "bea", "bea"))
}

test "only its guest or the host removes a tribute" {
  user = each("ana", "tita", "bea", "maria", "")
  expect is_allowed(sample_state(), user, state => state.remove_submission("d", "ana"))
    == (user is "ana" | "tita")
}

const planned_end = Moment.epoch() + 50h

fn put_program(edit state: State, take slots: List<Slot>, ending: Ending = :by_host) {
  state.debuts.put("d", Debut { ..sample_debut(), ends_at: planned_end, ending })
  state.programs.put("d", Private("d", Program { slots }))
}

fn turn_for_ana() -> Slot {
  starts_at = Moment.epoch() + 49h
  Slot {
    guest: "ana",
    segment: 1,
    starts_at,
    ends_at: starts_at + 1m,
    song: none,
    follows_similar: false,
  }
}

test "a program has each confirmed guest once, after they arrive" {
  good = turn_for_ana()
  expect is_allowed(sample_state(), "tita", state => put_program(edit state, [good]))

  wrong: List<List<Slot>> = [
    [],
    [good, good],
    [good, Slot { ..good, guest: "bea" }],
    [good, Slot { ..good, guest: "maria" }],
    [Slot { ..good, segment: 0 }],
    [Slot { ..good, starts_at: good.starts_at - 1s }],
    [Slot { ..good, ends_at: good.ends_at + 1h }],
  ]
  for slots in wrong {
    expect not is_allowed(sample_state(), "tita", state => put_program(edit state, slots))
  }
}

// Ben and Carlo have each chosen a song. Ana speaks after them, and Ben arrived before the start.
fn state_with_dancers() -> (State, Debut) {
  var state = sample_state(), party = sample_debut()
  party.spare_songs = [Song { title: "Waltz" }, Song { title: "ikaw" }]
  for (id, title) in [("ben", "Ikaw"), ("carlo", "Tadhana")] {
    party.guests[id] = Guest { name: id, segment: 0 }
    tribute = Private(id, Tribute { speech: "", songs: [Song { title }] })
    state.submissions.put(("d", id), Submission { arrives_at: party.starts_at - 1h, tribute })
  }

  state.debuts.put("d", party)
  (state, party)
}

fn can_close_with(slots: List<Slot>) -> Bool {
  (open, party) = state_with_dancers()
  is_allowed(open, "tita", state => {
    state.debuts.put("d", Debut { ..party, ends_at: planned_end, ending: :by_host })
    state.programs.put("d", Private("d", Program { slots }))
  })
}

// A dance of one minute, which begins this long after the party does.
fn dance(guest: Str, delay: Duration, title: Str) -> Slot {
  starts_at = sample_debut().starts_at + delay
  song = Song { title }
  Slot { guest, segment: 0, starts_at, ends_at: starts_at + 1m, song, follows_similar: false }
}

test "each dancer has a different song, which is their own or a spare" {
  (ben, ana) = (dance("ben", 0s, "Ikaw"), turn_for_ana())
  expect can_close_with([ben, dance("carlo", 1m, "Tadhana"), ana])
  expect can_close_with([ben, dance("carlo", 1m, "Waltz"), ana])

  expect not can_close_with([ben, dance("carlo", 1m, "ikaw"), ana])
  expect not can_close_with([ben, dance("carlo", 1m, "Perfect"), ana])
  expect not can_close_with([dance("ben", 0s, "Tadhana"), dance("carlo", 1m, "Waltz"), ana])
  expect not can_close_with([Slot { ..ben, song: none }, dance("carlo", 1m, "Waltz"), ana])
  singing = Slot { ..ana, song: Song { title: "Waltz" } }
  expect not can_close_with([ben, dance("carlo", 1m, "Tadhana"), singing])
}

test "no turn begins before the party, or during another" {
  (ben, carlo, ana) = (dance("ben", 0s, "Ikaw"), dance("carlo", 1m, "Tadhana"), turn_for_ana())
  expect can_close_with([ben, carlo, ana])

  expect not can_close_with([dance("ben", -1s, "Ikaw"), carlo, ana])
  expect not can_close_with([ben, dance("carlo", 59s, "Tadhana"), ana])
  expect not can_close_with([carlo, ben, ana])
  expect not can_close_with([ben, Slot { ..carlo, ends_at: carlo.starts_at - 1s }, ana])
}

// Whether this user can replace the dances of a program that has Ben's and then Carlo's.
fn can_change_dances(user_id: Str, dances: List<Slot>) -> Bool {
  (open, party) = state_with_dancers()
  var closed = open
  slots: List<Slot> = [dance("ben", 0s, "Ikaw"), dance("carlo", 1m, "Tadhana"), turn_for_ana()]
  closed.debuts.put("d", Debut { ..party, ends_at: planned_end, ending: :by_host })
  closed.programs.put("d", Private("d", Program { slots }))
  is_allowed(closed, user_id, state => {
    state.programs.put("d", Private("d", Program { slots: dances + [turn_for_ana()] }))
  })
}

test "only its host can swap a program's turns" {
  user = each("tita", "maria", "ben", "")
  expect can_change_dances(user, [dance("carlo", 0s, "Tadhana"), dance("ben", 1m, "Ikaw")])
    == (user == "tita")
}

test "everyone in a stored program keeps their song and length of turn" {
  (carlo, ben) = (dance("carlo", 0s, "Tadhana"), dance("ben", 1m, "Ikaw"))
  expect not can_change_dances("tita", [carlo, dance("ben", 1m, "Waltz")])
  for change in [-1s, 1s] {
    expect not can_change_dances("tita", [carlo, Slot { ..ben, ends_at: ben.ends_at + change }])
  }
}

test "a later change can't leave a program out of date" {
  var closed = sample_state()
  put_program(edit closed, [turn_for_ana()])
  expect not is_allowed(closed, "ana", state => state.remove_submission("d", "ana"))
  expect not is_allowed(
    closed,
    "bea",
    state => state.submissions.put(("d", "bea"), submission_by("bea")),
  )
  expect not is_allowed(closed, "tita", state => state.programs.remove("d"))
  expect not is_allowed(closed, "tita", state => state.debuts.put("d", sample_debut()))
  expect is_allowed(closed, "tita", state => state.remove_debut("d"))
}

fn closed_state(ending: Ending) -> State {
  var state = sample_state()
  put_program(edit state, [turn_for_ana()], ending)
  state
}

test "a new program waits for its host" {
  ending = each(Ending.all)
  expect is_allowed_at(
    planned_end,
    sample_state(),
    "tita",
    state => put_program(edit state, [turn_for_ana()], ending),
  ) == (ending is :by_host)
}

test "a program ends by the clock only if it already did, at the same time" {
  (ending, start_moves, end_moves) = (each(Ending.all), each(0s, 1m), each(0s, -1m))
  expect is_allowed(closed_state(ending), "tita", state => {
    _ = state.debuts.update("d", party => {
      party.guests["ana"] = Guest { name: "Anna", segment: 1 }
      party.starts_at += start_moves
      party.ends_at = planned_end + end_moves
      party.ending = :by_clock
    })
  }) == (ending is :by_clock and start_moves == 0s and end_moves == 0s)
}

test "only its host changes a debut's wishes, and not while it has a program" {
  (user, is_closed) = (each("tita", "maria", "ana", ""), each(false, true))
  before = if is_closed { closed_state(:by_host) } else { sample_state() }
  expect is_allowed(before, user, state => {
    _ = state.debuts.update("d", party => {
      party.wishes.segments[1] = SegmentWishes { first: ["ana"] }
    })
  }) == (user == "tita" and not is_closed)
}

test "only its host finishes a debut, and not before its planned end" {
  (user, since_end) = (each("tita", "maria", "ana", ""), each(-1s, 0s, 24h))
  expect is_allowed_at(planned_end + since_end, closed_state(:by_host), user, state => {
    _ = state.debuts.update("d", party => { party.ending = :finished })
  }) == (user == "tita" and since_end >= 0s)
}

table is_over(ending: Ending, has_end_come: Bool) -> Bool {
  :finished | _    => true
  :by_clock | true => true
  _         | _    => false
}

test "a debut that's over can only be deleted" {
  (ending, since_end) = (each(Ending.all), each(-1s, 0s, 24h))
  (closed, now) = (closed_state(ending), planned_end + since_end)
  can_reopen = is_allowed_at(now, closed, "tita", state => {
    state.programs.remove("d")
    state.debuts.put("d", sample_debut())
  })

  expect can_reopen != is_over(ending, since_end >= 0s)
  expect is_allowed_at(now, closed, "tita", state => state.remove_debut("d"))
}

test "a debut that's over keeps its tributes and its program" {
  (ending, since_end) = (each(Ending.all), each(-1s, 0s, 24h))
  (closed, now) = (closed_state(ending), planned_end + since_end)
  reworded = Submission {
    ..submission_by("ana"),
    tribute: Private("ana", Tribute { speech: "Goodbye", songs: [] }),
  }

  expect is_allowed_at(now, closed, "ana", state => state.submissions.put(("d", "ana"), reworded))
    != is_over(ending, since_end >= 0s)

  other = Private("d", Program { slots: [Slot { ..turn_for_ana(), follows_similar: true }] })
  expect is_allowed_at(now, closed, "tita", state => state.programs.put("d", other))
    != is_over(ending, since_end >= 0s)
}

test "a notice belongs to the guest that it's about" {
  owner = each("ana", "bea")
  notice = Private(owner, Notice { similar_speeches: 0, sentences: [] })
  expect is_allowed(sample_state(), "tita", state => state.notices.put(("d", "ana"), notice))
    == (owner == "ana")
}
