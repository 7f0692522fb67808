fn titled(titles: [Str]) -> List<Song> { titles.map(title => Song { title }) }

// The dancers' ids are in the order of their positions.
fn id_of(position: Int) -> Text { position.zero_pad(3) }

fn dancers_with(lists: [Choices]) -> List<Dancer> {
  List.filled_by(lists.size, i => Dancer { id: id_of(i), choices: lists[i] })
}

fn in_order(chosen: Playlist) -> List<Song> { List.filled_by(chosen.size, i => chosen[id_of(i)]) }

// `pickers` are positions in `lists`. One that's past the end isn't dancing.
fn assign(lists: [Choices], spares: Spares, pickers: [Int] = []) -> List<Song> {
  in_order(choose(dancers_with(lists), spares, pickers.map(i => id_of(i))))
}

fn titles_given(dancers: [Choices], spares: [Str]) -> List<Text> {
  assign(dancers, titled(spares)).map(song => song.title)
}

test "a song isn't played again as another version of itself" {
  (plain, version) = each(
    ("Perfect", "Perfect (Live (2019))"),
    ("Perfect", "Perfect (Acoustic)."),
    ("Perfect", "Perfect (Acoustic) ❤️"),
    ("Perfect", "“Perfect (Acoustic)”"),
    ("Perfect", "Perfect (Live - 2019)"),
    ("Perfect", "Perfect (Acoustic) — Live"),
    ("Ikaw", "IKAW Featuring Yeng"),
    ("♥", "♥ (Live)"),
    ("♥", "♥\u{fe0f}"),
    ("??", "? ?"),
  )
  dancers: List<Choices> = [titled([plain]), titled([version, "Tadhana"])]
  expect titles_given(dancers, ["Waltz 1", "Waltz 2"]) == [plain, "Tadhana"]
}

test "a dancer gives up a favorite that's another's only choice" {
  dancers: List<Choices> = [titled(["Perfect", "Tadhana"]), titled(["perfect"])]
  expect titles_given(dancers, ["Waltz 1", "Waltz 2"]) == ["Tadhana", "perfect"]
}

test "a spare that a dancer chose isn't also given as a spare" {
  dancers: List<Choices> = [[], titled(["PERFECT"])]
  expect titles_given(dancers, ["Perfect", "Waltz"]) == ["Waltz", "PERFECT"]
}

expect assign([], []).is_empty()

test "a pick that's missing, taken or someone else's gives way to a spare" {
  (ikaw, tadhana) = (Song { title: "Ikaw" }, Song { title: "Tadhana" })
  dancers: List<Choices> = [[ikaw, tadhana], titled(["IKAW!"])]
  bad_pick = each(none, some(Song { title: "IKAW!" }), some(tadhana))
  chosen = hand_out(dancers_with(dancers), titled(["ikaw", "Waltz"]), Playlist(), [ikaw, bad_pick])
  expect in_order(chosen) == titled(["Ikaw", "Waltz"])
}

test "a wrong pick can't take a song that was picked first, nor can the spare in its place" {
  dancers: List<Choices> = [titled(["IKAW!"]), titled(["Ikaw"])]
  picks: List<Song?> = [dancers[0][0], none]
  reserved = Map.of_pairs([(id_of(1), dancers[1][0])])
  expect in_order(hand_out(dancers_with(dancers), titled(["ikaw", "Waltz"]), reserved, picks))
    == titled(["Waltz", "Ikaw"])
}

test "the spare for a dancer who picks first, but has no song, costs nobody theirs" {
  dancers: List<Choices> = [[], titled(["WALTZ"])]
  first_pick: List<Int> = each([0], [0, 1])
  expect assign(dancers, titled(["Waltz", "Tango"]), first_pick) == titled(["Tango", "WALTZ"])
}

test "200 dancers who all want the same ten songs each get their own" {
  wanted: Choices = List.filled_by(10, i => Song { title: "Hit {i}" })
  given = assign(List.filled(200, wanted), List.filled_by(200, i => Song { title: "Waltz {i}" }))
  expect Set.of(given.map(song => song.title)).size == 200
  expect given.count(song => song.title.starts_with("Hit")) == 10
}

type Tune = Int where 0 <= it < 5
type Ranking = List<Tune> where it.size <= 4
type Rankings = List<Ranking> where it.size <= 5

// Tries every way to serve the dancers, and returns the fewest spares, and then the lowest ranks.
fn best_outcome(dancers: [Ranking], taken: List<Int>) -> (Int, Int) {
  first = dancers.first() else return (0, 0)
  with_spare = best_outcome(dancers[1..], taken)
  var best = (with_spare.0 + 1, with_spare.1)
  for rank, tune in first {
    if taken.has(tune) { continue }
    (spares, ranks) = best_outcome(dancers[1..], taken + [tune])
    if (spares, ranks + rank) < best { best = (spares, ranks + rank) }
  }

  best
}

test "no other assignment serves the dancers better" (rankings: Rankings) {
  dancers: List<Choices> = rankings.map(tunes => tunes.map(tune => Song { title: "{tune}" }))
  spares = List.filled_by(dancers.size, i => Song { title: "{i + 3}" })
  given = assign(dancers, spares)

  // `hand_out` would cover up for a solver that's wrong, so check that it didn't have to.
  expect propose(dancers_with(dancers), spares, Playlist()) == given.map(song => some(song))
  var outcome = (0, 0)
  for i, song in given {
    if dancers[i].find(song) is some(rank) { outcome.1 += rank } else { outcome.0 += 1 }
  }

  expect outcome == best_outcome(rankings, [])
}

test "each who picks first gets their best song that's left, and the rest share as before" (
  rankings: Rankings,
  pickers: Ranking,
) {
  dancers: List<Choices> = rankings.map(tunes => tunes.map(tune => Song { title: "{tune}" }))
  spares = List.filled_by(dancers.size, i => Song { title: "{i + 3}" })
  first_pick = Set.of(pickers).map(i => Int(i))
  given = assign(dancers, spares, first_pick)
  reserved = reserve(dancers_with(dancers), first_pick.map(i => id_of(i)))
  expect propose(dancers_with(dancers), spares, reserved) == given.map(song => some(song))

  var taken = List<Int>()
  for dancer in first_pick.filter(i => i < dancers.size) {
    if rankings[dancer].first_where(tune => not taken.has(tune)) is some(tune) {
      expect given[dancer].title == "{tune}"
      taken.push(tune)
    } else {
      expect spares.has(given[dancer])
    }
  }

  var outcome = (0, 0), others = List<Ranking>()
  for i, song in given {
    if first_pick.has(i) { continue }
    others.push(rankings[i])
    if dancers[i].find(song) is some(rank) { outcome.1 += rank } else { outcome.0 += 1 }
  }

  expect outcome == best_outcome(others, taken)
  expect songs.count_different(given) == given.size
}
