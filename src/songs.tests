fn titled(titles: [Str]) -> List<Song> { titles.map(title => Song { title }) }
fn key_of(title: Str) -> Text { Song { title }.key() }

fn titles_given(dancers: [Choices], spares: [Str]) -> List<Text> {
  assign(dancers, titled(spares)).map(song => song.title)
}

test "a song is the same however it's typed, and whoever sings it" {
  expect key_of("Can't Help Falling in Love") == key_of(" CANT HELP  falling in love! ")
  expect key_of("Can’t Help Falling in Love") == key_of("Can't Help Falling in Love (Live) [2019]")
  expect key_of("Señorita") == key_of("Sen\u{303}orita")
    and key_of("Señorita") == key_of("senorita")
  expect key_of("Beauty & the Beast") == key_of("Beauty and the Beast")
  expect key_of("(I've Had) The Time of My Life") == key_of("I've Had the Time of My Life")
  expect count_different([Song { title: "Ikaw", artist: "Yeng" }, Song { title: "Ikaw" }]) == 1
}

test "a song isn't played again as another version of itself" {
  (plain, version) = each(
    ("Perfect", "Perfect (Live (2019))"),
    ("Perfect", "Perfect (Acoustic)."),
    ("Perfect", "Perfect (Acoustic) ❤️"),
    ("Perfect", "“Perfect (Acoustic)”"),
    ("Perfect", "Perfect (Live - 2019)"),
    ("Perfect", "Perfect (Acoustic) — Live"),
    ("Ikaw", "IKAW Featuring Yeng"),
    ("♥", "♥ (Live)"),
    ("♥", "♥\u{fe0f}"),
    ("??", "? ?"),
  )
  dancers: List<Choices> = [titled([plain]), titled([version, "Tadhana"])]
  expect titles_given(dancers, ["Waltz 1", "Waltz 2"]) == [plain, "Tadhana"]
}

table Original | title: Str {
  perfect      | "Perfect"
  longer       | "Perfect Two"
  note_first   | "(I've Had) The Time of My Life"
  note_between | "Perfect (For) You"
  only_a_note  | "(Intro)"
  frown        | "Perfect :( Day"
  symbol       | "♥"
  hyphenated   | "Perfect-Night"
  space_before | "Perfect -ish"
  space_after  | "Perfect- Enough"
  dash_first   | "♥ - Perfect Heart"
  feat_first   | "Ft. Worth Blues"
  feat_inside  | "Perfect Defeat, 6ft Feather"
  accented     | "Perfect De\u{301}feat of Mine"
  in_brackets  | "Perfect [Live - (2019) feat. Me] Again"
}

data Note { is_square: Bool, has_inner_note: Bool }

table Mark | text: Str {
  nothing  | ""
  space    | " "
  stop     | "."
  quote    | "”"
  heart    | " ❤️"
  smile    | " :)"
  unseen   | "\u{200b}"
}

fn Note.written(self) -> Text {
  inside = if @has_inner_note { "Live (2019) - ft. Ely" } else { "Live" }
  if @is_square { "[{inside}]" } else { "({inside})" }
}

type Endings = List<(Note, Mark)> where it.size <= 3

table Credit | text: Str {
  hyphen     | " - Acoustic"
  en_dash    | " – Ed Sheeran"
  em_dash    | " — Live (2019) in Manila"
  no_break   | "\u{a0}-\u{a0}Remastered"
  feat       | " feat. Beyoncé"
  ft         | ", FT.Beyoncé"
  featuring  | " Featuring Yeng"
  cut_off    | " ft"
}

type Credits = List<Credit> where it.size <= 2
data Version { original: Original, endings: Endings, credits: Credits }

// This is none if it's too long to be a title.
fn Version.title(self) -> Title? {
  notes = @endings.map(((note, mark)) => " {note.written()}{mark.text}").join("")

  // With no letter before it, a credit would be part of the title.
  if @original is :symbol and notes.is_empty() { return Title.of(@original.title) }
  Title.of(@original.title + notes + @credits.map(credit => credit.text).join(""))
}

// A smile closes the frown's bracket, which leaves "Perfect" and one long note.
fn Version.song(self) -> Original {
  if @original is :frown and @endings.any(it => it.1 is :smile) { :perfect } else { @original }
}

test "two versions are the same song just if they have the same original" (a: Version, b: Version) {
  key = key_of(a.title() else return)
  expect key == key_of(a.song().title)
  expect (key == key_of(b.title() else return)) == (a.song() == b.song())
}

test "different titles are different songs" {
  titles = [
    "Ikaw", "Ikaw Lang", "22", "18", "봄날", "작은 것들", "?", "♥", "(Intro)", "(Outro)", ":)",
    "Light as a", "Light as a Feather", "Ft. Worth Blues", "Ft. Lauderdale",
  ]
  expect count_different(titled(titles)) == titles.size
}

expect key_of("Ikaw") != key_of("Ikaw-Lang")

test "a dancer gives up a favorite that's another's only choice" {
  dancers: List<Choices> = [titled(["Perfect", "Tadhana"]), titled(["perfect"])]
  expect titles_given(dancers, ["Waltz 1", "Waltz 2"]) == ["Tadhana", "perfect"]
}

test "a spare that a dancer chose isn't also given as a spare" {
  dancers: List<Choices> = [[], titled(["PERFECT"])]
  expect titles_given(dancers, ["Perfect", "Waltz"]) == ["Waltz", "PERFECT"]
}

expect assign([], []).is_empty()

test "a pick that's missing, taken or someone else's gives way to a spare" {
  (ikaw, tadhana) = (Song { title: "Ikaw" }, Song { title: "Tadhana" })
  dancers: List<Choices> = [[ikaw, tadhana], titled(["IKAW!"])]
  bad_pick = each(none, some(Song { title: "IKAW!" }), some(tadhana))
  expect hand_out(dancers, titled(["ikaw", "Waltz"]), [none, none], [ikaw, bad_pick])
    == titled(["Ikaw", "Waltz"])
}

test "a wrong pick can't take a song that was picked first, nor can the spare in its place" {
  dancers: List<Choices> = [titled(["IKAW!"]), titled(["Ikaw"])]
  picks: List<Song?> = [dancers[0][0], none]
  expect hand_out(dancers, titled(["ikaw", "Waltz"]), [none, dancers[1][0]], picks)
    == titled(["Waltz", "Ikaw"])
}

test "the spare for a dancer who picks first, but has no song, costs nobody theirs" {
  dancers: List<Choices> = [[], titled(["WALTZ"])]
  first_pick: List<Int?> = each([0], [0, 1])
  expect assign(dancers, titled(["Waltz", "Tango"]), first_pick) == titled(["Tango", "WALTZ"])
}

test "200 dancers who all want the same ten songs each get their own" {
  wanted: Choices = List.filled_by(10, i => Song { title: "Hit {i}" })
  given = assign(List.filled(200, wanted), List.filled_by(200, i => Song { title: "Waltz {i}" }))
  expect Set.of(given.map(song => song.title)).size == 200
  expect given.count(song => song.title.starts_with("Hit")) == 10
}

type Tune = Int where 0 <= it < 5
type Ranking = List<Tune> where it.size <= 4
type Rankings = List<Ranking> where it.size <= 5

// Tries every way to serve the dancers, and returns the fewest spares, and then the lowest ranks.
fn best_outcome(dancers: [Ranking], taken: List<Int>) -> (Int, Int) {
  first = dancers.first() else return (0, 0)
  with_spare = best_outcome(dancers[1..], taken)
  var best = (with_spare.0 + 1, with_spare.1)
  for rank, tune in first {
    if taken.has(tune) { continue }
    (spares, ranks) = best_outcome(dancers[1..], taken + [tune])
    if (spares, ranks + rank) < best { best = (spares, ranks + rank) }
  }

  best
}

test "no other assignment serves the dancers better" (rankings: Rankings) {
  dancers: List<Choices> = rankings.map(tunes => tunes.map(tune => Song { title: "{tune}" }))
  spares = List.filled_by(dancers.size, i => Song { title: "{i + 3}" })
  given = assign(dancers, spares)

  // `hand_out` would cover up for a solver that's wrong, so check that it didn't have to.
  expect cheapest_picks(dancers, spares, List.filled(dancers.size, none))
    == given.map(song => some(song))
  var outcome = (0, 0)
  for i, song in given {
    if dancers[i].find(song) is some(rank) { outcome.1 += rank } else { outcome.0 += 1 }
  }

  expect outcome == best_outcome(rankings, [])
}

test "each who picks first gets their best song that's left, and the rest share as before" (
  rankings: Rankings,
  pickers: Ranking,
) {
  dancers: List<Choices> = rankings.map(tunes => tunes.map(tune => Song { title: "{tune}" }))
  spares = List.filled_by(dancers.size, i => Song { title: "{i + 3}" })
  first_pick: List<Int?> =
    Set.of(pickers).map(i => if i < dancers.size { some(Int(i)) } else { none })
  given = assign(dancers, spares, first_pick)
  expect cheapest_picks(dancers, spares, reserve(dancers, first_pick))
    == given.map(song => some(song))

  var taken = List<Int>()
  for dancer in first_pick.filter_map(it => it) {
    if rankings[dancer].first_where(tune => not taken.has(tune)) is some(tune) {
      expect given[dancer].title == "{tune}"
      taken.push(tune)
    } else {
      expect spares.has(given[dancer])
    }
  }

  var outcome = (0, 0), others = List<Ranking>()
  for i, song in given {
    if first_pick.has(i) { continue }
    others.push(rankings[i])
    if dancers[i].find(song) is some(rank) { outcome.1 += rank } else { outcome.0 += 1 }
  }

  expect outcome == best_outcome(others, taken)
  expect count_different(given) == given.size
}
