fn key_of(title: Str) -> Text { Song { title }.key() }

test "a song is the same however it's typed, and whoever sings it" {
  expect key_of("Can't Help Falling in Love") == key_of(" CANT HELP  falling in love! ")
  expect key_of("Can’t Help Falling in Love") == key_of("Can't Help Falling in Love (Live) [2019]")
  expect key_of("Señorita") == key_of("Sen\u{303}orita")
    and key_of("Señorita") == key_of("senorita")
  expect key_of("Beauty & the Beast") == key_of("Beauty and the Beast")
  expect key_of("(I've Had) The Time of My Life") == key_of("I've Had the Time of My Life")
  expect count_different([Song { title: "Ikaw", artist: "Yeng" }, Song { title: "Ikaw" }]) == 1
}

table Original | title: Str {
  perfect      | "Perfect"
  longer       | "Perfect Two"
  note_first   | "(I've Had) The Time of My Life"
  note_between | "Perfect (For) You"
  only_a_note  | "(Intro)"
  frown        | "Perfect :( Day"
  symbol       | "♥"
  hyphenated   | "Perfect-Night"
  space_before | "Perfect -ish"
  space_after  | "Perfect- Enough"
  dash_first   | "♥ - Perfect Heart"
  feat_first   | "Ft. Worth Blues"
  feat_inside  | "Perfect Defeat, 6ft Feather"
  accented     | "Perfect De\u{301}feat of Mine"
  in_brackets  | "Perfect [Live - (2019) feat. Me] Again"
}

data Note { is_square: Bool, has_inner_note: Bool }

table Mark | text: Str {
  nothing  | ""
  space    | " "
  stop     | "."
  quote    | "”"
  heart    | " ❤️"
  smile    | " :)"
  unseen   | "\u{200b}"
}

fn Note.written(self) -> Text {
  inside = if @has_inner_note { "Live (2019) - ft. Ely" } else { "Live" }
  if @is_square { "[{inside}]" } else { "({inside})" }
}

type Endings = List<(Note, Mark)> where it.size <= 3

table Credit | text: Str {
  hyphen     | " - Acoustic"
  en_dash    | " – Ed Sheeran"
  em_dash    | " — Live (2019) in Manila"
  no_break   | "\u{a0}-\u{a0}Remastered"
  feat       | " feat. Beyoncé"
  ft         | ", FT.Beyoncé"
  featuring  | " Featuring Yeng"
  cut_off    | " ft"
}

type Credits = List<Credit> where it.size <= 2
data Version { original: Original, endings: Endings, credits: Credits }

// This is none if it's too long to be a title.
fn Version.title(self) -> Title? {
  notes = @endings.map(((note, mark)) => " {note.written()}{mark.text}").join("")

  // With no letter before it, a credit would be part of the title.
  if @original is :symbol and notes.is_empty() { return Title.of(@original.title) }
  Title.of(@original.title + notes + @credits.map(credit => credit.text).join(""))
}

// A smile closes the frown's bracket, which leaves "Perfect" and one long note.
fn Version.song(self) -> Original {
  if @original is :frown and @endings.any(it => it.1 is :smile) { :perfect } else { @original }
}

test "two versions are the same song just if they have the same original" (a: Version, b: Version) {
  key = key_of(a.title() else return)
  expect key == key_of(a.song().title)
  expect (key == key_of(b.title() else return)) == (a.song() == b.song())
}

test "different titles are different songs" {
  titles = [
    "Ikaw", "Ikaw Lang", "22", "18", "봄날", "작은 것들", "?", "♥", "(Intro)", "(Outro)", ":)",
    "Light as a", "Light as a Feather", "Ft. Worth Blues", "Ft. Lauderdale",
  ]
  expect count_different(titles.map(title => Song { title })) == titles.size
}

expect key_of("Ikaw") != key_of("Ikaw-Lang")
