// A song, and which titles count as the same one.
import json { Json }
import text_search
import unicode

pub type Title = Text
  where not unicode.trim(it).is_empty() and it.char_count() <= 120, "must have 1 to 120 characters"

pub type Artist = Text where it.char_count() <= 120, "must have at most 120 characters"

pub data Song { title: Title, artist: Artist = "" }
pub Song is Json

pub const max_choices = 10

// A dancer's songs, with their favorite first.
pub type Choices = List<Song> where it.size <= max_choices, "must have at most 10 songs"

// Two songs are the same if they have the same key. It leaves out the artist, since a cover is
// still the same song to those who have just heard the original.
pub fn Song.key(self) -> Text {
  title = without_version(without_credits(text_search.fold(@title))).replace("&", "and")
  var letters = "", symbols = ""
  for c in title.chars {
    if is_letter_or_digit(c) {
      letters.push_char(c)
    } else if not c.is_space() and not unicode.is_default_ignorable(c) {
      symbols.push_char(c)
    }
  }

  if letters.is_empty() { symbols } else { letters }
}

fn is_letter_or_digit(c: Char) -> Bool { unicode.is_letter(c) or unicode.is_digit(c) }

// Drops what a music app adds to a title, as in "perfect - acoustic" or "perfect ft. beyonce". That
// begins outside brackets, and after a letter or a digit.
fn without_credits(title: Str) -> Str {
  // `cut` is where the credits begin. Each open bracket has the cut that closing it would put back,
  // so one that's never closed hides nothing.
  var cut: Size? = none, open_brackets = List<Size?>(), has_word = false, previous = ' '
  for (at, c) in unicode.char_indices(title) {
    if c is '(' | '[' {
      open_brackets.push(cut)
    } else if c is ')' | ']' and open_brackets.pop() is some(earlier) {
      cut = earlier
    } else if cut is none
        and has_word
        and begins_credit(previous, title.last_bytes(title.size - at)) {
      cut = at
    }

    if is_letter_or_digit(c) { has_word = true }
    previous = c
  }

  title.first_bytes(cut else title.size)
}

// The title has been folded, so it's in lower case and "–" and "—" are "-".
fn begins_credit(previous: Char, rest: Str) -> Bool {
  if rest.strip_prefix("-") is some(after) {
    return previous.is_space()
      and not unicode.split_prefix_where(after, c => c.is_space()).0.is_empty()
  }

  not is_letter_or_digit(previous)
    and unicode.split_prefix_where(rest, is_letter_or_digit).0 is "feat" | "ft" | "featuring"
}

// Drops the notes in brackets that no word follows, as in "Perfect (Acoustic) [Live (2019)]!".
// Brackets that open a title are part of it.
fn without_version(title: Str) -> Str {
  // `cut` is where the notes begin, if what's been read ends in some. Each open bracket has the cut
  // that closing it would make.
  var cut: Size? = none, open_brackets = List<Size>()
  for (at, c) in unicode.char_indices(title) {
    if c is '(' | '[' {
      open_brackets.push(cut else at)
    } else if c is ')' | ']' and open_brackets.pop() is some(start) {
      cut = if unicode.trim(title.first_bytes(start)).is_empty() { none } else { start }
    } else if is_letter_or_digit(c) {
      cut = none
    }
  }

  title.first_bytes(cut else title.size)
}

pub fn count_different(songs: [Song]) -> Int {
  claim 0 <= result <= songs.size

  Set.of(songs.map(song => song.key())).size
}

// A rule about the store can only call code that might run out of memory by way of `returns`.
pub spec fn are_different(songs: [Song]) -> Bool {
  every i in 0..songs.size {
    every j in 0..i {
      if songs[i].key() returns later and songs[j].key() returns earlier { later != earlier }
    }
  }
}

pub spec fn is_same(a: Song, b: Song) -> Bool {
  if a.key() returns one and b.key() returns other { one == other }
}
