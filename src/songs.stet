// Gives each dancer a different song.
import graph
import json { Json }
import text_search
import unicode
import ./debut { Spares, max_guests }

pub type Title = Text
  where not unicode.trim(it).is_empty() and it.char_count() <= 120, "must have 1 to 120 characters"

pub type Artist = Text where it.char_count() <= 120, "must have at most 120 characters"

pub data Song { title: Title, artist: Artist = "" }
pub Song is Json

const max_choices = 10

// A dancer's songs, with their favorite first.
pub type Choices = List<Song> where it.size <= max_choices, "must have at most 10 songs"

// Two songs are the same if they have the same key. It leaves out the artist, since a cover is
// still the same song to those who have just heard the original.
pub fn Song.key(self) -> Text {
  title = without_version(without_credits(text_search.fold(@title))).replace("&", "and")
  var letters = "", symbols = ""
  for c in title.chars {
    if is_letter_or_digit(c) {
      letters.push_char(c)
    } else if not c.is_space() and not unicode.is_default_ignorable(c) {
      symbols.push_char(c)
    }
  }

  if letters.is_empty() { symbols } else { letters }
}

fn is_letter_or_digit(c: Char) -> Bool { unicode.is_letter(c) or unicode.is_digit(c) }

// Drops what a music app adds to a title, as in "perfect - acoustic" or "perfect ft. beyonce". That
// begins outside brackets, and after a letter or a digit.
fn without_credits(title: Str) -> Str {
  // `cut` is where the credits begin. Each open bracket has the cut that closing it would put back,
  // so one that's never closed hides nothing.
  var cut: Size? = none, open_brackets = List<Size?>(), has_word = false, previous = ' '
  for (at, c) in unicode.char_indices(title) {
    if c is '(' | '[' {
      open_brackets.push(cut)
    } else if c is ')' | ']' and open_brackets.pop() is some(earlier) {
      cut = earlier
    } else if cut is none
        and has_word
        and begins_credit(previous, title.last_bytes(title.size - at)) {
      cut = at
    }

    if is_letter_or_digit(c) { has_word = true }
    previous = c
  }

  title.first_bytes(cut else title.size)
}

// The title has been folded, so it's in lower case and "–" and "—" are "-".
fn begins_credit(previous: Char, rest: Str) -> Bool {
  if rest.strip_prefix("-") is some(after) {
    return previous.is_space()
      and not unicode.split_prefix_where(after, c => c.is_space()).0.is_empty()
  }

  not is_letter_or_digit(previous)
    and unicode.split_prefix_where(rest, is_letter_or_digit).0 is "feat" | "ft" | "featuring"
}

// Drops the notes in brackets that no word follows, as in "Perfect (Acoustic) [Live (2019)]!".
// Brackets that open a title are part of it.
fn without_version(title: Str) -> Str {
  // `cut` is where the notes begin, if what's been read ends in some. Each open bracket has the cut
  // that closing it would make.
  var cut: Size? = none, open_brackets = List<Size>()
  for (at, c) in unicode.char_indices(title) {
    if c is '(' | '[' {
      open_brackets.push(cut else at)
    } else if c is ')' | ']' and open_brackets.pop() is some(start) {
      cut = if unicode.trim(title.first_bytes(start)).is_empty() { none } else { start }
    } else if is_letter_or_digit(c) {
      cut = none
    }
  }

  title.first_bytes(cut else title.size)
}

pub fn count_different(songs: [Song]) -> Int {
  claim 0 <= result <= songs.size

  Set.of(songs.map(song => song.key())).size
}

// Returns a song for each dancer. Those in `first_pick` choose first, in that order. Each is a
// position in `dancers`, or none for someone who isn't dancing. As many of the rest as possible get
// a song that they chose, and the sum of those choices' ranks is then as low as it can be. The
// others get a spare.
pub fn assign(dancers: [Choices], spares: Spares, first_pick: [Int?] = []) -> List<Song> {
  require dancers.size <= count_different(spares)
  proved require are_dancers(first_pick, dancers)
  claim never panics
  claim terminates
  claim is_playlist(result, dancers, spares)
  claim every dancer in 0..dancers.size {
    if first_pick.find(dancer) is some(turn) {
      every rank in 0..dancers[dancer].size {
        dancers[dancer][..rank + 1].has(result[dancer]) or any other in 0..dancers.size {
          first_pick[..turn].has(other) and is_same(result[other], dancers[dancer][rank])
        }
      }
    }
  }

  reserved = reserve(dancers, first_pick)
  hand_out(dancers, spares, reserved, cheapest_picks(dancers, spares, reserved))
}

// Each dancer has a song of their own or a spare, and no two have the same one.
pub spec fn is_playlist(given: [Song], dancers: [Choices], spares: [Song]) -> Bool {
  given.size == dancers.size
    and are_different(given)
    and every i in 0..given.size { dancers[i].has(given[i]) or spares.has(given[i]) }
}

// A rule about the store can only call code that might run out of memory by way of `returns`.
pub spec fn are_different(songs: [Song]) -> Bool {
  every i in 0..songs.size {
    every j in 0..i {
      if songs[i].key() returns later and songs[j].key() returns earlier { later != earlier }
    }
  }
}

pub spec fn is_same(a: Song, b: Song) -> Bool {
  if a.key() returns one and b.key() returns other { one == other }
}

spec fn are_dancers(first_pick: [Int?], dancers: [Choices]) -> Bool {
  every picker in first_pick {
    if picker is some(dancer) { 0 <= dancer < dancers.size }
  }
}

// Each is its dancer's own choice, and no two are the same song.
spec fn can_be_reserved(reserved: [Song?], dancers: [Choices]) -> Bool {
  reserved.size == dancers.size and every i in 0..reserved.size {
    if reserved[i] is some(song) {
      dancers[i].has(song) and every j in 0..reserved.size {
        if j != i
            and reserved[j] is some(other)
            and song.key() returns a
            and other.key() returns b {
          a != b
        }
      }
    }
  }
}

// If this dancer picks first, each song that they rank above the one that they've got went to
// someone who picked before them.
spec fn has_picked(reserved: [Song?], choices: [Song], first_pick: [Int?], dancer: Int) -> Bool {
  turn = first_pick.find(dancer) else return true
  every rank in 0..choices.size {
    (reserved.get(dancer) is some(some(own)) and choices[..rank + 1].has(own))
      or is_taken(reserved, first_pick[..turn], choices[rank])
  }
}

spec fn is_taken(reserved: [Song?], pickers: [Int?], song: Song) -> Bool {
  any other in 0..reserved.size {
    pickers.has(other) and reserved[other] is some(own) and is_same(own, song)
  }
}

// Returns the song that each dancer has picked first, if any. One whose songs are all taken gets a
// spare later, so that it can't be a song that someone else wants.
fn reserve(dancers: [Choices], first_pick: [Int?]) -> List<Song?> {
  proved require are_dancers(first_pick, dancers) and dancers.size <= max_guests
  claim never panics
  claim can_be_reserved(result, dancers)
  claim every i in 0..dancers.size { has_picked(result, dancers[i], first_pick, i) }

  var reserved = List<Song?>.filled(dancers.size, none), taken = Set<Text>()
  for turn, picker in first_pick {
    invariant can_be_reserved(reserved, dancers)
    invariant taken.size <= reserved.count(song => song is not none)
    invariant every i in 0..reserved.size {
      if reserved[i] is some(song) { first_pick[..turn].has(i) and taken.has(song.key()) }
    }

    invariant every key in taken {
      any i in 0..reserved.size {
        reserved[i] is some(song) and if song.key() returns own { own == key }
      }
    }

    invariant every i in 0..dancers.size {
      if first_pick[..turn].has(i) { has_picked(reserved, dancers[i], first_pick, i) }
    }

    dancer = picker else continue
    if reserved[dancer] is not none { continue }
    song = dancers[dancer].first_where(song => not taken.has(song.key())) else continue
    taken.add(song.key())
    reserved[dancer] = song
  }

  reserved
}

// The solver only proposes. Nothing proves that it's right, and a host has to get a program, so a
// dancer gets a spare if their pick is missing, taken or not theirs to have.
fn hand_out(dancers: [Choices], spares: Spares, reserved: [Song?], picks: [Song?]) -> List<Song> {
  require picks.size == dancers.size, dancers.size <= count_different(spares)
  proved require can_be_reserved(reserved, dancers)
  claim never panics
  claim is_playlist(result, dancers, spares)
  claim every i in 0..reserved.size {
    if reserved[i] is some(own) { result[i] == own }
  }

  var given = List<Song>(), used = Set.of(reserved.filter_map(song => song?.key()))
  for dancer, choices in dancers {
    invariant given.size == dancer
    invariant used.size <= dancer + reserved[dancer..].count(song => song is not none)
    invariant every i in 0..reserved.size {
      if reserved[i] is some(own) {
        used.has(own.key())
          and if i < dancer {
            given[i] == own
          } else {
            every song in given {
              if song.key() returns a and own.key() returns b { a != b }
            }
          }
      }
    }

    invariant every song in given { used.has(song.key()) }
    invariant are_different(given)

    song = if reserved[dancer] is some(own) {
      own
    } else if picks[dancer] is some(pick)
        and (choices.has(pick) or spares.has(pick))
        and not used.has(pick.key()) {
      pick
    } else {
      unused_spare(spares, used)
    }

    used.add(song.key())
    given.push(song)
  }

  given
}

fn unused_spare(spares: Spares, used: Set<Text>) -> Song {
  proved require used.size < count_different(spares)
  claim never panics
  claim spares.has(result) and not used.has(result.key())

  if spares.first_where(spare => not used.has(spare.key())) is some(spare) { return spare }

  // Otherwise every different spare would be used, and there are more of those than used songs.
  proof pigeonhole(Set.of(spares.map(song => song.key())).keys(), key => key, used.keys())
  never
}

// Solves the assignment problem that has a row for each dancer and a column for each song's key.
fn cheapest_picks(dancers: [Choices], spares: Spares, reserved: [Song?]) -> List<Song?> {
  require dancers.size <= spares.size, reserved.size == dancers.size
  claim never panics
  claim result.size == dancers.size

  var columns = Map<Text, Int>()
  var column_lists = List<List<Int>>()
  for dancer, choices in dancers {
    invariant column_lists.size == dancer and columns.size <= max_choices * dancer
    invariant every _, column in columns { 0 <= column < columns.size }
    invariant every i in 0..dancer { column_lists[i].size == dancers[i].size }
    invariant every ranked in column_lists {
      every column in ranked { 0 <= column < columns.size }
    }

    column_lists.push(number_songs(edit columns, choices))
  }

  spare_columns = number_songs(edit columns, spares)

  // One spare costs more than all the ranks together, and a song that nobody offered a dancer costs
  // more than a spare for everyone.
  spare_cost = u32(max_choices * dancers.size)
  var costs = List.filled(dancers.size * columns.size, spare_cost * u32(dancers.size + 1))
  for dancer, ranked in column_lists {
    row = dancer * columns.size

    // A dancer who has picked first is offered nothing else, so nobody else can have that song.
    if reserved[dancer] is some(song) and dancers[dancer].find(song) is some(rank) {
      costs[row + ranked[rank]] = 0
      continue
    }

    for column in spare_columns { costs[row + column] = spare_cost }

    // This goes backward, so that a song that's listed twice keeps its better rank.
    for rank, column in reverse ranked { costs[row + column] = u32(rank) }
  }

  solution = graph.min_cost_assignment(dancers.size, columns.size, costs)
  List.filled_by(dancers.size, dancer => {
    column = Int(try solution[dancer])
    if column_lists[dancer].find(column) is some(rank) { return dancers[dancer][rank] }
    spares[try spare_columns.find(column)]
  })
}

// Returns each song's column, and adds a column for each key that's new.
fn number_songs(edit columns: Map<Text, Int>, songs: [Song]) -> List<Int> {
  claim result.size == songs.size
  claim (old columns).size <= columns.size <= (old columns).size + songs.size
  claim if every _, column in old columns { 0 <= column < (old columns).size } {
    (every _, column in columns { 0 <= column < columns.size })
      and every column in result { 0 <= column < columns.size }
  }

  var numbers = List<Int>()
  for song in songs {
    next = columns.size
    numbers.push(columns.get_or_insert(song.key(), next))
  }

  numbers
}
