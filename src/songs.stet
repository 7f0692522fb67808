// Gives each dancer a different song.
import graph
import json { Json }
import text_search
import unicode

pub type Title = Text
  where not unicode.trim(it).is_empty() and it.char_count() <= 120, "must have 1 to 120 characters"

pub type Artist = Text where it.char_count() <= 120, "must have at most 120 characters"

pub data Song { title: Title, artist: Artist = "" }
pub Song is Json

const max_choices = 10

// A dancer's songs, with their favorite first.
pub type Choices = List<Song> where it.size <= max_choices, "must have at most 10 songs"

// Two songs are the same if they have the same key. It leaves out the artist, since a cover is
// still the same song to those who have just heard the original.
pub fn Song.key(self) -> Text {
  title = text_search.fold(@title)
  var key = ""
  for c in without_version(title).replace("&", "and").chars {
    if unicode.is_letter(c) or unicode.is_digit(c) { key.push_char(c) }
  }

  if key.is_empty() { unicode.trim(title) } else { key }
}

// Drops the notes in brackets at the end of a title, as in "Perfect (Acoustic) [Live]".
fn without_version(title: Str) -> Str {
  var rest = unicode.trim(title)
  loop {
    opening: u8 = if rest.ends_with(")") { '(' } else if rest.ends_with("]") { '[' } else { break }
    (before, note) = rest.cut_last(opening)
    if note is none or before.is_empty() { break }
    rest = unicode.trim(before)
  }

  rest
}

pub fn count_different(songs: [Song]) -> Int { Set.of(songs.map(song => song.key())).size }

// Returns a song for each dancer. As many as possible get one that they chose, and the sum of those
// choices' ranks is then as low as it can be. The others get a spare. There have to be at least as
// many different spares as dancers.
pub fn assign(dancers: [Choices], spares: [Song]) -> List<Song> {
  claim result.size == dancers.size
  claim result.all_distinct(song => song.key())
  claim every i in 0..result.size { dancers[i].has(result[i]) or spares.has(result[i]) }

  var given = List<Song>(), used = Set<Text>()
  picks = cheapest_picks(dancers, spares)
  for dancer, choices in dancers {
    song = match picks[dancer] {
      :choice(rank) => choices[rank]
      :spare(at) => spares[at]
    }

    if not used.add(song.key()) { panic("the solver gave out a song twice") }
    given.push(song)
  }

  given
}

// A position in a dancer's own list, or among the spares.
type Pick = choice(Size) | spare(Size)

// Solves the assignment problem that has a row for each dancer and a column for each song's key.
fn cheapest_picks(dancers: [Choices], spares: [Song]) -> List<Pick> {
  var columns = Map<Text, Int>()
  column_lists = dancers.map(choices => number_songs(edit columns, choices))
  spare_columns = number_songs(edit columns, spares)

  // One spare costs more than all the ranks together, and a song that nobody offered a dancer costs
  // more than a spare for everyone.
  spare_cost = u32(max_choices * dancers.size)
  var costs = List.filled(dancers.size * columns.size, spare_cost * u32(dancers.size + 1))
  for dancer, ranked in column_lists {
    row = dancer * columns.size
    for column in spare_columns { costs[row + column] = spare_cost }

    // This goes backward, so that a song that's listed twice keeps its better rank.
    for rank, column in reverse ranked { costs[row + column] = u32(rank) }
  }

  solution = graph.min_cost_assignment(dancers.size, columns.size, costs)
  List.filled_by(dancers.size, dancer => {
    column = Int(solution[dancer] else panic("there's a spare for every dancer"))
    if column_lists[dancer].find(column) is some(rank) { return Pick.choice(rank) }
    Pick.spare(spare_columns.find(column) else panic("a spare is cheaper than another's song"))
  })
}

// Returns each song's column, and adds a column for each key that's new.
fn number_songs(edit columns: Map<Text, Int>, songs: [Song]) -> List<Int> {
  var numbers = List<Int>()
  for song in songs {
    next = columns.size
    numbers.push(columns.get_or_insert(song.key(), next))
  }

  numbers
}
