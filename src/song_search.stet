// Searches for the songs that suit the dancers best. It only proposes them. playlist.stet hands
// them out, so a bug here can give a dancer a worse song, but can't repeat one or leave them
// without.
import graph
import ./debut { Spares }
import ./songs { Choices, Song, max_choices }

// Returns a song for each dancer. One who has a `reserved` song keeps it. As many of the rest as
// possible get a song that they chose, and the sum of those choices' ranks is then as low as it can
// be. It's an assignment problem, with a row for each dancer and a column for each song's key.
pub fn cheapest_picks(dancers: [Choices], spares: Spares, reserved: [Song?]) -> List<Song?> {
  require dancers.size <= spares.size, reserved.size == dancers.size
  claim never panics
  claim result.size == dancers.size

  var columns = Map<Text, Int>()
  var column_lists = List<List<Int>>()
  for dancer, choices in dancers {
    invariant column_lists.size == dancer and columns.size <= max_choices * dancer
    invariant every _, column in columns { 0 <= column < columns.size }
    invariant every i in 0..dancer { column_lists[i].size == dancers[i].size }
    invariant every ranked in column_lists {
      every column in ranked { 0 <= column < columns.size }
    }

    column_lists.push(number_songs(edit columns, choices))
  }

  spare_columns = number_songs(edit columns, spares)

  // One spare costs more than all the ranks together, and a song that nobody offered a dancer costs
  // more than a spare for everyone.
  spare_cost = u32(max_choices * dancers.size)
  var costs = List.filled(dancers.size * columns.size, spare_cost * u32(dancers.size + 1))
  for dancer, ranked in column_lists {
    row = dancer * columns.size

    // A dancer who has picked first is offered nothing else, so nobody else can have that song.
    if reserved[dancer] is some(song) and dancers[dancer].find(song) is some(rank) {
      costs[row + ranked[rank]] = 0
      continue
    }

    for column in spare_columns { costs[row + column] = spare_cost }

    // This goes backward, so that a song that's listed twice keeps its better rank.
    for rank, column in reverse ranked { costs[row + column] = u32(rank) }
  }

  solution = graph.min_cost_assignment(dancers.size, columns.size, costs)
  List.filled_by(dancers.size, dancer => {
    column = Int(try solution[dancer])
    if column_lists[dancer].find(column) is some(rank) { return dancers[dancer][rank] }
    spares[try spare_columns.find(column)]
  })
}

// Returns each song's column, and adds a column for each key that's new.
fn number_songs(edit columns: Map<Text, Int>, songs: [Song]) -> List<Int> {
  claim result.size == songs.size
  claim (old columns).size <= columns.size <= (old columns).size + songs.size
  claim if every _, column in old columns { 0 <= column < (old columns).size } {
    (every _, column in columns { 0 <= column < columns.size })
      and every column in result { 0 <= column < columns.size }
  }

  var numbers = List<Int>()
  for song in songs {
    next = columns.size
    numbers.push(columns.get_or_insert(song.key(), next))
  }

  numbers
}
