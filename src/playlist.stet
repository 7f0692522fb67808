// Chooses each dancer's song. It's told nothing of arrivals or the running order, so a change to
// those can't change a song that someone has rehearsed.
import ./debut { Spares, max_guests }
import ./song_search
import ./songs { Choices, Song }

pub data Dancer { id: Text, choices: Choices }

// Each dancer's song, by their id.
pub type Playlist = Map<Text, Song>

// The search settles ties by position, so it's always given the dancers in the order of their ids.
// The guest list's order wouldn't do, since a guest who's invited again goes to its end.
pub fn choose(dancers: [Dancer], spares: Spares, first_pick: [Text]) -> Playlist {
  proved require can_choose(dancers, spares)
  claim never panics
  claim terminates
  claim suits(result, dancers, spares, first_pick)

  choose_in_order(by_id(dancers), spares, first_pick)
}

fn by_id(dancers: [Dancer]) -> List<Dancer> { dancers.sorted_by(dancer => dancer.id[..]) }

fn choose_in_order(dancers: [Dancer], spares: Spares, first_pick: [Text]) -> Playlist {
  require dancers.size <= songs.count_different(spares)
  proved require dancers.all_distinct(dancer => dancer.id)
  claim never panics
  claim suits(result, dancers, spares, first_pick)

  reserved = reserve(dancers, first_pick)
  hand_out(dancers, spares, reserved, propose(dancers, spares, reserved))
}

// The songs of those who pick first. One whose songs are all taken gets a spare later, so that it
// can't be a song that someone else wants.
fn reserve(dancers: [Dancer], first_pick: [Text]) -> Playlist {
  proved require dancers.size <= max_guests and dancers.all_distinct(dancer => dancer.id)
  claim never panics
  claim is_draft(result, dancers, [])
  claim every dancer in dancers { has_picked(result, dancer, first_pick) }

  var reserved = Playlist(), taken = Set<Text>()
  for turn, id in first_pick {
    invariant is_draft(reserved, dancers, []) and are_keys_of(taken, reserved)
    invariant every picker, _ in reserved { first_pick[..turn].has(picker) }
    invariant every dancer in dancers {
      if first_pick[..turn].has(dancer.id) { has_picked(reserved, dancer, first_pick) }
    }

    if reserved.has(id) { continue }
    dancer = dancers.first_where(it => it.id == id) else continue
    song = dancer.choices.first_where(song => not taken.has(song.key())) else continue
    proof has_room(reserved, dancers, dancer)
    taken.add(song.key())
    reserved[id] = song
  }

  reserved
}

fn propose(dancers: [Dancer], spares: Spares, reserved: Playlist) -> List<Song?> {
  choices = dancers.map(dancer => dancer.choices)
  song_search.cheapest_picks(choices, spares, dancers.map(dancer => reserved.get(dancer.id)))
}

// Nothing proves that the search is right, and a host has to get a program, so a dancer gets a
// spare if their pick is missing, taken or not theirs to have.
fn hand_out(dancers: [Dancer], spares: Spares, reserved: Playlist, picks: [Song?]) -> Playlist {
  require picks.size == dancers.size, dancers.size <= songs.count_different(spares)
  proved require dancers.all_distinct(dancer => dancer.id) and is_draft(reserved, dancers, spares)
  claim never panics
  claim is_draft(result, dancers, spares) and every dancer in dancers { result.has(dancer.id) }
  claim every id, song in reserved { result.get(id) == song }

  var chosen = copy reserved, used = Set.of(reserved.values().map(song => song.key()))
  for at, dancer in dancers {
    invariant is_draft(chosen, dancers, spares) and are_keys_of(used, chosen)

    if chosen.has(dancer.id) { continue }
    proof has_room(chosen, dancers, dancer)
    song = if picks[at] is some(pick)
        and (dancer.choices.has(pick) or spares.has(pick))
        and not used.has(pick.key()) {
      pick
    } else {
      unused_spare(spares, used)
    }

    used.add(song.key())
    chosen[dancer.id] = song
  }

  chosen
}

fn unused_spare(spares: Spares, used: Set<Text>) -> Song {
  proved require used.size < songs.count_different(spares)
  claim never panics
  claim spares.has(result) and not used.has(result.key())

  if spares.first_where(spare => not used.has(spare.key())) is some(spare) { return spare }

  // Otherwise every different spare would be used, and there are more of those than used songs.
  proof pigeonhole(Set.of(spares.map(song => song.key())).keys(), key => key, used.keys())
  never
}

// ## What's proved of a playlist
//
// These are steps. The promises about songs are made of a program's turns, in
// program_promises.stet.

pub spec fn can_choose(dancers: [Dancer], spares: Spares) -> Bool {
  dancers.all_distinct(dancer => dancer.id)
    and if songs.count_different(spares) returns different { dancers.size <= different }
}

// It's a draft that has every dancer, and that keeps the first picks.
pub spec fn suits(chosen: Playlist, dancers: [Dancer], spares: [Song], first_pick: [Text]) -> Bool {
  is_draft(chosen, dancers, spares) and every dancer in dancers {
    chosen.has(dancer.id) and has_picked(chosen, dancer, first_pick)
  }
}

// Each song so far is a dancer's own or a spare, and no two are the same.
spec fn is_draft(chosen: Playlist, dancers: [Dancer], spares: [Song]) -> Bool {
  has_no_repeat(chosen) and every id, song in chosen {
    any dancer in dancers {
      dancer.id == id and (dancer.choices.has(song) or spares.has(song))
    }
  }
}

spec fn has_no_repeat(chosen: Playlist) -> Bool {
  every one, a in chosen {
    every other, b in chosen {
      if one != other and a.key() returns x and b.key() returns y { x != y }
    }
  }
}

// If this dancer picks first, each song that they rank above any that they have went to an earlier
// picker.
spec fn has_picked(chosen: Playlist, dancer: Dancer, first_pick: [Text]) -> Bool {
  turn = first_pick.find(dancer.id) else return true
  every rank in 0..dancer.choices.size {
    (chosen.get(dancer.id) is some(own) and dancer.choices[..rank + 1].has(own))
      or any other, song in chosen {
        first_pick[..turn].has(other) and songs.is_same(song, dancer.choices[rank])
      }
  }
}

spec fn are_keys_of(keys: Set<Text>, chosen: Playlist) -> Bool {
  keys.size <= chosen.size
    and (every _, song in chosen {
      if song.key() returns key { keys.has(key) }
    })
    and every key in keys {
      any _, song in chosen {
        if song.key() returns own { own == key }
      }
    }
}

// While a dancer has no song, there are fewer songs than dancers.
proof fn has_room(chosen: Playlist, dancers: [Dancer], waiting: Dancer) {
  require every id, _ in chosen {
    any dancer in dancers { dancer.id == id }
  }

  require dancers.has(waiting) and not chosen.has(waiting.id)
  claim chosen.size < dancers.size

  pigeonhole(chosen.keys(), id => id, dancers.map(dancer => dancer.id))
}

pub proof fn order_is_ignored(one: [Dancer], other: [Dancer], spares: Spares, first_pick: [Text]) {
  require can_choose(one, spares) and can_choose(other, spares)
  require (every dancer in one { other.has(dancer) }) and every dancer in other { one.has(dancer) }
  claim identical(choose(one, spares, first_pick), choose(other, spares, first_pick))

  prove by_id(one) == by_id(other) by {
    same_members_sorted(by_id(one), by_id(other), (a, b) => a.id < b.id)
  }
}
