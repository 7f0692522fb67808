// Chooses each dancer's song. It's told nothing of arrivals or the running order, so a change to
// those can't change a song that someone has rehearsed.
import ./debut { Spares }
import ./songs { Choices, Song }

pub data Dancer { id: Text, choices: Choices }

// Each dancer's song, by their id.
pub type Playlist = Map<Text, Song>

// `songs.assign` settles ties by position, so it's always given the dancers in the order of their
// ids. The guest list's order wouldn't do, since a guest who's invited again goes to its end.
pub fn choose(dancers: [Dancer], spares: Spares, first_pick: [Text]) -> Playlist {
  proved require can_choose(dancers, spares)
  claim never panics
  claim terminates
  claim suits(result, dancers, spares, first_pick)

  choose_in_order(by_id(dancers), spares, first_pick)
}

pub proof fn order_is_ignored(one: [Dancer], other: [Dancer], spares: Spares, first_pick: [Text]) {
  require can_choose(one, spares) and can_choose(other, spares)
  require (every dancer in one { other.has(dancer) }) and every dancer in other { one.has(dancer) }
  claim identical(choose(one, spares, first_pick), choose(other, spares, first_pick))

  prove by_id(one) == by_id(other) by {
    same_members_sorted(by_id(one), by_id(other), (a, b) => a.id < b.id)
  }
}

fn by_id(dancers: [Dancer]) -> List<Dancer> { dancers.sorted_by(dancer => dancer.id[..]) }

fn choose_in_order(dancers: [Dancer], spares: Spares, first_pick: [Text]) -> Playlist {
  proved require can_choose(dancers, spares)
  claim never panics
  claim suits(result, dancers, spares, first_pick)

  pickers = first_pick.map(id => dancers.find_where(dancer => dancer.id == id))
  given = songs.assign(dancers.map(dancer => dancer.choices), spares, pickers)
  var chosen = Playlist()
  for at, dancer in dancers {
    invariant every i in 0..at { chosen.get(dancers[i].id) == given[i] }
    invariant every id, _ in chosen {
      any i in 0..at { dancers[i].id == id }
    }

    chosen[dancer.id] = given[at]
  }

  // What `assign` promises of the dancers' positions holds of their ids.
  prove every d in 0..dancers.size { keeps_first_pick(chosen, dancers[d], first_pick) } by {
    prove every turn in 0..pickers.size {
      (pickers[turn] == d) == (first_pick[turn] == dancers[d].id)
    }

    prove pickers.find(d) == first_pick.find(dancers[d].id)
    prove if pickers.find(d) is some(turn) {
      every other in 0..dancers.size {
        if pickers[..turn].has(other) { first_pick[..turn].has(dancers[other].id) }
      }
    }
  }

  chosen
}

pub spec fn can_choose(dancers: [Dancer], spares: Spares) -> Bool {
  dancers.all_distinct(dancer => dancer.id)
    and if songs.count_different(spares) returns different { dancers.size <= different }
}

// Just the dancers have songs. Each is their own or a spare, and no two are the same.
pub spec fn suits(chosen: Playlist, dancers: [Dancer], spares: [Song], first_pick: [Text]) -> Bool {
  (every id, _ in chosen {
    any dancer in dancers { dancer.id == id }
  })
    and (every dancer in dancers {
      chosen.get(dancer.id) is some(song)
        and (dancer.choices.has(song) or spares.has(song))
        and keeps_first_pick(chosen, dancer, first_pick)
    })
    and has_no_repeat(chosen)
}

pub spec fn has_no_repeat(chosen: Playlist) -> Bool {
  every one, a in chosen {
    every other, b in chosen {
      if one != other and a.key() returns x and b.key() returns y { x != y }
    }
  }
}

// If this dancer picks first, each song that they rank above their own went to an earlier picker.
pub spec fn keeps_first_pick(chosen: Playlist, dancer: Dancer, first_pick: [Text]) -> Bool {
  turn = first_pick.find(dancer.id) else return true
  own = chosen.get(dancer.id) else return true
  every rank in 0..dancer.choices.size {
    dancer.choices[..rank + 1].has(own) or any other, song in chosen {
      first_pick[..turn].has(other) and songs.is_same(song, dancer.choices[rank])
    }
  }
}
