// The steps from what `line_up`, `playlist_for` and `timetable` each claim to the promises in
// program_promises.stet. Nothing here runs.
part of program

// The segments are in order, and within each, so are the guests whom the host has placed.
spec fn is_lined_up(wished: Wishes, lineup: [Act]) -> Bool {
  (every i in 1..lineup.size { lineup[i - 1].guest.segment <= lineup[i].guest.segment })
    and every i in 0..lineup.size {
      every j in 0..i {
        if lineup[j].guest.segment == lineup[i].guest.segment {
          wished.allows(lineup[i].guest.segment, lineup[j].guest.id, lineup[i].guest.id)
        }
      }
    }
}

spec fn is_timetable_for(party: Debut, lineup: [Act], slots: [Slot]) -> Bool {
  slots.size == lineup.size
    and (every i in 0..slots.size { is_slot_for(party, slots[i], lineup[i].guest) })
    and is_in_sequence(slots, party.starts_at)
    and keeps_breaks(party.wishes, slots, party.starts_at)
}

// Just the confirmed dancers are in the playlist, and it suits them.
spec fn is_chosen_for(party: Debut, confirmed: [Participant], chosen: Playlist) -> Bool {
  (every id, _ in chosen {
    any guest in confirmed { guest.id == id }
  })
    and (every guest in confirmed { chosen.has(guest.id) == party.is_dance(guest.segment) })
    and if dancers_of(party, confirmed) returns dancers {
      playlist.suits(chosen, dancers, party.spare_songs, party.wishes.first_pick)
    }
}

spec fn plays(slots: [Slot], chosen: Playlist) -> Bool {
  every slot in slots { slot.song == chosen.get(slot.guest) }
}

proof fn timetable_keeps_promises(
  party: Debut,
  confirmed: [Participant],
  lineup: [Act],
  chosen: Playlist,
  slots: [Slot],
) {
  require confirmed.all_distinct(guest => guest.id) and confirmed.size <= max_guests
  require is_permutation(lineup.map(act => act.guest), confirmed)
  require is_lined_up(party.wishes, lineup) and is_timetable_for(party, lineup, slots)
  require is_chosen_for(party, confirmed, chosen) and plays(slots, chosen)
  claim keeps_promises(party, confirmed, slots)
  claim is_permutation(
    slots.map(slot => (slot.guest, slot.segment)),
    confirmed.map(guest => (guest.id, guest.segment)),
  )

  permutation_map(lineup.map(act => act.guest), confirmed, guest => (guest.id, guest.segment))
  prove slots.map(slot => (slot.guest, slot.segment))
    == lineup.map(act => act.guest).map(guest => (guest.id, guest.segment))

  // These two make the proof that nobody has two turns much quicker.
  permutation_distinct(lineup.map(act => act.guest), confirmed, guest => guest.id)
  prove every i in 0..slots.size { slots[i].guest == lineup.map(act => act.guest)[i].id }

  // So does this, for the wished places.
  prove every i in 0..slots.size {
    slots[i].guest == lineup[i].guest.id and slots[i].segment == lineup[i].guest.segment
  }

  playlist_keeps_promises(party, confirmed, chosen, slots)
}

// What playlist.stet proves of the dancers' ids holds of the turns that play their songs.
proof fn playlist_keeps_promises(
  party: Debut,
  confirmed: [Participant],
  chosen: Playlist,
  slots: [Slot],
) {
  require confirmed.all_distinct(guest => guest.id) and confirmed.size <= max_guests
  require is_chosen_for(party, confirmed, chosen) and plays(slots, chosen)
  require slots.all_distinct(slot => slot.guest)
  require every guest in confirmed {
    any slot in slots { slot.guest == guest.id }
  }

  require every slot in slots {
    any guest in confirmed { guest.id == slot.guest and guest.segment == slot.segment }
  }

  claim has_right_songs(party, slots)
  claim every guest in confirmed {
    has_own_song_or_spare(party, slots, guest.id, guest.tribute.songs)
      and keeps_first_pick(party.wishes, slots, guest.id, guest.tribute.songs)
  }

  songs_differ_in_pairs(slots)

  // Each song in the playlist is played, so one that an earlier picker took is in the program.
  prove every id, song in chosen {
    any slot in slots { slot.guest == id and slot.song == song }
  }

  prove every guest in confirmed {
    has_own_song_or_spare(party, slots, guest.id, guest.tribute.songs)
      and keeps_first_pick(party.wishes, slots, guest.id, guest.tribute.songs)
  } by {
    dancer = Dancer { id: guest.id, choices: guest.tribute.songs }
    prove if chosen.has(guest.id) { dancers_of(party, confirmed).has(dancer) }
    dancer_has_right_song(party, dancers_of(party, confirmed), chosen, slots, dancer)
  }
}

proof fn dancer_has_right_song(
  party: Debut,
  dancers: [Dancer],
  chosen: Playlist,
  slots: [Slot],
  dancer: Dancer,
) {
  require playlist.suits(chosen, dancers, party.spare_songs, party.wishes.first_pick)
  require dancers.all_distinct(it => it.id) and if chosen.has(dancer.id) { dancers.has(dancer) }
  require plays(slots, chosen) and every id, song in chosen {
    any slot in slots { slot.guest == id and slot.song == song }
  }

  claim has_own_song_or_spare(party, slots, dancer.id, dancer.choices)
  claim keeps_first_pick(party.wishes, slots, dancer.id, dancer.choices)
}

// This makes the proof of `songs_depend_on_nothing_else` quicker and steadier.
proof fn dancers_come_again(
  party: Debut,
  guests: [Participant],
  again: Debut,
  others: [Participant],
) {
  require guests.size <= max_guests and others.size <= max_guests
  require all_dance_again(party, guests, again, others)
  claim every dancer in dancers_of(party, guests) { dancers_of(again, others).has(dancer) }
}

pub spec fn differ(one: Song?, other: Song?) -> Bool {
  if one is some(a) and other is some(b) and a.key() returns x and b.key() returns y { x != y }
}

pub proof fn songs_differ_in_pairs(slots: [Slot]) {
  claim songs.are_different(slots.filter_map(slot => slot.song)) == every i in 0..slots.size {
    every j in 0..i { differ(slots[i].song, slots[j].song) }
  }
}
