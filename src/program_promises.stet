// What's promised of every program. `arrange` and a swap are proved to keep these promises, and
// valid_state.stet asks them of every stored program. The claims about a lineup or a playlist are
// only steps toward them. Nothing here runs.
part of program

// The program is sound, and is right for the confirmed guests and nobody else.
pub spec fn keeps_promises(party: Debut, confirmed: [Participant], slots: [Slot]) -> Bool {
  is_sound(party, slots)
    and (every guest in confirmed { has_right_turn(party, slots, guest) })
    and every slot in slots {
      any guest in confirmed { guest.id == slot.guest }
    }
}

// What holds of the program as a whole. No guest or song comes twice, segments and turns are in
// order, and the wished places and breaks are kept.
pub spec fn is_sound(party: Debut, slots: [Slot]) -> Bool {
  slots.all_distinct(slot => slot.guest)
    and has_right_songs(party, slots)
    and (every i in 1..slots.size { slots[i - 1].segment <= slots[i].segment })
    and is_in_sequence(slots, party.starts_at)
    and keeps_places(party.wishes, slots)
    and keeps_breaks(party.wishes, slots, party.starts_at)
}

// What holds for each confirmed guest. They have a turn that suits them, with a song that's theirs
// to have.
pub spec fn has_right_turn(party: Debut, slots: [Slot], guest: Participant) -> Bool {
  (any slot in slots { slot.guest == guest.id })
    and (every slot in slots {
      if slot.guest == guest.id { is_slot_for(party, slot, guest) }
    })
    and has_own_song_or_spare(party, slots, guest.id, guest.tribute.songs)
    and keeps_first_pick(party.wishes, slots, guest.id, guest.tribute.songs)
}

// ## Songs

// Just the dancers have songs, and no two have the same one.
pub spec fn has_right_songs(party: Debut, slots: [Slot]) -> Bool {
  (every slot in slots { (slot.song is not none) == party.is_dance(slot.segment) })
    and songs.are_different(slots.filter_map(slot => slot.song))
}

spec fn has_own_song_or_spare(
  party: Debut,
  slots: [Slot],
  guest_id: Text,
  choices: [Song],
) -> Bool {
  every slot in slots {
    if slot.guest == guest_id and slot.song is some(song) {
      choices.has(song) or party.spare_songs.has(song)
    }
  }
}

// If this guest picks first, each of their choices is either no better than the song that they
// dance to, or is played for someone who picked before them.
spec fn keeps_first_pick(wished: Wishes, slots: [Slot], guest_id: Text, choices: [Song]) -> Bool {
  turn = wished.first_pick.find(guest_id) else return true
  every slot in slots {
    if slot.guest == guest_id and slot.song is some(own) {
      every rank in 0..choices.size {
        choices[..rank + 1].has(own)
          or is_played_for(wished.first_pick[..turn], slots, choices[rank])
      }
    }
  }
}

spec fn is_played_for(guest_ids: [Text], slots: [Slot], song: Song) -> Bool {
  any slot in slots {
    guest_ids.has(slot.guest) and slot.song is some(played) and songs.is_same(played, song)
  }
}

// Two closings give each guest the same song, if they have the same dancers with the same lists,
// the same spares and the same first picks. So nobody's delay can change a song.
pub proof fn songs_depend_on_nothing_else(
  party: Debut,
  confirmed: [Participant],
  reopened: Debut,
  reconfirmed: [Participant],
) {
  require can_arrange(party, confirmed) and confirmed.all_distinct(guest => guest.id)
  require can_arrange(reopened, reconfirmed) and reconfirmed.all_distinct(guest => guest.id)
  require all_dance_again(party, confirmed, reopened, reconfirmed)
  require all_dance_again(reopened, reconfirmed, party, confirmed)
  require party.spare_songs == reopened.spare_songs
  require party.wishes.first_pick == reopened.wishes.first_pick
  claim every was in arrange(party, confirmed).slots {
    every now in arrange(reopened, reconfirmed).slots {
      if now.guest == was.guest { now.song == was.song }
    }
  }

  // The two closings have the same dancers, though perhaps in another order.
  dancers_come_again(party, confirmed, reopened, reconfirmed)
  dancers_come_again(reopened, reconfirmed, party, confirmed)
  playlist.order_is_ignored(
    dancers_of(party, confirmed),
    dancers_of(reopened, reconfirmed),
    party.spare_songs,
    party.wishes.first_pick,
  )
  prove identical(playlist_for(party, confirmed), playlist_for(reopened, reconfirmed))
}

// Each dancer among `guests` is one among `others` too, with the same list of songs.
spec fn all_dance_again(
  party: Debut,
  guests: [Participant],
  again: Debut,
  others: [Participant],
) -> Bool {
  every guest in guests {
    if party.is_dance(guest.segment) {
      any other in others {
        other.id == guest.id
          and again.is_dance(other.segment)
          and other.tribute.songs == guest.tribute.songs
      }
    }
  }
}

// ## Times

// The turn is this guest's, in their segment and after they arrive, and is long enough for their
// speech.
spec fn is_slot_for(party: Debut, slot: Slot, guest: Participant) -> Bool {
  slot.guest == guest.id
    and slot.segment == guest.segment
    and guest.arrives_at <= slot.starts_at
    and has_time_for(party, slot, guest.tribute)
}

pub spec fn has_time_for(party: Debut, slot: Slot, tribute: Tribute) -> Bool {
  party.segments.get(slot.segment) is some(segment)
    and if turn_length(segment, tribute.speech) returns length {
      slot.starts_at + length <= slot.ends_at
    }
}

// No turn begins before the party does, or before the previous turn has ended.
pub spec fn is_in_sequence(slots: [Slot], starts_at: Moment) -> Bool {
  (every slot in slots { starts_at <= slot.starts_at <= slot.ends_at })
    and every i in 1..slots.size { slots[i - 1].ends_at <= slots[i].starts_at }
}

// ## Wished places and breaks

pub spec fn keeps_places(wished: Wishes, slots: [Slot]) -> Bool {
  every i in 0..slots.size {
    every j in 0..i {
      if slots[j].segment == slots[i].segment {
        wished.allows(slots[i].segment, slots[j].guest, slots[i].guest)
      }
    }
  }
}

// Before each turn, the floor is free for the whole of the breaks of each segment that has begun
// since the turn before it.
pub spec fn keeps_breaks(wished: Wishes, slots: [Slot], starts_at: Moment) -> Bool {
  every i in 0..slots.size {
    if i == 0 {
      has_waited(starts_at, wished.break_minutes(0, slots[i].segment), slots[i])
    } else {
      has_waited(
        slots[i - 1].ends_at,
        wished.break_minutes(slots[i - 1].segment + 1, slots[i].segment),
        slots[i],
      )
    }
  }
}

spec fn has_waited(free_at: Moment, minutes: Int, slot: Slot) -> Bool {
  0 <= minutes <= 20 * 240 and free_at + 1m * minutes <= slot.starts_at
}

// ## Notices

pub spec fn is_notice_for(notice: Notice, tribute: Tribute) -> Bool {
  stories.is_about(notice.sentences, tribute.speech)
}
