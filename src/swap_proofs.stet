// Proves that a swap leaves a stored program as valid as it was. Nothing here runs.
import ./debut { Debut }
import ./program { Participant, Slot, differ, songs_differ_in_pairs }
import ./songs
import ./state { State, slots_in }
import ./swaps { have_traded, traded }

// The two turns are in one segment, and the wishes place neither.
pub spec fn may_trade(party: Debut, slots: [Slot], one: Int, other: Int) -> Bool {
  slots.get(one) is some(a)
    and slots.get(other) is some(b)
    and a.segment == b.segment
    and party.wishes.place_of(a.segment, a.guest) == 0
    and party.wishes.place_of(b.segment, b.guest) == 0
}

pub proof fn swap_can_be_stored(
  state: State,
  id: Text,
  party: Debut,
  was: [Slot],
  now: [Slot],
  one: Int,
  other: Int,
) {
  require state.is_valid() and identical(state.debuts.row(id), some(party))
  require slots_in(state.programs.row(id)) is some(stored) and identical(stored, was)
  require have_traded(was, now, one, other) and may_trade(party, was, one, other)
  require every slot in now {
    state.submissions.row((id, slot.guest)) is some(row) and row.arrives_at <= slot.starts_at
  }

  require if every slot in was { slot.segment < party.segments.size } {
    program.keeps_breaks(party.wishes, now, party.starts_at)
  }

  require program.is_in_sequence(now, party.starts_at)
  claim state.can_store(id, party, now)

  prove every slot in was { slot.segment < party.segments.size } by {
    prove state.is_right_for(id, party, was, slot.guest)
  }

  order_stays_sound(party, was, now, one, other)
  prove every guest_id: Text { state.is_right_for(id, party, now, guest_id) } by {
    if state.participant(id, party, guest_id) is some(guest) {
      turn_stays_right(party, was, now, one, other, guest)
    }
  }
}

proof fn order_stays_sound(party: Debut, was: [Slot], now: [Slot], one: Int, other: Int) {
  require have_traded(was, now, one, other) and may_trade(party, was, one, other)
  require program.is_sound(party, was) and program.is_in_sequence(now, party.starts_at)
  require program.keeps_breaks(party.wishes, now, party.starts_at)
  claim program.is_sound(party, now)

  songs_stay_different(was, now, one, other)
  places_stay(party, was, now, one, other)
}

proof fn places_stay(party: Debut, was: [Slot], now: [Slot], one: Int, other: Int) {
  require have_traded(was, now, one, other) and may_trade(party, was, one, other)
  require program.keeps_places(party.wishes, was)
  claim program.keeps_places(party.wishes, now)
}

proof fn songs_stay_different(was: [Slot], now: [Slot], one: Int, other: Int) {
  require have_traded(was, now, one, other)
  require songs.are_different(was.filter_map(slot => slot.song))
  claim songs.are_different(now.filter_map(slot => slot.song))

  songs_differ_in_pairs(was)
  prove every i in 0..now.size {
    every j in 0..i {
      differ(was[traded(i, one, other)].song, was[traded(j, one, other)].song)
        and differ(now[i].song, now[j].song)
    }
  }
}

proof fn turn_stays_right(
  party: Debut,
  was: [Slot],
  now: [Slot],
  one: Int,
  other: Int,
  guest: Participant,
) {
  require have_traded(was, now, one, other) and program.has_right_turn(party, was, guest)
  require every slot in now {
    if slot.guest == guest.id { guest.arrives_at <= slot.starts_at }
  }

  claim program.has_right_turn(party, now, guest)

  prove every at in 0..was.size { swaps.is_moved(was[at], now[traded(at, one, other)]) }
}
