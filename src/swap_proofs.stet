// Proves that a swap leaves a stored program as valid as it was. Nothing here runs.
import ./debut { Debut }
import ./program { Participant, Slot, differ, songs_differ_in_pairs }
import ./songs
import ./state { State, as_participant, has_right_turn, is_sound, slots_in }
import ./swaps { have_traded, traded }

// The two turns are in one segment, and the wishes place neither.
pub spec fn may_trade(party: Debut, slots: [Slot], one: Int, other: Int) -> Bool {
  slots.get(one) is some(a)
    and slots.get(other) is some(b)
    and a.segment == b.segment
    and party.wishes.place_of(a.segment, a.guest) == 0
    and party.wishes.place_of(b.segment, b.guest) == 0
}

// All that a valid state asks of this debut's program, but for its stored end.
pub spec fn can_be_stored(state: State, id: Text, party: Debut, slots: [Slot]) -> Bool {
  slots.all_distinct(slot => slot.guest)
    and program.has_right_songs(party, slots)
    and (every i in 1..slots.size { slots[i - 1].segment <= slots[i].segment })
    and program.keeps_places(party.wishes, slots)
    and program.keeps_breaks(party.wishes, slots, party.starts_at)
    and every guest_id: Text {
      has_right_turn(
        party,
        slots,
        guest_id,
        as_participant(party, guest_id, state.submissions.row((id, guest_id))),
      )
    }
}

pub proof fn swap_can_be_stored(
  state: State,
  id: Text,
  party: Debut,
  was: [Slot],
  now: [Slot],
  one: Int,
  other: Int,
) {
  require state.is_valid() and identical(state.debuts.row(id), some(party))
  require slots_in(state.programs.row(id)) is some(stored) and identical(stored, was)
  require have_traded(was, now, one, other) and may_trade(party, was, one, other)
  require every slot in now {
    state.submissions.row((id, slot.guest)) is some(row) and row.arrives_at <= slot.starts_at
  }

  require if every slot in was { slot.segment < party.segments.size } {
    program.keeps_breaks(party.wishes, now, party.starts_at)
  }

  claim can_be_stored(state, id, party, now)

  prove every slot in was { slot.segment < party.segments.size } by {
    prove has_right_turn(
      party,
      was,
      slot.guest,
      as_participant(party, slot.guest, state.submissions.row((id, slot.guest))),
    )
  }

  order_stays_sound(party, was, now, one, other)
  prove every guest_id: Text {
    has_right_turn(
      party,
      now,
      guest_id,
      as_participant(party, guest_id, state.submissions.row((id, guest_id))),
    )
  } by {
    confirmed = as_participant(party, guest_id, state.submissions.row((id, guest_id)))
    turn_stays_right(party, was, now, one, other, guest_id, confirmed)
  }
}

proof fn order_stays_sound(party: Debut, was: [Slot], now: [Slot], one: Int, other: Int) {
  require have_traded(was, now, one, other) and may_trade(party, was, one, other)
  require is_sound(party, was)
  claim now.all_distinct(slot => slot.guest)
  claim every i in 1..now.size { now[i - 1].segment <= now[i].segment }
  claim program.has_right_songs(party, now)
  claim program.keeps_places(party.wishes, now)

  songs_stay_different(was, now, one, other)
  places_stay(party, was, now, one, other)
}

proof fn places_stay(party: Debut, was: [Slot], now: [Slot], one: Int, other: Int) {
  require have_traded(was, now, one, other) and may_trade(party, was, one, other)
  require program.keeps_places(party.wishes, was)
  claim program.keeps_places(party.wishes, now)
}

proof fn songs_stay_different(was: [Slot], now: [Slot], one: Int, other: Int) {
  require have_traded(was, now, one, other)
  require songs.are_different(was.filter_map(slot => slot.song))
  claim songs.are_different(now.filter_map(slot => slot.song))

  songs_differ_in_pairs(was)
  prove every i in 0..now.size {
    every j in 0..i {
      differ(was[traded(i, one, other)].song, was[traded(j, one, other)].song)
        and differ(now[i].song, now[j].song)
    }
  }
}

proof fn turn_stays_right(
  party: Debut,
  was: [Slot],
  now: [Slot],
  one: Int,
  other: Int,
  guest_id: Text,
  confirmed: Participant?,
) {
  require have_traded(was, now, one, other) and has_right_turn(party, was, guest_id, confirmed)
  require every slot in now {
    if slot.guest == guest_id and confirmed is some(guest) { guest.arrives_at <= slot.starts_at }
  }

  claim has_right_turn(party, now, guest_id, confirmed)

  prove every at in 0..was.size { swaps.is_moved(was[at], now[traded(at, one, other)]) }
}
