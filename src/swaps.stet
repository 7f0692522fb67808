// Trades the places of two turns in a program, and sets its times again.
import ./debut { Debut }
import ./old_data
import ./program { Slot }

// `one` and `other` are positions in `slots`, and `arrivals` has a time for each of those.
pub fn trade_places(
  party: Debut,
  slots: [Slot],
  arrivals: [Moment],
  one: Size,
  other: Size,
) -> List<Slot> {
  proved require one < slots.size and other < slots.size and arrivals.size == slots.size
  claim have_traded(slots, result, one, other)
  claim every at in 0..result.size { arrivals[traded(at, one, other)] <= result[at].starts_at }
  claim program.is_in_sequence(result, party.starts_at)
  claim if every slot in slots { slot.segment < party.segments.size } {
    program.keeps_breaks(party.wishes, result, party.starts_at)
  }

  var swapped = List<Slot>()
  for at in 0..slots.size {
    invariant swapped.size == at and every i in 0..at {
      is_moved(slots[traded(i, one, other)], swapped[i])
        and arrivals[traded(i, one, other)] <= swapped[i].starts_at
    }

    was_at = former_place(at, one, other)
    slot = slots[was_at]
    starts_at = program.start_after(party, swapped, slot.segment, arrivals[was_at])
    follows_similar = at > 0 and echoes(slots, former_place(at - 1, one, other), was_at)
    swapped.push(Slot { ..moved_to(slot, starts_at), follows_similar })
  }

  swapped
}

fn former_place(at: Size, one: Size, other: Size) -> Size {
  if at == one { other } else if at == other { one } else { at }
}

// Sums of times are clamped just after this, which would cut a turn short. It's 18,000 years away,
// and a party is within ten.
const end_of_time = Moment.from_seconds(576_460_752_303)

// The length isn't worked out again, since the speech may have been reworded.
fn moved_to(slot: Slot, starts_at: Moment) -> Slot {
  require slot.starts_at <= slot.ends_at < end_of_time and starts_at + slot.length() < end_of_time

  Slot { ..slot, starts_at, ends_at: starts_at + slot.length() }
}

// Whether closing found these two turns' speeches similar. The second test is for an unnumbered
// program.
fn echoes(slots: [Slot], earlier: Size, later: Size) -> Bool {
  slots[later].similar.has(slots[earlier].number)
    or old_data.are_marked_similar(slots, earlier, later)
}

// Those two turns have traded places, and every other has kept its own.
pub spec fn have_traded(was: [Slot], now: [Slot], one: Int, other: Int) -> Bool {
  now.size == was.size
    and 0 <= one < was.size
    and 0 <= other < was.size
    and every at in 0..now.size { is_moved(was[traded(at, one, other)], now[at]) }
}

pub spec fn traded(at: Int, one: Int, other: Int) -> Int {
  if at == one or at == other { one + other - at } else { at }
}

// It's the same guest's turn, with the same song and length.
pub spec fn is_moved(was: Slot, now: Slot) -> Bool {
  now.guest == was.guest
    and now.segment == was.segment
    and now.song == was.song
    and now.ends_at - now.starts_at == was.ends_at - was.starts_at
    and was.ends_at < end_of_time
}
