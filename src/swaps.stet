// Trades the places of two turns in a program, and sets its times again.
import ./debut { Debut }
import ./program { Slot }

// `one` and `other` are positions in `slots`, and `arrivals` has a time for each of those.
pub fn trade_places(
  party: Debut,
  slots: [Slot],
  arrivals: [Moment],
  one: Size,
  other: Size,
) -> List<Slot> {
  var swapped = List<Slot>()
  for at in 0..slots.size {
    was_at = former_place(at, one, other)
    slot = slots[was_at]
    starts_at = program.start_after(party, swapped, slot.segment, arrivals[was_at])

    // The length isn't worked out again, since the speech may have been reworded.
    ends_at = starts_at + slot.length()
    follows_similar = at > 0 and echoes(slots, former_place(at - 1, one, other), was_at)
    swapped.push(Slot { ..slot, starts_at, ends_at, follows_similar })
  }

  swapped
}

fn former_place(at: Size, one: Size, other: Size) -> Size {
  if at == one { other } else if at == other { one } else { at }
}

// Whether closing found these two turns' speeches similar. A program from before swaps only knows
// that of its neighbors.
fn echoes(slots: [Slot], earlier: Size, later: Size) -> Bool {
  slots[later].similar.has(slots[earlier].number)
    or (earlier + 1 == later and slots[later].follows_similar)
}
