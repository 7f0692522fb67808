// The host's route for swapping two guests' turns.
import error
import json { Json }
import server/http { Request, Response, SignedIn }
import server/verbs { Verbs }
import ./access { Viewer }
import ./debut { Debut }
import ./program { Slot }
import ./state { State, database, slots_in }
import ./swap_proofs
import ./swaps

pub fn add_routes(edit router: http.Router<Text>) { router.write("POST /debuts/:id/swap", swap) }

data Swap is Json { guests: List<Text> }

fn swap(caller: SignedIn<Text>, request: Request, id: Str, asked: Swap) -> Response {
  database.write(request, caller, (state, tx) => {
    swap_turns(edit state, access.writer_for(state, tx, id), asked.guests)
    http.empty(204)
  })
}

pub fn swap_turns(edit state: State, host: Viewer, guest_ids: [Text]) {
  proved require access.is_from(state, host.debut_id, host)
  claim if succeeds { host.id == host.debut.host }
  claim if fails { identical(state, old state) }
  claim if succeeds and (old state).is_valid() { state.is_valid() }

  // No tribute or notice changes.
  claim identical(state.submissions, (old state).submissions)
  claim identical(state.notices, (old state).notices)

  // The two guests trade places, and everyone else keeps theirs. Each keeps their song and length.
  claim if succeeds {
    slots_in((old state).programs.row(host.debut_id)) is some(was)
      and slots_in(state.programs.row(host.debut_id)) is some(now)
      and guest_ids is [one_id, other_id]
      and was.find_where(slot => slot.guest == one_id) is some(one)
      and was.find_where(slot => slot.guest == other_id) is some(other)
      and swaps.have_traded(was, now, one, other)
  }

  host.must_be(:host)
  host.must_not_be_over()
  (id, party) = (host.debut_id, host.debut)
  slots = access.visible_slots(state, host)
  (one, other) = find_pair(party, slots, guest_ids)
  swapped = swaps.trade_places(party, slots, arrivals_for(state, id, slots), one, other)
  prove identical(slots_in(state.programs.row(id)), some(slots))
  prove if state.is_valid() { state.can_store(id, party, swapped) } by {
    swap_proofs.swap_can_be_stored(state, id, party, slots, swapped, one, other)
  }

  state.save_program(id, party, swapped)
}

fn arrivals_for(state: State, id: Str, slots: [Slot]) -> List<Moment> {
  claim result.size == slots.size
  claim every at in 0..slots.size {
    state.submissions.row((id, slots[at].guest))?.arrives_at == result[at]
  }

  slots.map(slot => {
    state.submissions.get((id, slot.guest))?.arrives_at
      else panic("everyone in the program has a tribute")
  })
}

// Returns the positions of the two guests' turns.
fn find_pair(party: Debut, slots: [Slot], guest_ids: [Text]) -> (Size, Size) {
  claim if succeeds {
    guest_ids is [one_id, other_id]
      and slots.find_where(slot => slot.guest == one_id) == result.0
      and slots.find_where(slot => slot.guest == other_id) == result.1
      and swap_proofs.may_trade(party, slots, result.0, result.1)
  }

  [one_id, other_id] = guest_ids else fail error.bad_request("A swap takes exactly two guests.")
  (one, other) = (find_turn(party, slots, one_id), find_turn(party, slots, other_id))
  if one == other {
    fail error.bad_request("A guest can't swap with themselves.")
  }

  if slots[one].segment != slots[other].segment {
    fail error.bad_request("Only guests in the same segment can swap.")
  }

  if [one_id, other_id].any(id => party.wishes.place_of(slots[one].segment, id) != 0) {
    fail error.conflict(
      "The wishes have one of those guests open or close the segment, so their turn can't move.",
      code: "placed_by_wishes",
    )
  }

  (one, other)
}

fn find_turn(party: Debut, slots: [Slot], guest_id: Str) -> Size {
  if not party.guests.has(guest_id) {
    fail error.bad_request("The swap has an id that isn't on the guest list.")
  }

  slots.find_where(slot => slot.guest == guest_id)
    else fail error.bad_request("A guest who wasn't confirmed at closing has no turn to swap.")
}
