// The host's route for swapping two guests' turns.
import error
import json { Json }
import server/http { Request, Response, SignedIn }
import server/private_rows { Private }
import server/verbs { Verbs }
import ./access { Viewer }
import ./closing
import ./debut { Debut }
import ./program { Program, Slot }
import ./program_routes
import ./state { State, database }
import ./swaps

pub fn add_routes(edit router: http.Router<Text>) { router.write("POST /debuts/:id/swap", swap) }

data Swap is Json { guests: List<Text> }

fn swap(caller: SignedIn<Text>, request: Request, id: Str, asked: Swap) -> Response {
  database.write(request, caller, (state, tx) => {
    swap_turns(edit state, access.writer_for(state, tx, id), asked.guests)
    http.empty(204)
  })
}

pub fn swap_turns(edit state: State, host: Viewer, guest_ids: [Text]) {
  host.must_be(:host)
  host.must_not_be_over()
  (id, party) = (host.debut_id, host.debut)
  slots = program_routes.visible_slots(state, host)
  (one, other) = find_pair(party, slots, guest_ids)
  arrivals = slots.map(slot => {
    state.submissions.get((id, slot.guest))?.arrives_at
      else panic("everyone in the program has a tribute")
  })

  swapped = swaps.trade_places(party, slots, arrivals, one, other)
  ends_at = closing.end_of(swapped, party.starts_at)

  // An older program stops ending by the clock, or a swap that shortened it could end the party.
  state.debuts.put(id, Debut { ..party, ends_at, ending: :by_host })
  state.programs.put(id, Private(id, Program { slots: swapped }))
}

// Returns the positions of the two guests' turns.
fn find_pair(party: Debut, slots: [Slot], guest_ids: [Text]) -> (Size, Size) {
  [one_id, other_id] = guest_ids else fail error.bad_request("A swap takes exactly two guests.")
  (one, other) = (find_turn(party, slots, one_id), find_turn(party, slots, other_id))
  if one == other {
    fail error.bad_request("A guest can't swap with themselves.")
  }

  if slots[one].segment != slots[other].segment {
    fail error.bad_request("Only guests in the same segment can swap.")
  }

  if [one_id, other_id].any(id => party.wishes.place_of(slots[one].segment, id) != 0) {
    fail error.conflict(
      "The wishes have one of those guests open or close the segment, so their turn can't move.",
      code: "placed_by_wishes",
    )
  }

  (one, other)
}

fn find_turn(party: Debut, slots: [Slot], guest_id: Str) -> Size {
  if not party.guests.has(guest_id) {
    fail error.bad_request("The swap has an id that isn't on the guest list.")
  }

  slots.find_where(slot => slot.guest == guest_id)
    else fail error.bad_request("A guest who wasn't confirmed at closing has no turn to swap.")
}
