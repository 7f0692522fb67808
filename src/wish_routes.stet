// The host's routes for their wishes for the program.
import error
import json { Json }
import server/http { Request, Response, SignedIn }
import server/verbs { Verbs }
import ./access { Viewer }
import ./debut { Debut, Guest, Name }
import ./state { database }
import ./wishes { Break, SegmentWishes, Wishes }

pub fn add_routes(edit router: http.Router<Text>) {
  router.read("GET /debuts/:id/wishes", show)
  router.write("PUT /debuts/:id/wishes", set_wishes)
}

pub data SegmentForm is Json {
  name: Name,
  first: List<Text> = [],
  last: List<Text> = [],
  break_before: Break? = none,
}

// The wishes as the host sends them, and reads them back.
pub data WishForm is Json { segments: List<SegmentForm> = [], first_pick: List<Text> = [] }

fn show(caller: SignedIn<Text>, request: Request, id: Str) -> WishForm {
  now = Clock.now()
  database.read(request, state => wishes_for(access.viewer_for(state, caller, id, now)))
}

pub fn wishes_for(host: Viewer) -> WishForm {
  claim succeeds == (host.id == host.debut.host)

  host.must_be(:host)
  party = host.debut
  segments = party.wishes.segments.map((segment, wished) => {
    SegmentWishes { first, last, break_before } = wished
    SegmentForm { name: party.segments[segment].name, first, last, break_before }
  })

  WishForm { segments, first_pick: party.wishes.first_pick }
}

fn set_wishes(caller: SignedIn<Text>, request: Request, id: Str, form: WishForm) -> Response {
  database.write(request, caller, (state, tx) => {
    party = access.writer_for(state, tx, id).debut_to_edit()
    state.debuts.put(id, Debut { ..party, wishes: checked_wishes(party, form) })
    http.empty(204)
  })
}

fn checked_wishes(party: Debut, form: WishForm) -> Wishes {
  var segments = Map<Size, SegmentWishes>()
  for entry in form.segments {
    SegmentForm { name, first, last, break_before } = entry
    segment = party.find_segment(name)
      else fail error.bad_request("The wishes name a segment that isn't in this debut.")
    if segments.has(segment) {
      fail error.bad_request("The wishes can't list a segment twice.")
    }

    placed = first + last
    if placed.any(guest_id => find_guest(party, guest_id).segment != segment) {
      fail error.bad_request("A guest can only open or close their own segment.")
    }

    if has_repeat(placed) { fail error.bad_request("A guest can't be placed twice.") }
    segments[segment] = SegmentWishes { first, last, break_before }
  }

  if form.first_pick.any(guest_id => not party.is_dance(find_guest(party, guest_id).segment)) {
    fail error.bad_request("Only dancers can be in first_pick.")
  }

  if has_repeat(form.first_pick) {
    fail error.bad_request("A dancer can't be in first_pick twice.")
  }

  Wishes { segments, first_pick: form.first_pick }
}

fn find_guest(party: Debut, guest_id: Str) -> Guest {
  party.guests.get(guest_id)
    else fail error.bad_request("The wishes have an id that isn't on the guest list.")
}

fn has_repeat(guest_ids: [Text]) -> Bool { Set.of(guest_ids).size < guest_ids.size }
