// The host's routes for the guest list and the spare songs.
import error
import json { Json }
import server/http { Created, Reply, Request, Response, SignedIn }
import server/verbs { Verbs }
import ./access { Viewer }
import ./debut { Debut, Guest, Name, Spares, max_guests }
import ./state { State, database }

pub fn add_routes(edit router: http.Router<Text>) {
  router.read("GET /debuts/:id/guests", list)
  router.write("POST /debuts/:id/guests", invite)
  router.write("PUT /debuts/:id/guests/:guest_id", rename)
  router.write("DELETE /debuts/:id/guests/:guest_id", uninvite)
  router.read("GET /debuts/:id/spare-songs", show_spares)
  router.write("PUT /debuts/:id/spare-songs", set_spares)
}

pub data GuestView is Json {
  id: Text,
  name: Text,
  segment: Text,
  is_confirmed: Bool,
  arrives_at: Moment?,
}

pub data GuestList is Json { guests: List<GuestView> }

fn view(party: Debut, id: Str, guest: Guest, arrives_at: Moment?) -> GuestView {
  is_confirmed = arrives_at is some(time) and party.accepts_arrival(time)
  GuestView {
    id,
    name: guest.name,
    segment: party.segments[guest.segment].name,
    is_confirmed,
    arrives_at,
  }
}

fn list(caller: SignedIn<Text>, request: Request, id: Str) -> GuestList {
  now = Clock.now()
  database.read(request, state => guests_for(state, access.viewer_for(state, caller, id, now)))
}

pub fn guests_for(state: State, host: Viewer) -> GuestList {
  host.must_be(:host)
  GuestList {
    guests: host.debut.guests.entry_list().map(entry => {
      view(
        host.debut,
        entry.key,
        entry.value,
        state.submissions.get((host.debut_id, entry.key))?.arrives_at,
      )
    }),
  }
}

// `account` is the name that the guest logs in with, and `name` is the one that's announced.
data Invitation is Json { account: Name, name: Name, segment: Name }

fn invite(caller: SignedIn<Text>, request: Request, id: Str, new: Invitation) -> Response {
  database.write(request, caller, (state, tx) => {
    var party = access.writer_for(state, tx, id).debut_to_edit()
    guest_id = error.check_field("account", tx.members.by_name(new.account), "has no account").id
    segment = error.check_field("segment", party.find_segment(new.segment), "isn't in this debut")
    if guest_id == party.celebrant { fail error.bad_request("The celebrant can't be a guest.") }
    if party.guests.has(guest_id) {
      fail error.conflict("That account is already a guest of this debut.", code: "already_invited")
    }

    if party.guests.size >= max_guests {
      fail error.conflict("A debut has at most {max_guests} guests.", code: "too_many_guests")
    }

    guest = Guest { name: new.name, segment }
    party.guests[guest_id] = guest
    party.must_have_enough_spares()
    state.debuts.put(id, party)
    Created(view(party, guest_id, guest, none)).respond()
  })
}

data Correction is Json { name: Name }

fn rename(
  caller: SignedIn<Text>,
  request: Request,
  id: Str,
  guest_id: Str,
  new: Correction,
) -> Response {
  database.write(request, caller, (state, tx) => {
    correct_name(edit state, access.writer_for(state, tx, id), guest_id, new.name)
    http.empty(204)
  })
}

// A program has only guests' ids, so it needn't be made again.
pub fn correct_name(edit state: State, host: Viewer, guest_id: Str, name: Name) {
  proved require access.is_from(state, host.debut_id, host)
  claim succeeds
    == (host.id == host.debut.host
      and host.stage() is not :over
      and host.debut.guests.has(guest_id))
  claim if fails { identical(state, old state) }
  claim if (old state).is_valid() { state.is_valid() }

  // No tribute, program or notice changes.
  claim identical(state.submissions, (old state).submissions)
  claim identical(state.programs, (old state).programs)
  claim identical(state.notices, (old state).notices)

  // Nor does anything in the debut but that guest's name.
  claim if succeeds {
    state.debuts.row(host.debut_id) is some(now)
      and identical(now, Debut { ..host.debut, guests: now.guests })
      and now.guests.get(guest_id)?.name == name
      and now.guests.get(guest_id)?.segment == host.debut.guests.get(guest_id)?.segment
      and every other: Text {
        if other != guest_id { now.guests.get(other) == host.debut.guests.get(other) }
      }
  }

  host.must_be(:host)
  host.must_not_be_over()
  var party = host.debut
  party.guests[guest_id] = Guest { ..error.found(party.guests.get(guest_id)), name }
  state.debuts.put(host.debut_id, party)
}

fn uninvite(caller: SignedIn<Text>, request: Request, id: Str, guest_id: Str) -> Response {
  database.write(request, caller, (state, tx) => {
    var party = access.writer_for(state, tx, id).debut_to_edit()
    if not party.guests.has(guest_id) { fail error.not_found() }
    party.guests.retain((other, _) => other != guest_id)
    party.wishes = party.wishes.without(guest_id)
    state.remove_submission(id, guest_id)
    state.debuts.put(id, party)
    http.empty(204)
  })
}

data SpareSongs is Json { songs: Spares }

fn show_spares(caller: SignedIn<Text>, request: Request, id: Str) -> SpareSongs {
  now = Clock.now()
  database.read(request, state => {
    host = access.viewer_for(state, caller, id, now)
    host.must_be(:host)
    SpareSongs { songs: host.debut.spare_songs }
  })
}

fn set_spares(caller: SignedIn<Text>, request: Request, id: Str, new: SpareSongs) -> Response {
  database.write(request, caller, (state, tx) => {
    host = access.writer_for(state, tx, id)
    host.must_be(:host)

    // The deadline alone doesn't stop this. If merged titles (old_data.stet) have left too few
    // spares, closing is waiting for another.
    host.must_have_no_program()
    party = Debut { ..host.debut, spare_songs: new.songs }
    party.must_have_enough_spares()
    state.debuts.put(id, party)
    http.empty(204)
  })
}
