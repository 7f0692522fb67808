// Who may see and do what. Handlers get a debut only through a Viewer, and don't test the caller
// themselves.
import error
import json { Json }
import server/http
import server/private_rows
import server/saved_state { Tx }
import ./debut { Debut, Stage }
import ./program { Slot }
import ./state { State, slots_in, tribute_in }
import ./stories { Notice }
import ./tribute { Tribute }

// A member who has a part in one debut, at one moment. Only this module can make one.
pub check Viewer {
  pub readonly id: Text,
  pub readonly debut_id: Text,
  pub readonly debut: Debut,
  pub readonly now: Moment,
}

// Who is asking, in a read.
pub fn viewer_for(state: State, caller: http.SignedIn<Text>, debut_id: Str, now: Moment) -> Viewer {
  claim succeeds == has_a_part(state.debuts.row(debut_id), caller.id)
  claim if succeeds { result.id == caller.id and result.now == now }
  claim if succeeds { is_from(state, debut_id, result) }

  admit(state, caller.id, debut_id, now)
}

// Who a change is for.
pub fn writer_for(state: State, tx: Tx, debut_id: Str) -> Viewer {
  claim succeeds == has_a_part(state.debuts.row(debut_id), tx.user_id)
  claim if succeeds { result.id == tx.user_id and result.now == tx.now }
  claim if succeeds { is_from(state, debut_id, result) }

  admit(state, tx.user_id, debut_id, tx.now)
}

// Someone else's debut gets 404, as if it didn't exist.
fn admit(state: State, id: Str, debut_id: Str, now: Moment) -> Viewer {
  claim succeeds == has_a_part(state.debuts.row(debut_id), id)
  claim if succeeds { result.id == id and result.now == now }
  claim if succeeds { is_from(state, debut_id, result) }

  viewer = Viewer { id, debut_id, debut: error.found(state.debuts.get(debut_id)), now }
  if viewer.roles().is_empty() { fail error.not_found() }
  viewer
}

spec fn has_a_part(row: Debut?, id: Str) -> Bool {
  row is some(party) and (id == party.host or id == party.celebrant or party.guests.has(id))
}

pub spec fn is_from(state: State, debut_id: Str, viewer: Viewer) -> Bool {
  viewer.debut_id == debut_id
    and state.debuts.row(debut_id) is some(row)
    and identical(row, viewer.debut)
}

// The key of the viewer's own rows.
pub fn Viewer.key(self) -> (Text, Text) { (@debut_id, @id) }

pub fn Viewer.stage(self) -> Stage { @debut.stage(@now) }

pub type Role = host | celebrant | guest
pub Role is Json

pub fn Viewer.is_a(self, role: Role) -> Bool {
  match role {
    :host => @id == @debut.host
    :celebrant => @id == @debut.celebrant
    :guest => @debut.guests.has(@id)
  }
}

pub fn Viewer.roles(self) -> List<Role> { Role.all.filter(role => @is_a(role)) }

pub fn Viewer.must_be(self, role: Role) {
  if not @is_a(role) {
    fail error.forbidden("That's only for a debut's {role}.", code: "not_{role}")
  }
}

fn closed_error() -> error.Error { error.conflict("This debut has closed.", code: "closed") }

pub fn Viewer.must_be_in_time(self) {
  if @stage() is not :open { fail closed_error() }
}

// Unlike `must_be_in_time`, this allows a debut that's past its deadline but hasn't yet closed.
pub fn Viewer.must_have_no_program(self) {
  if @debut.has_program() { fail closed_error() }
}

// The debut, for its host to change while it's open.
pub fn Viewer.debut_to_edit(self) -> Debut {
  @must_be(:host)
  @must_be_in_time()
  @debut
}

pub fn Viewer.must_not_be_over(self) {
  if @stage() is :over { fail error.conflict("The party is over.", code: "over") }
}

// Being over isn't enough, since the clock may have been wrong when the host finished.
fn Viewer.is_surprise_over(self) -> Bool {
  @stage() is :over and @debut.has_reached_planned_end(@now)
}

// Refuses the celebrant until the party is over. The functions below would show her nothing anyway.
pub fn Viewer.must_not_peek(self) {
  if @is_a(:celebrant) and not @is_surprise_over() {
    fail error.forbidden(
      "It's a surprise until the host opens the keepsake, after the party.",
      code: "surprise",
    )
  }
}

// Whether the host has finished the debut, and its last turn's time has passed. A clock-ended
// program (old_data.stet) only needs the second. The code asks `is_surprise_over`, and claims ask
// this.
pub spec fn is_after_party(viewer: Viewer) -> Bool {
  viewer.debut.ending is :finished | :by_clock
    and viewer.now >= viewer.debut.starts_at
    and viewer.debut.ends_at is some(end)
    and viewer.now >= end
}

// The turns that the viewer may see. Until the party is over, only the host sees other people's.
pub fn read_slots(state: State, viewer: Viewer) -> List<Slot> {
  claim every slot in result {
    slot.guest == viewer.id or viewer.id == viewer.debut.host or is_after_party(viewer)
  }

  // Nobody's own turn is kept from them, and no turn is made up.
  claim if slots_in(state.programs.row(viewer.debut_id)) is some(slots) {
    (every slot in slots {
      if slot.guest == viewer.id { result.has(slot) }
    }) and every slot in result { slots.has(slot) }
  }

  // The host gets the whole program, and so does everyone after the party.
  claim if slots_in(state.programs.row(viewer.debut_id)) is some(slots)
      and (viewer.id == viewer.debut.host or is_after_party(viewer)) {
    result == slots
  }

  stored = state.programs.get(viewer.debut_id) else return []
  whole = stored.read(private_rows.read_as(viewer.debut_id)) else panic("it belongs to its debut")
  sees_all = viewer.is_a(:host) or viewer.is_surprise_over()
  whole.slots.filter(slot => sees_all or slot.guest == viewer.id)
}

// The same turns, for a route that has to be refused until there's a program.
pub fn visible_slots(state: State, viewer: Viewer) -> List<Slot> {
  if not viewer.debut.has_program() {
    fail error.conflict("The program is made at closing.", code: "not_closed")
  }

  read_slots(state, viewer)
}

// One guest's tribute, if there is one and the viewer may read it.
pub fn read_tribute(state: State, viewer: Viewer, guest_id: Str) -> Tribute? {
  // Before the party is over, the celebrant reads nothing, even a row that's stored as hers.
  claim if viewer.id == viewer.debut.celebrant and not is_after_party(viewer) { result is none }

  // So by the time that she reads any, the host has finished, and each turn's time has passed.
  claim if state.is_valid()
      and is_from(state, viewer.debut_id, viewer)
      and viewer.id == viewer.debut.celebrant
      and result is not none {
    viewer.debut.ending is :finished
      and slots_in(state.programs.row(viewer.debut_id)) is some(slots)
      and every slot in slots { slot.ends_at <= viewer.now }
  }

  // Anyone else, including the host, reads only what they wrote.
  claim if viewer.id != viewer.debut.celebrant and result is not none {
    state.submissions.row((viewer.debut_id, guest_id))?.tribute.owner == viewer.id
  }

  // Neither of them is refused what's theirs to read.
  claim if state.submissions.row((viewer.debut_id, guest_id)) is some(row)
      and (if viewer.id == viewer.debut.celebrant {
        is_after_party(viewer)
      } else {
        row.tribute.owner == viewer.id
      }) {
    result is not none
  }

  // What they get is what that guest wrote.
  claim if result is not none {
    result == tribute_in(state.submissions.row((viewer.debut_id, guest_id)))
  }

  stored = try state.submissions.get((viewer.debut_id, guest_id))
  if not viewer.is_a(:celebrant) { return stored.tribute.read(private_rows.read_as(viewer.id)) }
  if not viewer.is_surprise_over() { return none }
  stored.tribute.read(private_rows.read_as(stored.tribute.owner))
}

// The viewer's own overlap notice, if they have one.
pub fn read_notice(state: State, viewer: Viewer) -> Notice? {
  claim if result is not none {
    state.notices.row((viewer.debut_id, viewer.id))?.owner == viewer.id
  }

  stored = try state.notices.get(viewer.key())
  stored.read(private_rows.read_as(viewer.id))
}
