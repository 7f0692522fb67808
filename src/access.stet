// Who may see and do what. Handlers get a debut only through a Viewer, and don't test the caller
// themselves.
import error
import json { Json }
import server/http
import server/private_rows { Private }
import server/saved_state { Tx }
import ./debut { Debut }
import ./state { State }
import ./tribute { Tribute }

// A member who has a part in one debut, at one moment. Only this module can make one.
pub check Viewer {
  pub readonly id: Text,
  pub readonly debut_id: Text,
  pub readonly debut: Debut,
  pub readonly now: Moment,
}

// Who is asking, in a read.
pub fn viewer_for(state: State, caller: http.SignedIn<Text>, debut_id: Str, now: Moment) -> Viewer {
  claim if succeeds { result.id == caller.id and result.now == now }

  admit(state, caller.id, debut_id, now)
}

// Who a change is for.
pub fn writer_for(state: State, tx: Tx, debut_id: Str) -> Viewer {
  claim if succeeds { result.id == tx.user_id and result.now == tx.now }

  admit(state, tx.user_id, debut_id, tx.now)
}

// Someone else's debut gets 404, as if it didn't exist.
fn admit(state: State, id: Str, debut_id: Str, now: Moment) -> Viewer {
  claim if succeeds {
    result.id == id and result.now == now and result.debut_id == debut_id
  }

  claim if succeeds {
    state.debuts.row(debut_id) is some(row) and identical(row, result.debut)
  }

  viewer = Viewer { id, debut_id, debut: error.found(state.debuts.get(debut_id)), now }
  if viewer.roles().is_empty() { fail error.not_found() }
  viewer
}

// The key of the viewer's own rows.
pub fn Viewer.key(self) -> (Text, Text) { (@debut_id, @id) }

pub type Role = host | celebrant | guest
pub Role is Json

pub fn Viewer.is_a(self, role: Role) -> Bool {
  match role {
    :host => @id == @debut.host
    :celebrant => @id == @debut.celebrant
    :guest => @debut.guests.has(@id)
  }
}

pub fn Viewer.roles(self) -> List<Role> { Role.all.filter(role => @is_a(role)) }

pub fn Viewer.must_be(self, role: Role) {
  if not @is_a(role) {
    fail error.forbidden("That's only for a debut's {role}.", code: "not_{role}")
  }
}

pub fn Viewer.must_be_in_time(self) {
  if not @debut.is_open(@now) {
    fail error.conflict("This debut has closed.", code: "closed")
  }
}

// Returns none if the viewer may not see this tribute.
pub fn read_tribute(viewer: Viewer, stored: Private<Tribute>) -> Tribute? {
  claim (result is not none) == (viewer.id == stored.owner)

  stored.read(private_rows.read_as(viewer.id))
}
