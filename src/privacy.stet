// Proves that no read gives away what's in a tribute, or the host's wishes. Nothing calls this
// code.
import error
import json
import server/http
import server/members { Members }
import server/private_rows { Private }
import ./access { Viewer }
import ./debut { Debut }
import ./debut_routes
import ./guest_routes
import ./program_routes
import ./state { State }
import ./tribute { Submission, Tribute }
import ./tribute_routes
import ./wish_routes
import ./wishes { Wishes }

// Every GET route that reads the wishes, or more than the table of debuts. Add a case for each new
// one.
pub type Read = guests | wishes | own_tribute | notice | program | cue_cards | keepsake

fn reply_to(state: State, viewer: Viewer, asked: Read) -> Text {
  match asked {
    :guests => json.encode(guest_routes.guests_for(state, viewer))
    :wishes => json.encode(wish_routes.wishes_for(viewer))
    :own_tribute => json.encode(tribute_routes.tribute_for(state, viewer))
    :notice => json.encode(tribute_routes.notice_for(state, viewer))
    :program => json.encode(program_routes.program_for(state, viewer))
    :cue_cards => json.encode(program_routes.cue_cards_for(state, viewer))
    :keepsake => json.encode(program_routes.keepsake_for(state, viewer))
  }
}

type Outcome = replied(Text) | refused(error.Error)

fn outcome_of(state: State, viewer: Viewer, asked: Read) -> Outcome {
  :replied(reply_to(state, viewer, asked) catch refusal { return :refused(refusal) })
}

// Swapping a stored speech and its songs for any others changes no reply or refusal, except to
// their writer, and to that debut's celebrant once the party is over.
pub fn tribute_changes_no_reply(
  edit state: State,
  viewer: Viewer,
  asked: Read,
  debut_id: Str,
  writer: Str,
  other: Tribute,
) -> ProofOnly<Bool> fails nothing {
  claim result

  stored = state.submissions.get((debut_id, writer)) else return proof_only(true)
  before = outcome_of(state, viewer, asked)
  state.submissions.put((debut_id, writer), Submission {
    ..stored,
    tribute: Private(stored.tribute.owner, other),
  })

  after = outcome_of(state, viewer, asked)
  proof_only(
    identical(before, after)
      or (viewer.debut_id == debut_id
        and (viewer.id == writer
          or (viewer.id == viewer.debut.celebrant and access.is_after_party(viewer))))
  )
}

// Until then, the celebrant gets none of these, so she can't even see who's coming.
pub fn celebrant_is_refused(state: State, viewer: Viewer, asked: Read) -> ProofOnly<Bool>
    fails nothing {
  claim result

  if viewer.id != viewer.debut.celebrant { return proof_only(true) }
  is_refused = outcome_of(state, viewer, asked) is :refused(_)
  proof_only(is_refused or access.is_after_party(viewer))
}

// Swapping a debut's stored wishes for any others changes none of those replies or refusals, nor
// how the debut is shown, except to its host.
pub fn wishes_change_no_reply(
  edit state: State,
  accounts: Members,
  caller: http.SignedIn<Text>,
  asked: Read,
  debut_id: Str,
  now: Moment,
  other: Wishes,
) -> ProofOnly<Bool> fails nothing {
  claim result

  earlier = access.viewer_for(state, caller, debut_id, now) catch _ { return proof_only(true) }
  is_host = caller.id == earlier.debut.host
  before = (outcome_of(state, earlier, asked), debut_routes.view(earlier, accounts))
  state.debuts.put(debut_id, Debut { ..earlier.debut, wishes: other })

  later = access.viewer_for(state, caller, debut_id, now) catch _ { return proof_only(false) }
  after = (outcome_of(state, later, asked), debut_routes.view(later, accounts))
  proof_only(identical(before, after) or is_host)
}
