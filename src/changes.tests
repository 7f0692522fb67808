// Helpers for the tests that edit a State directly, and ask its rules about the change.
import server/saved_state
import ./state { State }

// Returns whether the rules let `user_id` make this edit.
pub fn is_allowed(before: State, user_id: Str, make_edit: fn(edit State)) -> Bool {
  is_allowed_at(Moment.epoch(), before, user_id, make_edit)
}

pub fn is_allowed_at(now: Moment, before: State, user_id: Str, make_edit: fn(edit State)) -> Bool {
  var after = copy before, tx = saved_state.fake_tx(user_id, now)
  make_edit(edit after)
  saved_state.run_rules(before, after, edit tx)
  tx.broken_rule is none
}
