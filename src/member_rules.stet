// The rule on members. server/members keeps the accounts themselves, and has its own.
import server/saved_state { Tx }
import ./state { is_lead, State }

pub fn enforce(before: State, after: State, edit tx: Tx) {
  // This one is checked, but not proved.
  tx.guard_rule(
    "who added a member is noted by that lead, and never changes",
    adders_are_fixed(before, after, tx),
  )
}

// Otherwise a lead could cover up an account that they made.
fn adders_are_fixed(before: State, after: State, tx: Tx) -> Bool {
  after.added_by.all_changes(
    before.added_by,
    (_, was, now) => is_lead(tx) and was is none and now == tx.user_id,
  )
}
