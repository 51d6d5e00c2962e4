// Proves that an activation or a restore does just what its preview said. Nothing calls this code.
import error
import ./activation
import ./choices { Stack }
import ./history { Release, Stamp }
import ./paging { PageSize }
import ./plans
import ./preview { Cursor, Preview }
import ./sheets
import ./state { State }
import ./tree { Flaw }

type Verdict = accepted | flawed(Flaw) | refused(error.Error)

// How a step ended, and its result if it was accepted. It's inline so that a proof can follow what
// the step edits.
inline fn verdict_of<T: Copy + Owned>(step: fn() -> T fails Flaw | error.Error) -> (Verdict, T?) {
  made = step() catch e {
    return match e {
      Flaw(flaw) => (:flawed(flaw), none)
      error.Error(refusal) => (:refused(refusal), none)
    }
  }

  (:accepted, made)
}

// The fingerprint that a lead sends. For a later page it's the first page's, which its `from` has,
// so that page is refused just when activating with the first one's would be.
fn fingerprint_sent(from: Cursor?, seen: Preview?, sends_fingerprint: Bool) -> Text? {
  if from is some(cursor) { return cursor.fingerprint }
  if sends_fingerprint { copy seen?.fingerprint } else { none }
}

// Makes the route's two calls, each with the state that it would be given.
fn plan_and_carry_out(
  at_read: State,
  edit at_write: State,
  realm: Str,
  packs: Stack,
  fingerprint: Text?,
  stamp: Stamp,
) -> Release {
  // No writer waits while unedited packs are combined.
  claim if activation.has_same_packs(at_read, old at_write, packs) {
    after plans.for_stack returned _ { tree.combine never called }
  }

  plan = plans.for_stack(at_read, packs)
  plans.carry_out(edit at_write, realm, plan, fingerprint, stamp)
}

// Both give the same refusal, or both accept and the realm then serves what was previewed. That's
// so with the preview's fingerprint or without it, and whatever changes between the three steps,
// apart from the packs and this realm.
pub fn activation_agrees_with_preview(
  at_preview: State,
  edit at_read: State,
  edit at_write: State,
  realm: Str,
  packs: Stack,
  from: Cursor?,
  limit: PageSize,
  sends_fingerprint: Bool,
  stamp: Stamp,
) -> ProofOnly<Bool> fails nothing {
  require at_write.realms.get(realm) == at_preview.realms.get(realm)
  claim result

  (at_read.packs, at_read.entries) = (copy at_preview.packs, copy at_preview.entries)
  (at_write.packs, at_write.entries) = (copy at_preview.packs, copy at_preview.entries)
  (expected, seen) = verdict_of(() => preview.of_stack(at_preview, realm, packs, from, limit))
  fingerprint = fingerprint_sent(from, seen, sends_fingerprint)
  (verdict, _) =
    verdict_of(() => plan_and_carry_out(at_read, edit at_write, realm, packs, fingerprint, stamp))
  shown = seen else return proof_only(identical(verdict, expected))
  combined = activation.combine(at_preview, packs) catch _ { return proof_only(false) }
  active = history.active(at_write, realm) catch _ { return proof_only(false) }
  proof_only(
    verdict is :accepted
      and sheets.holds_just(at_write, active.tree_in(realm), combined.tree)
      and preview.came_true(at_write, active.tree_in(realm), shown)
  )
}

// The same for a restore, whatever has happened to the packs since its preview.
pub fn restore_agrees_with_preview(
  edit state: State,
  later: State,
  realm: Str,
  version: Str,
  from: Cursor?,
  limit: PageSize,
  sends_fingerprint: Bool,
  stamp: Stamp,
) -> ProofOnly<Bool> fails nothing {
  claim result

  (expected, seen) = verdict_of(() => preview.of_release(state, realm, version, from, limit))
  (state.packs, state.entries) = (copy later.packs, copy later.entries)
  fingerprint = fingerprint_sent(from, seen, sends_fingerprint)
  (verdict, _) =
    verdict_of(() => plans.carry_out(edit state, realm, :restore(version), fingerprint, stamp))
  shown = seen else return proof_only(identical(verdict, expected))
  active = history.active(state, realm) catch _ { return proof_only(false) }
  proof_only(verdict is :accepted and preview.came_true(state, active.tree_in(realm), shown))
}
