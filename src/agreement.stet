// Proves that an activation or a restore does just what its preview said. Nothing calls this code.
import error
import ./activation
import ./history { Stamp }
import ./preview { Paging, Preview }
import ./realms { NewStack, Stack }
import ./sheets
import ./state { State }
import ./tree { Flaw }

type Verdict = accepted | flawed(Flaw) | refused(error.Error)

fn previewed(state: State, realm: Str, packs: Stack, paging: Paging) -> (Verdict, Preview?) {
  seen = preview.of_stack(state, realm, packs, paging) catch e {
    return match e {
      Flaw(flaw) => (:flawed(flaw), none)
      error.Error(refusal) => (:refused(refusal), none)
    }
  }

  (:accepted, seen)
}

// The fingerprint that a lead sends. For a later page it's the first page's, which its `from` has,
// so that page is refused just when activating with the first one's would be.
fn fingerprint_sent(paging: Paging, seen: Preview?, sends_fingerprint: Bool) -> Text? {
  if paging.from is some(from) { return from.fingerprint }
  if sends_fingerprint { copy seen?.fingerprint } else { none }
}

// Makes the route's two calls, each with the state that it would be given.
fn activated(
  at_read: State,
  edit at_write: State,
  realm: Str,
  new: NewStack,
  stamp: Stamp,
) -> Verdict {
  // No writer waits while unedited packs are combined.
  claim if activation.has_same_packs(at_read, old at_write, new.packs) {
    after realms.try_stack returned _ { tree.combine never called }
  }

  attempt = realms.try_stack(at_read, new.packs)
  _ = realms.change_stack(edit at_write, realm, new, attempt, stamp) catch e {
    return match e {
      Flaw(flaw) => :flawed(flaw)
      error.Error(refusal) => :refused(refusal)
    }
  }

  :accepted
}

// Both give the same refusal, or both accept and the realm then serves what was previewed. That's
// so with the preview's fingerprint or without it, and whatever changes between the three steps,
// apart from the packs and this realm.
pub fn activation_agrees_with_preview(
  at_preview: State,
  edit at_read: State,
  edit at_write: State,
  realm: Str,
  packs: Stack,
  paging: Paging,
  sends_fingerprint: Bool,
  stamp: Stamp,
) -> ProofOnly<Bool> fails nothing {
  require at_write.realms.get(realm) == at_preview.realms.get(realm)
  claim result

  (at_read.packs, at_read.entries) = (copy at_preview.packs, copy at_preview.entries)
  (at_write.packs, at_write.entries) = (copy at_preview.packs, copy at_preview.entries)
  (expected, seen) = previewed(at_preview, realm, packs, paging)
  new = NewStack { packs, fingerprint: fingerprint_sent(paging, seen, sends_fingerprint) }

  verdict = activated(at_read, edit at_write, realm, new, stamp)
  shown = seen else return proof_only(identical(verdict, expected))
  combined = activation.combine(at_preview, new.packs) catch _ { return proof_only(false) }
  active = history.active(at_write, realm) catch _ { return proof_only(false) }
  proof_only(
    verdict is :accepted
      and sheets.holds_just(at_write, active.tree_in(realm), combined.tree)
      and preview.came_true(at_write, active.tree_in(realm), shown)
  )
}

// The same for a restore, whatever has happened to the packs since its preview.
pub fn restore_agrees_with_preview(
  edit state: State,
  later: State,
  realm: Str,
  version: Str,
  paging: Paging,
  sends_fingerprint: Bool,
  stamp: Stamp,
) -> ProofOnly<Bool> fails nothing {
  claim result

  (expected, seen) = previewed_release(state, realm, version, paging)
  (state.packs, state.entries) = (copy later.packs, copy later.entries)
  fingerprint = fingerprint_sent(paging, seen, sends_fingerprint)
  verdict = restored(edit state, realm, version, fingerprint, stamp)
  shown = seen else return proof_only(identical(verdict, expected))
  active = history.active(state, realm) catch _ { return proof_only(false) }
  proof_only(verdict is :accepted and preview.came_true(state, active.tree_in(realm), shown))
}

fn previewed_release(
  state: State,
  realm: Str,
  version: Str,
  paging: Paging,
) -> (Verdict, Preview?) {
  seen = preview.of_release(state, realm, version, paging) catch e {
    return match e {
      Flaw(flaw) => (:flawed(flaw), none)
      error.Error(refusal) => (:refused(refusal), none)
    }
  }

  (:accepted, seen)
}

fn restored(
  edit state: State,
  realm: Str,
  version: Str,
  fingerprint: Text?,
  stamp: Stamp,
) -> Verdict {
  _ = realms.go_back(edit state, realm, version, fingerprint, stamp) catch e {
    return match e {
      Flaw(flaw) => :flawed(flaw)
      error.Error(refusal) => :refused(refusal)
    }
  }

  :accepted
}
