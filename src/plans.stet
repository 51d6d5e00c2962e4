// Makes a lead's choice active, in two steps. A plan is made outside any change to the store, since
// combining a stack is slow, and the store drops a change that holds other writers up for 10 s. The
// change then carries the plan out.
import error
import ./activation { Combined }
import ./choices { Stack }
import ./fingerprints
import ./history { Release, Stamp }
import ./restoration
import ./state { State }
import ./tree { Flaw }

// A restore has no slow part, so its plan is just the release's version.
pub type Plan = activate(packs: Stack, attempt: Attempt) | restore(Text)

// What came of combining a stack. A refusal is kept for the change to give, so that a repeat with
// an idempotency key gets its first reply.
pub type Attempt = sound(Frozen<Combined>) | flawed(Flaw) | refused(error.Error)

pub fn for_stack(state: State, packs: Stack) -> Plan {
  combined = activation.combine(state, packs) catch e {
    return match e {
      Flaw(flaw) => :activate(packs, :flawed(flaw))
      error.Error(refusal) => :activate(packs, :refused(refusal))
    }
  }

  :activate(packs, :sound(Frozen.of(combined)))
}

// Returns the release that's now active. A missing realm is refused first, then a stale
// `fingerprint`, and then the stack or the release itself.
pub fn carry_out(
  edit state: State,
  realm: Str,
  plan: Plan,
  fingerprint: Text?,
  stamp: Stamp,
) -> Release {
  active = history.active(state, realm)
  match plan {
    :activate(packs, attempt) => {
      fingerprints.check(fingerprint, fingerprints.of_stack(state, active, packs))
      match attempt {
        :sound(earlier) => activation.activate(edit state, realm, packs, earlier.value, stamp)
        :flawed(flaw) => fail flaw
        :refused(refusal) => fail refusal
      }
    }
    :restore(version) => {
      fingerprints.check(fingerprint, fingerprints.of_release(active, version))
      restoration.restore(edit state, realm, version, stamp)
    }
  }
}
