// The rules on realms, their releases and the rows that those are stored in. `State.rules` also
// proves the two spec functions at the end, and that no kept release's rows change.
import server/saved_state { Tx }
import ./activation
import ./history { Release }
import ./restoration
import ./sheets
import ./state { is_later, is_lead, State }

pub fn enforce(before: State, after: State, edit tx: Tx) {
  is_untouched = realms_are_untouched(before, after)
  kept_only_leads = tx.keeps_rule("only a lead changes a realm", is_lead(tx) or is_untouched)
  proved require kept_only_leads

  // A lead owns packs too, and their edits wait for an activation as anyone's do.
  kept_apart = tx.keeps_rule(
    "a change to a pack leaves every realm alone",
    packs_are_untouched(before, after) or is_untouched,
  )
  proved require kept_apart

  kept_rows = tx.keeps_rule(
    "a release's rows are written with it, and stay while it's kept",
    rows_are_fixed(before, after),
  )
  proved require kept_rows

  kept_releases =
    tx.keeps_rule("only the active release can be new", releases_are_fixed(before, after))
  proved require kept_releases

  // This one is checked, but not proved.
  tx.guard_rule("a new release gets a later version", releases_are_noted(before, after))

  kept_swept = tx.keeps_rule(
    "a dropped release's rows are swept up",
    sweeps_start(before, after) and sweeps_finish(before, after),
  )
  proved require kept_swept
}

// Removing a row doesn't count, since the sweep does that on nobody's behalf. It's `rows_are_fixed`
// that keeps the rows which a release still reads.
fn realms_are_untouched(before: State, after: State) -> Bool {
  after.realms.all_changes(before.realms, (_, _, _) => false)
    and after.served.all_changes(before.served, (_, _, row) => row is none)
    and after.hidden.all_changes(before.hidden, (_, _, row) => row is none)
    and after.patched.all_changes(before.patched, (_, _, row) => row is none)
}

fn packs_are_untouched(before: State, after: State) -> Bool {
  after.packs.all_changes(before.packs, (_, _, _) => false)
    and after.entries.all_changes(before.entries, (_, _, _) => false)
}

// A sheet that's in use may only lose a file that all of its releases have patched over. This is
// inline because the proof that a sweep keeps it isn't found otherwise.
inline fn rows_are_fixed(before: State, after: State) -> Bool {
  after.served.all_changes(before.served, ((sheet, path), _, row) => {
    may_change_row(before, after, sheet, is_removed: row is none)
      or (row is none and not sheets.is_read(before, sheet, path))
  })
    and after.hidden.all_changes(before.hidden, ((sheet, _, _), _, row) => {
      may_change_row(before, after, sheet, is_removed: row is none)
    })
    and after.patched.all_changes(before.patched, ((sheet, _), _, row) => {
      may_change_row(before, after, sheet, is_removed: row is none)
    })
}

fn may_change_row(before: State, after: State, sheet: Str, is_removed: Bool) -> Bool {
  not sheets.is_used(before, sheet) and (is_removed or sheets.is_used(after, sheet))
}

fn releases_are_fixed(before: State, after: State) -> Bool {
  after.realms.all_changes(before.realms, (_, was, now) => {
    realm = now else return true
    realm.releases[1..].all(release => was?.releases.has(release) == true)
  })
}

// `?version=` and stale previews depend on this.
fn releases_are_noted(before: State, after: State) -> Bool {
  after.realms.all_changes(before.realms, (_, was, now) => {
    was?.active() == now?.active() or is_later(was?.active().version, now?.active().version)
  })
}

// Otherwise a dropped release's files would never be freed.
fn sweeps_start(before: State, after: State) -> Bool {
  after.realms.all_changes(before.realms, (name, _, _) => {
    kept = history.releases_of(after, name)
    history.releases_of(before, name).all(release => {
      id = release.tree_in(name)
      kept.has(release)
        or (after.sweeps.has((name, id.base)) and after.sweeps.has((name, id.patch)))
    })
  })
}

fn sweeps_finish(before: State, after: State) -> Bool {
  after.sweeps.all_changes(before.sweeps, ((_, sheet), _, due) => {
    due is not none or sheets.is_used(after, sheet) or sheets.is_blank(after, sheet)
  })
}

// A release is made from its stack's tree, or from a kept release. So no route can make a stack
// active whose aliases loop or dangle, or whose names clash.
pub spec fn releases_are_activated_or_restored(before: State, after: State) -> Bool {
  every name: Text {
    every release: Release {
      if after.keeps(name, release) and not before.keeps(name, release) {
        activation.is_activated(before, after, release.tree_in(name), release.packs)
          or restoration.is_restored(before, name, release)
      }
    }
  }
}

// Only a restore may use up a realm's history on a release that changes nothing.
pub spec fn activations_change_something(before: State, after: State) -> Bool {
  every name: Text {
    every release: Release {
      if after.keeps(name, release) and not before.keeps(name, release) {
        release.restored_from is not none
          or not activation.changes_nothing(before, after, name, release)
      }
    }
  }
}
