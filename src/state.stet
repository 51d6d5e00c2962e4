// The stored data, and the rules that every change to it has to follow.
import server/saved_state { Tx }
import server/store
import ./accounts { lead_rank }
import ./activation
import ./entry { Entry }
import ./history { Realm, RealmIndexes, Release }
import ./paths
import ./restoration
import ./sheets
import ./sweep
import ./tree { Served }

// `owner` is a member's id. Each edit of its entries gives a pack a new `version`.
pub data Pack { owner: Text, version: Text }

pub type State {
  pub packs: store.Table<Text, Pack> = store.Table(),  // by name
  pub entries: store.Table<(Text, Text), Entry> = store.Table(),  // by pack and path
  pub realms: store.Table<Text, Realm, store.InMemory, RealmIndexes> = store.Table(),  // by name
  pub served: sheets.Rows<Served> = store.Table(),
  pub hidden: sheets.HiddenRows = store.Table(),
  pub patched: sheets.Rows<()> = store.Table(),  // the paths where a patch replaces its base
  pub sweeps: sweep.Sweeps = store.Table(),
  pub added_by: store.Table<Text, Text> = store.Table(),  // a lead's id, by the member's
}

pub State is store.Tables

pub const database = saved_state.Database<State>.new()

pub fn State.is_owner(self, member_id: Str, pack: Str) -> Bool {
  // The rules and the routes both call this, so only this claim would notice a mistake in it.
  claim result == (@packs.row(pack) is some(row) and row.owner == member_id)

  @packs.get(pack)?.owner == member_id
}

pub fn State.is_in_use(self, pack: Str) -> Bool {
  // The same goes for this one.
  claim result == any name: Text {
    @realms.row(name) is some(realm) and realm.releases[0].packs.has(pack)
  }

  @realms.all().values().any(realm => realm.active().packs.has(pack))
}

// Whether any kept release has this name in its stack, even if the pack has been deleted.
pub fn State.is_released(self, pack: Str) -> Bool {
  claim result == any name: Text {
    @realms.row(name) is some(realm) and any release in realm.releases { release.packs.has(pack) }
  }

  @realms.all().values().any(realm => realm.releases.any(release => release.packs.has(pack)))
}

pub State is saved_state.Stored {
  keeps_members = true
  keeps_files = true

  fn rules(before: State, after: State, edit tx: Tx) {
    State { packs, entries, realms, served, hidden, patched, sweeps, added_by } = after
    is_lead = tx.role >= lead_rank

    only_own_packs = packs.all_changes(before.packs, (_, old_pack, new_pack) => {
      is_handover = old_pack?.version == new_pack?.version
      if is_handover {
        is_lead
      } else {
        [old_pack, new_pack].all(pack => pack is none or pack?.owner == tx.user_id)
      }
    })

    kept_only_own_packs =
      tx.keeps_rule("only its owner changes a pack, and only a lead hands it over", only_own_packs)
    proved require kept_only_own_packs

    used_packs_stay = packs.all_changes(
      before.packs,
      (name, _, pack) => pack is not none or not after.is_in_use(name),
    )
    kept_used_packs_stay = tx.keeps_rule("a pack in an active stack isn't deleted", used_packs_stay)
    proved require kept_used_packs_stay

    // Otherwise it would pass for the pack that the release was made from.
    names_are_fresh = packs.all_changes(
      before.packs,
      (name, old_pack, _) => old_pack is not none or not before.is_released(name),
    )
    kept_names_are_fresh =
      tx.keeps_rule("no new pack has a name that a kept release lists", names_are_fresh)
    proved require kept_names_are_fresh

    only_own_entries =
      entries.all_changes(before.entries, ((pack, _), _, _) => before.is_owner(tx.user_id, pack))
    kept_only_own_entries =
      tx.keeps_rule("only its owner changes what's in a pack", only_own_entries)
    proved require kept_only_own_entries

    // This leaves alone the entries that were stored before the rule was made.
    paths_are_savable = entries.all_changes(before.entries, ((_, path), _, entry) => {
      entry is not some(:file(_) | :alias(_)) or paths.why_unsavable(path) is none
    })

    kept_paths_are_savable =
      tx.keeps_rule("no file or alias is put where Windows can't save it", paths_are_savable)
    proved require kept_paths_are_savable

    // Otherwise a preview from before the edit could still be accepted.
    edits_are_noted = entries.all_changes(
      before.entries,
      ((pack, _), _, _) => is_later(before.packs.get(pack)?.version, packs.get(pack)?.version),
    )
    tx.guard_rule("an edited pack gets a later version", edits_are_noted)

    // Anyone may sweep up the rows that no release reads. A later rule keeps the others.
    realms_are_untouched = realms.all_changes(before.realms, (_, _, _) => false)
      and served.all_changes(before.served, (_, _, row) => row is none)
      and hidden.all_changes(before.hidden, (_, _, row) => row is none)
      and patched.all_changes(before.patched, (_, _, row) => row is none)
    kept_only_leads = tx.keeps_rule("only a lead changes a realm", is_lead or realms_are_untouched)
    proved require kept_only_leads

    // A lead owns packs too, and their edits wait for an activation as anyone's do.
    packs_are_untouched = packs.all_changes(before.packs, (_, _, _) => false)
      and entries.all_changes(before.entries, (_, _, _) => false)
    kept_apart = tx.keeps_rule(
      "a change to a pack leaves every realm alone",
      packs_are_untouched or realms_are_untouched,
    )
    proved require kept_apart

    rows_are_fixed = served.all_changes(before.served, ((sheet, path), _, row) => {
      may_change_row(before, after, sheet, is_removed: row is none)
        or (row is none and not sheets.is_read(before, sheet, path))
    })
      and hidden.all_changes(before.hidden, ((sheet, _, _), _, row) => {
        may_change_row(before, after, sheet, is_removed: row is none)
      })
      and patched.all_changes(before.patched, ((sheet, _), _, row) => {
        may_change_row(before, after, sheet, is_removed: row is none)
      })

    kept_rows_are_fixed = tx.keeps_rule(
      "a release's rows are written with it, and stay while it's kept",
      rows_are_fixed,
    )
    proved require kept_rows_are_fixed

    releases_are_fixed = realms.all_changes(before.realms, (_, was, now) => {
      realm = now else return true
      realm.releases[1..].all(release => was?.releases.has(release) == true)
    })

    kept_releases_are_fixed =
      tx.keeps_rule("only the active release can be new", releases_are_fixed)
    proved require kept_releases_are_fixed

    // `?version=` and stale previews depend on this.
    stacks_are_noted = realms.all_changes(before.realms, (_, was, now) => {
      was?.active() == now?.active() or is_later(was?.active().version, now?.active().version)
    })

    tx.guard_rule("a new release gets a later version", stacks_are_noted)

    // Otherwise its files would never be freed.
    sweeps_start = realms.all_changes(before.realms, (name, _, _) => {
      kept = history.releases_of(after, name)
      history.releases_of(before, name).all(release => {
        id = release.tree_in(name)
        kept.has(release) or (sweeps.has((name, id.base)) and sweeps.has((name, id.patch)))
      })
    })

    sweeps_finish = sweeps.all_changes(before.sweeps, ((_, sheet), _, due) => {
      due is not none or sheets.is_used(after, sheet) or sheets.is_blank(after, sheet)
    })

    kept_swept =
      tx.keeps_rule("a dropped release's rows are swept up", sweeps_start and sweeps_finish)
    proved require kept_swept

    // Otherwise the next pack of that name would start with them.
    packs_go_whole = packs.all_changes(
      before.packs,
      (name, _, pack) => pack is not none or entries.count_under(name) == 0,
    )
    kept_no_rows_are_left = tx.keeps_rule("a deleted pack leaves nothing behind", packs_go_whole)
    proved require kept_no_rows_are_left

    // Otherwise a lead could cover up an account that they made.
    adders_are_fixed = added_by.all_changes(
      before.added_by,
      (_, was, now) => is_lead and was is none and now == tx.user_id,
    )
    tx.guard_rule("who added a member is noted by that lead, and never changes", adders_are_fixed)

    // These three are proved, and never run.
    if not tx.skips_proof {
      // No route changes what a kept release serves or hides.
      proved require sheets.spares_releases(before, after)

      // No route makes a release but from its stack's tree, or from a kept release. So none can
      // make a stack active whose aliases loop or dangle, or whose names clash.
      proved require every name: Text {
        every release: Release {
          if after.keeps(name, release) and not before.keeps(name, release) {
            activation.is_activated(before, after, release.tree_in(name), release.packs)
              or restoration.is_restored(before, name, release)
          }
        }
      }

      // No route but a restore uses up a realm's history on a release that changes nothing.
      proved require every name: Text {
        every release: Release {
          if after.keeps(name, release) and not before.keeps(name, release) {
            release.restored_from is not none
              or not activation.changes_nothing(before, after, name, release)
          }
        }
      }
    }
  }
}

pub spec fn State.keeps(self, name: Str, release: Release) -> Bool {
  @realms.row(name) is some(realm) and realm.releases.has(release)
}

fn may_change_row(before: State, after: State, sheet: Str, is_removed: Bool) -> Bool {
  not sheets.is_used(before, sheet) and (is_removed or sheets.is_used(after, sheet))
}

// Whether a pack or a realm was made, deleted or given a later version. Each id from `tx.new_id()`
// sorts after all the earlier ones, so this also rules out going back to a version.
fn is_later(old_version: Text?, new_version: Text?) -> Bool {
  match (old_version, new_version) {
    (some(earlier), some(later)) => earlier < later
    (none, none) => false
    else => true
  }
}
