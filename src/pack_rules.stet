// The rules on packs and their entries.
import server/saved_state { Tx }
import ./paths
import ./state { is_later, is_lead, State }

pub fn enforce(before: State, after: State, edit tx: Tx) {
  kept_own_packs = tx.keeps_rule(
    "only its owner changes a pack, and only a lead hands it over",
    only_own_packs(before, after, tx),
  )
  proved require kept_own_packs

  kept_used_packs =
    tx.keeps_rule("a pack in an active stack isn't deleted", used_packs_stay(before, after))
  proved require kept_used_packs

  kept_fresh_names = tx.keeps_rule(
    "no new pack has a name that a kept release lists",
    names_are_fresh(before, after),
  )
  proved require kept_fresh_names

  kept_own_entries =
    tx.keeps_rule("only its owner changes what's in a pack", only_own_entries(before, after, tx))
  proved require kept_own_entries

  kept_savable_paths = tx.keeps_rule(
    "no file or alias is put where Windows can't save it",
    paths_are_savable(before, after),
  )
  proved require kept_savable_paths

  kept_whole = tx.keeps_rule("a deleted pack leaves nothing behind", packs_go_whole(before, after))
  proved require kept_whole

  // This one is checked, but not proved.
  tx.guard_rule("an edited pack gets a later version", edits_are_noted(before, after))
}

fn only_own_packs(before: State, after: State, tx: Tx) -> Bool {
  after.packs.all_changes(before.packs, (_, old_pack, new_pack) => {
    is_handover = old_pack?.version == new_pack?.version
    if is_handover {
      is_lead(tx)
    } else {
      [old_pack, new_pack].all(pack => pack is none or pack?.owner == tx.user_id)
    }
  })
}

fn used_packs_stay(before: State, after: State) -> Bool {
  after.packs.all_changes(
    before.packs,
    (name, _, pack) => pack is not none or not after.is_in_use(name),
  )
}

// Otherwise a new pack would pass for the one that the release was made from.
fn names_are_fresh(before: State, after: State) -> Bool {
  after.packs.all_changes(
    before.packs,
    (name, old_pack, _) => old_pack is not none or not before.is_released(name),
  )
}

fn only_own_entries(before: State, after: State, tx: Tx) -> Bool {
  after.entries.all_changes(before.entries, ((pack, _), _, _) => before.is_owner(tx.user_id, pack))
}

// This leaves alone the entries that were stored before the rule was made.
fn paths_are_savable(before: State, after: State) -> Bool {
  after.entries.all_changes(before.entries, ((_, path), _, entry) => {
    entry is not some(:file(_) | :alias(_)) or paths.why_unsavable(path) is none
  })
}

// Otherwise the next pack of that name would start with a deleted one's entries.
fn packs_go_whole(before: State, after: State) -> Bool {
  after.packs.all_changes(
    before.packs,
    (name, _, pack) => pack is not none or after.entries.count_under(name) == 0,
  )
}

// Otherwise a preview from before the edit could still be accepted.
fn edits_are_noted(before: State, after: State) -> Bool {
  after.entries.all_changes(
    before.entries,
    ((pack, _), _, _) => is_later(before.packs.get(pack)?.version, after.packs.get(pack)?.version),
  )
}
