// Finds an upload that's waiting for a lead to activate its stack again. This reads packs as they
// are now, so a game server mustn't be told what it finds.
import ./activation
import ./history { Release }
import ./sheets { hidden_row, served_row, TreeId }
import ./state { State }

// The pack now holds a file at `path`, and the tree neither serves those bytes there nor notes an
// entry of that pack as hidden there.
spec fn is_waiting(state: State, id: TreeId, pack: Str, path: Str) -> Bool {
  state.entries.row((pack, path)) is some(:file(upload))
    and not (served_row(state, id, path) is some(file)
      and file.asset.file.sha256 == upload.file.sha256)
    and hidden_row(state, id, path, pack) is none
}

// `found` is the highest of `packs` that's waiting at `path`, and is none only if none is.
pub spec fn is_highest(state: State, id: TreeId, packs: [Text], path: Str, found: Text?) -> Bool {
  match found {
    none => every pack in packs { not is_waiting(state, id, pack, path) }
    some(named) => any level in 0..packs.size {
      packs[level] == named
        and is_waiting(state, id, named, path)
        and every higher in level + 1..packs.size { not is_waiting(state, id, packs[higher], path) }
    }
  }
}

// The highest of the release's packs that's waiting at `path`.
pub fn pack_at(state: State, realm: Str, active: Release, path: Str) -> Text? {
  claim is_highest(state, active.tree_in(realm), active.packs, path, result)

  id = active.tree_in(realm)
  served = sheets.file_at(state, id, path)
  copy active.packs.last_where(pack => {
    state.entries.get((pack, path)) is some(:file(upload))
      and served?.asset.file.sha256 != upload.file.sha256
      and sheets.hidden_at(state, id, path, pack) is none
  })
}

// An activation leaves nothing waiting, for as long as its packs hold what they did `before` it.
// `activation.activate` gives `is_activated` even if it makes no release, and the rules in
// realm_rules.stet keep the tree's rows.
pub proof fn none_after_activation(
  before: State,
  now: State,
  realm: Str,
  active: Release,
  path: Str,
) {
  require activation.is_activated(before, now, active.tree_in(realm), active.packs)
  require activation.has_same_packs(before, now, active.packs)
  claim pack_at(now, realm, active, path) is none
}
