// Finds an upload that's waiting for a lead to activate its stack again. This reads packs as they
// are now, so a game server mustn't be told what it finds.
import ./history { Release }
import ./sheets
import ./state { State }

// The highest of the release's packs that's waiting at `path`.
pub fn pack_at(state: State, realm: Str, active: Release, path: Str) -> Text? {
  id = active.tree_in(realm)
  served = sheets.file_at(state, id, path)
  copy active.packs.last_where(pack => {
    state.entries.get((pack, path)) is some(:file(upload))
      and served?.asset.file.sha256 != upload.file.sha256
      and sheets.hidden_at(state, id, path, pack) is none
  })
}
