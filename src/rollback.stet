// Makes a kept release active again. The new release shares its sheets, so no row is copied.
import codec
import error
import sha256
import ./history { Release, Stamp }
import ./sheets
import ./state { State }
import ./tree

// Returns the release, or fails with the reason that it can't be restored.
pub fn restorable(state: State, realm: Str, version: Str) -> Release {
  release = history.find(state, realm, version)
    else fail error.new(422, "The realm doesn't keep that release.", code: "unknown_release")

  // Its aliases were checked when it was made, but in older data its names weren't.
  tree.check_names(sheets.served_paths(state, release.tree_in(realm)).map(path => path[..]))
  release
}

pub fn restore(edit state: State, realm: Str, version: Str, stamp: Stamp) -> Release {
  restored = Release {
    ..restorable(state, realm, version),
    version: stamp.version,
    made_at: stamp.made_at,
    made_by: stamp.made_by,
    restored_from: version,
  }

  history.add(edit state, realm, restored)
  restored
}

// Identifies all that a restore's preview depends on. The word keeps it apart from any stack's.
pub fn fingerprint(active: Release, version: Str) -> Text {
  codec.hex(sha256.sha256("restore {active.version} {version}"))
}
