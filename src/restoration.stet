// Makes a kept release active again. The new release shares its sheets, so no row is copied.
import error
import ./history { Release, Stamp }
import ./paths
import ./sheets { TreeId }
import ./state { State }
import ./tree

spec fn has_file_within(state: State, id: TreeId, place: Str) -> Bool {
  any path: Text {
    sheets.served_row(state, id, path) is not none and paths.is_within(path, place)
  }
}

spec fn has_clash(state: State, id: TreeId) -> Bool {
  any one: Text {
    any other: Text {
      has_file_within(state, id, one)
        and has_file_within(state, id, other)
        and paths.clash(one, other)
    }
  }
}

// `restored` has the stack and the very rows of the kept release that it names, which has no clash.
pub spec fn is_restored(before: State, realm: Str, restored: Release) -> Bool {
  any source: Release {
    before.keeps(realm, source)
      and restored.restored_from == source.version
      and restored.packs == source.packs
      and restored.tree_in(realm) == source.tree_in(realm)
      and not has_clash(before, source.tree_in(realm))
  }
}

// Returns the release, or fails with the reason that it can't be restored.
pub fn restorable(state: State, realm: Str, version: Str) -> Release {
  claim if succeeds {
    state.keeps(realm, result)
      and result.version == version
      and not has_clash(state, result.tree_in(realm))
  }

  claim if history.find(state, realm, version) returns some(found) {
    succeeds or has_clash(state, found.tree_in(realm))
  }

  release = history.find(state, realm, version)
    else fail error.new(422, "The realm doesn't keep that release.", code: "unknown_release")

  // Its aliases were checked when it was made, but in older data its names weren't.
  tree.check_names(sheets.served_paths(state, release.tree_in(realm)).map(path => path[..]))
  release
}

pub fn restore(edit state: State, realm: Str, version: Str, stamp: Stamp) -> Release {
  claim if succeeds {
    is_restored(old state, realm, result)
      and result.restored_from == version
      and state.realms.row(realm)?.active() == result
  }

  claim if fails { identical(state, old state) }

  restored = Release {
    ..restorable(state, realm, version),
    version: stamp.version,
    made_at: stamp.made_at,
    made_by: stamp.made_by,
    restored_from: version,
  }

  history.add(edit state, realm, restored)
  restored
}
