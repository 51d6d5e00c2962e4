// A fingerprint identifies all that a preview depends on. A lead sends it back with a later page,
// an activation or a restore, which is refused if the preview is no longer exact. In JSON it's the
// field `preview`.
import codec
import error
import sha256
import ./history { Release }
import ./state { State }

const sha256_bytes = 32

// No version is ever used twice, so it stands for its pack or realm too.
pub fn of_stack(state: State, active: Release, packs: [Text]) -> Text {
  versions = packs.map(pack => state.packs.get(pack)?.version else "missing")
  codec.hex(sha256.sha256("{active.version} {versions.join(" ")}"))
}

// The word "restore" keeps this apart from any stack's.
pub fn of_release(active: Release, version: Str) -> Text {
  codec.hex(sha256.sha256("restore {active.version} {version}"))
}

pub fn is_well_formed(text: Str) -> Bool { codec.from_hex(text)?.size == sha256_bytes }

// A lead doesn't have to send one.
pub fn check(sent: Text?, current: Str) {
  if sent is some(seen) and seen != current {
    fail error.conflict(
      "That preview is out of date, or is of another stack.",
      code: "stale_preview",
    )
  }
}
