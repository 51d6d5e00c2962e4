// What a lead previews or makes active: a stack to activate, or a kept release to restore.
import error

// The names of a stack's packs, from the bottom up.
pub type Stack = List<Text> where it.size <= 256, "can have up to 256 packs"

pub type Choice = stack(Stack) | release(Text)

// A request's body has to have just one of these two fields.
pub fn from_fields(packs: Stack?, release: Text?) -> Choice {
  version = release else return :stack(error.check_field("packs", packs, "is needed"))
  if packs is not none {
    fail error.bad_request("Send either packs or a release, and not both.")
  }

  :release(version)
}
