// What a pack holds at one path.
import json { Json }
import server/attachments
import ./paths { AssetPath }

pub data Asset { file: attachments.File, uploaded_at: Moment }

// Every entry hides whatever lower packs have at its path, or inside it.
pub type Entry =
  | file(Asset)
  | remove            // Puts nothing in its place.
  | replace           // Makes the path a folder that starts afresh with this pack's entries.
  | alias(AssetPath)  // Shows the file or folder that the combined tree has at another path.

pub type Kind = file | remove | replace | alias
pub Kind is Json

pub fn Entry.kind(self) -> Kind {
  match self {
    :file(_) => :file
    :remove => :remove
    :replace => :replace
    :alias(_) => :alias
  }
}
