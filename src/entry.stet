// What a pack holds at one path.
import json { Json }
import server/attachments

pub data Asset { file: attachments.File, uploaded_at: Moment }

pub type Entry = | file(Asset)

pub type Kind = | file
pub Kind is Json

pub fn Entry.kind(self) -> Kind {
  match self {
    :file(_) => :file
  }
}
