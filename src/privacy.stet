// Proves that unreleased work makes no difference to what a game server is sent. Nothing calls this
// code.
import error
import ./browse { ChangesView, Download, FolderView }
import ./history
import ./listing { Wanted }
import ./origin { Origin }
import ./paging { PageSize }
import ./sheets { served_row }
import ./state { State }

// Each route that a key may use. Add a case for each new one.
pub type Read =
  | tree(Wanted)
  | file(Text)
  | origin(Text)
  | changes(since: Text, from_path: Text, limit: PageSize)

type Outcome =
  | folder(FolderView)
  | file(Download)
  | origin(Origin)
  | changes(ChangesView)
  | refused(error.Error)

fn outcome_of(state: State, realm: Str, version: Text?, asked: Read) -> Outcome {
  reply_to(state, realm, version, asked) catch refusal { :refused(refusal) }
}

fn reply_to(state: State, realm: Str, version: Text?, asked: Read) -> Outcome {
  match asked {
    :tree(wanted) => :folder(browse.folder_reply(state, realm, version, wanted))
    :file(path) => :file(browse.file_reply(state, realm, version, path, is_member: false))
    :origin(path) => :origin(browse.origin_reply(state, realm, version, path))
    :changes(since, from_path, limit) =>
      :changes(browse.changes_reply(state, realm, version, since, from_path, limit))
  }
}

// Each reply and each refusal is the same, whatever packs there are and whatever is in them.
pub fn packs_change_no_reply(
  edit state: State,
  other: State,
  realm: Str,
  version: Text?,
  asked: Read,
) -> ProofOnly<Bool> fails nothing {
  claim result

  before = outcome_of(state, realm, version, asked)
  state.packs = copy other.packs
  state.entries = copy other.entries
  after = outcome_of(state, realm, version, asked)
  proof_only(identical(before, after))
}

// A download is the same, whatever the other realms are and whatever they serve.
pub proof fn other_realms_change_no_download(
  one: State,
  other: State,
  realm: Str,
  version: Text?,
  path: Text,
) {
  require one.realms.row(realm) == other.realms.row(realm)
  require every release in history.releases_of(one, realm) {
    identical(
      served_row(one, release.tree_in(realm), path),
      served_row(other, release.tree_in(realm), path),
    )
  }

  claim identical(
    outcome_of(one, realm, version, :file(path)),
    outcome_of(other, realm, version, :file(path)),
  )
}

// Apart from `waiting_in`, a member's download is a game server's, so the claims above cover it
// too.
pub proof fn header_changes_no_download(state: State, realm: Str, version: Text?, path: Text) {
  claim identical(
    members_without_header(state, realm, version, path),
    outcome_of(state, realm, version, :file(path)),
  )
}

fn members_without_header(state: State, realm: Str, version: Text?, path: Str) -> Outcome {
  reply = browse.file_reply(state, realm, version, path, is_member: true) catch refusal {
    return :refused(refusal)
  }

  :file(Download { ..reply, waiting_in: none })
}
