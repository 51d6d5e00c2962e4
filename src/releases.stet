// The routes for a realm's history. Any member may look, and only a lead may drop a release.
import error
import json { Json }
import server/http { Request, Response, SignedIn }
import server/verbs { Verbs }
import ./accounts { Lead }
import ./history { Release }
import ./requests
import ./state { database, State }
import ./sweep

pub fn add_routes(edit router: http.Router<Text>) {
  router.read("GET /realms/:realm/releases", list)
  router.with(requests.whole_tree, group => {
    group.write("DELETE /realms/:realm/releases/:version", withdraw)
  })
}

data ReleaseView {
  version: Text,
  packs: List<Text>,
  files: Int,
  made_at: Moment?,
  made_by: Text?,
  restored_from: Text?,
}

data ReleaseList is Json { releases: List<ReleaseView> }

fn view_of(state: State, realm: Str, release: Release) -> ReleaseView {
  ReleaseView {
    version: release.version,
    packs: release.packs,
    files: history.count_files(state, realm, release),
    made_at: release.made_at,
    made_by: release.made_by,
    restored_from: release.restored_from,
  }
}

fn list(_: SignedIn<Text>, request: Request, realm: Str) -> ReleaseList {
  database.read(request, state => {
    kept = error.found(state.realms.get(realm)).releases
    ReleaseList { releases: kept.map(release => view_of(state, realm, release)) }
  })
}

fn withdraw(lead: Lead, request: Request, realm: Str, version: Str) -> Response {
  reply = database.write(request, lead, (state, _) => {
    history.withdraw(edit state, realm, version)
    http.empty(204)
  })

  sweep.finish(realm)
  reply
}
