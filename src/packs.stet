// The routes for packs as a whole.
import error
import json { Json }
import server/http { Created, Reply, Request, Response, SignedIn }
import server/members { Members }
import server/verbs { Verbs }
import ./accounts { Lead }
import ./names { Name }
import ./pack_entries
import ./paging { PageQuery }
import ./requests
import ./state { database, Pack, State }

pub fn add_routes(edit router: http.Router<Text>) {
  router.write("POST /packs", create)
  router.read("GET /packs", list)  // queries.stet lists its query.
  router.read("GET /packs/:pack", show)
  router.write("PUT /packs/:pack/owner", hand_over)
  router.with(requests.whole_tree, group => { group.write("DELETE /packs/:pack", delete) })
}

data PackView is Json { name: Text, owner: Text, entries: Int }
data PackPage is Json { packs: List<PackView>, next: Text? }

fn view_of(state: State, members: Members, name: Str, pack: Pack) -> PackView {
  owner = members.get(pack.owner) else panic("members are never removed")
  PackView { name, owner: owner.name, entries: state.entries.count_under(name) }
}

data NewPack is Json { name: Name }

fn create(caller: SignedIn<Text>, request: Request, new: NewPack) -> Response {
  database.write(request, caller, (state, tx) => {
    if state.packs.has(new.name) or state.is_released(new.name) {
      fail error.conflict("That name is in use.", code: "taken")
    }

    version = tx.new_id()
    pack = Pack { owner: tx.user_id, version }
    state.packs.insert(new.name, pack)
    Created(view_of(state, tx.members, new.name, pack)).respond()
  })
}

// Members are read after the packs, so that every owner is among them.
fn list(_: SignedIn<Text>, request: Request, query: PageQuery) -> PackPage {
  (state, members) = (database.state(), database.members())
  request.compute(() => {
    page = state.packs.all().page(
      query.from,
      query.limit,
      (name, pack) => view_of(state.value, members.value, name, pack),
    )
    PackPage { packs: page.items, next: page.next }
  })
}

fn show(_: SignedIn<Text>, pack: Str) -> PackView {
  (state, members) = (database.state(), database.members())
  view_of(state.value, members.value, pack, error.found(state.packs.get(pack)))
}

data NewOwner is Json { owner: Text }

fn hand_over(lead: Lead, request: Request, pack: Str, new: NewOwner) -> Response {
  database.write(request, lead, (state, tx) => {
    current = error.found(state.packs.get(pack))
    heir = error.check_field("owner", tx.members.by_name(new.owner), "must be a member's name")
    handed = Pack { ..current, owner: heir.id }
    state.packs.put(pack, handed)
    http.json_of(200, view_of(state, tx.members, pack, handed))
  })
}

fn delete(caller: SignedIn<Text>, request: Request, pack: Str) -> Response {
  database.write(request, caller, (state, tx) => {
    pack_entries.check_owner(state, tx, pack)
    if state.is_in_use(pack) {
      fail error.conflict("That pack is in a realm's active stack.", code: "pack_in_use")
    }

    _ = state.entries.remove_range(:under(pack))
    state.packs.remove(pack)
    http.empty(204)
  })
}
