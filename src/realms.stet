// The routes for realms and their stacks. Any member may look, and only a lead may edit.
import error
import json { Json }
import server/api_keys
import server/http { Created, Reply, Request, Response, SignedIn }
import server/verbs { Verbs }
import ./accounts { Lead }
import ./activation
import ./choices { Stack }
import ./history { Release }
import ./names { Name }
import ./paging { PageQuery }
import ./plans { Plan }
import ./refusals
import ./requests
import ./state { database, State }
import ./sweep
import ./tree { Flaw }

pub fn add_routes(edit router: http.Router<Text>) {
  router.write("POST /realms", create)
  router.read("GET /realms", list)  // queries.stet lists its query.
  router.read("GET /realms/:realm", show)
  router.with(requests.whole_tree, group => {
    group.write("PUT /realms/:realm/stack", make_active)
    group.write("DELETE /realms/:realm", delete)
  })
}

data RealmView is Json { name: Text, version: Text, packs: List<Text>, files: Int }
data RealmPage is Json { realms: List<RealmView>, next: Text? }

fn view_of(state: State, name: Str, active: Release) -> RealmView {
  RealmView {
    name,
    version: active.version,
    packs: active.packs,
    files: history.count_files(state, name, active),
  }
}

data NewRealm is Json { name: Name }

fn create(lead: Lead, request: Request, new: NewRealm) -> Response {
  database.write(request, lead, (state, tx) => {
    if state.realms.has(new.name) { fail error.conflict("That name is in use.", code: "taken") }

    // A realm always has an active release, and realm_rules.stet lets only an activation or a
    // restore make one. So a new realm starts by activating the empty stack.
    first = {
      empty = activation.combine(state, [])
      activation.activate(edit state, new.name, [], empty, history.new_stamp(edit tx))
    } catch Flaw(_) {
      panic("an empty stack has no flaw")
    }

    Created(view_of(state, new.name, first)).respond()
  })
}

fn list(_: SignedIn<Text>, request: Request, query: PageQuery) -> RealmPage {
  database.read(request, state => {
    page = state.realms.all()
      .page(query.from, query.limit, (name, realm) => view_of(state, name, realm.active()))
    RealmPage { realms: page.items, next: page.next }
  })
}

fn show(_: SignedIn<Text>, request: Request, realm: Str) -> RealmView {
  database.read(request, state => view_of(state, realm, history.active(state, realm)))
}

// With a `fingerprint`, it's made active only if its preview is still exact.
data Wanted { packs: Stack?, release: Text?, fingerprint: Text? }
Wanted is Json { fingerprint as "preview" }

// Only the plan may refuse a stack or a release, since agreement.stet's proofs are of plans.stet.
fn make_active(lead: Lead, request: Request, realm: Str, wanted: Wanted) -> Response {
  claim never uses tree.combine except [plans.for_stack, activation.activate]

  plan: Plan = match choices.from_fields(wanted.packs, wanted.release) {
    :stack(packs) => database.read(request, state => plans.for_stack(state, packs))
    :release(version) => :restore(version)
  }

  reply = database.write(request, lead, (state, tx) => {
    // Nothing is combined here, unless `activation.activate` finds that a pack has changed.
    claim plans.for_stack never called

    stamp = history.new_stamp(edit tx)
    active = plans.carry_out(edit state, realm, plan, wanted.fingerprint, stamp) catch Flaw(flaw) {
      return refusals.of_flaw(flaw)
    }

    http.json_of(200, view_of(state, realm, active))
  })

  sweep.finish(realm)
  reply
}

fn delete(lead: Lead, request: Request, realm: Str) -> Response {
  reply = database.write(request, lead, (state, tx) => {
    if not state.realms.has(realm) { fail error.not_found() }
    history.delete_realm(edit state, realm)
    api_keys.revoke_team_keys(edit tx, realm)
    http.empty(204)
  })

  sweep.finish(realm)
  reply
}
