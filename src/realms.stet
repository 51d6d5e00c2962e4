// The routes for realms and their stacks. Any member may look, and only a lead may edit.
import error
import json { Json }
import server/api_keys
import server/http { Created, Reply, Request, Response, SignedIn }
import server/verbs { Verbs }
import ./accounts { Lead }
import ./activation { Combined }
import ./fingerprints
import ./history { Release, Stamp }
import ./names { Name }
import ./refusals
import ./requests { Paging }
import ./restoration
import ./state { database, State }
import ./sweep
import ./tree { Flaw }

pub fn add_routes(edit router: http.Router<Text>) {
  router.write("POST /realms", create)
  router.read("GET /realms", list)
  router.read("GET /realms/:realm", show)
  router.with(requests.whole_tree, group => {
    group.write("PUT /realms/:realm/stack", make_active)
    group.write("DELETE /realms/:realm", delete)
  })
}

data RealmView is Json { name: Text, version: Text, packs: List<Text>, files: Int }
data RealmPage is Json { realms: List<RealmView>, next: Text? }

fn view_of(state: State, name: Str, active: Release) -> RealmView {
  RealmView {
    name,
    version: active.version,
    packs: active.packs,
    files: history.count_files(state, name, active),
  }
}

data NewRealm is Json { name: Name }

fn create(lead: Lead, request: Request, new: NewRealm) -> Response {
  database.write(request, lead, (state, tx) => {
    if state.realms.has(new.name) { fail error.conflict("That name is in use.", code: "taken") }
    first = {
      empty = activation.combine(state, [])
      activation.activate(edit state, new.name, [], empty, history.new_stamp(edit tx))
    } catch Flaw(_) {
      panic("an empty stack has no flaw")
    }

    Created(view_of(state, new.name, first)).respond()
  })
}

fn list(_: SignedIn<Text>, request: Request, paging: Paging) -> RealmPage {
  database.read(request, state => {
    page = state.realms.all()
      .page(paging.from, paging.limit, (name, realm) => view_of(state, name, realm.active()))
    RealmPage { realms: page.items, next: page.next }
  })
}

fn show(_: SignedIn<Text>, request: Request, realm: Str) -> RealmView {
  database.read(request, state => view_of(state, realm, history.active(state, realm)))
}

// The names of a stack's packs, from the bottom up.
pub type Stack = List<Text> where it.size <= 256, "can have up to 256 packs"

// What a lead wants to make active.
pub type Choice = stack(Stack) | release(Text)

pub fn choice_of(packs: Stack?, release: Text?) -> Choice {
  version = release else return :stack(error.check_field("packs", packs, "is needed"))
  if packs is not none {
    fail error.bad_request("Send either packs or a release, and not both.")
  }

  :release(version)
}

// With a `fingerprint`, it's made active only if its preview is still exact.
data Activation { packs: Stack?, release: Text?, fingerprint: Text? }
Activation is Json { fingerprint as "preview" }

fn make_active(lead: Lead, request: Request, realm: Str, sent: Activation) -> Response {
  reply = match choice_of(sent.packs, sent.release) {
    :stack(packs) =>
      activate(lead, request, realm, NewStack { packs, fingerprint: sent.fingerprint })
    :release(version) => restore(lead, request, realm, version, sent.fingerprint)
  }

  sweep.finish(realm)
  reply
}

pub data NewStack { packs: Stack, fingerprint: Text? }

pub type Attempt = sound(Frozen<Combined>) | flawed(Flaw) | refused(error.Error)

pub fn try_stack(state: State, packs: [Text]) -> Attempt {
  combined = activation.combine(state, packs) catch e {
    return match e {
      Flaw(flaw) => :flawed(flaw)
      error.Error(refusal) => :refused(refusal)
    }
  }

  :sound(Frozen.of(combined))
}

// Only `try_stack` and `change_stack` may refuse a stack, since agreement.stet's proof is of them.
fn activate(lead: Lead, request: Request, realm: Str, new: NewStack) -> Response {
  claim never uses tree.combine except [try_stack, activation.activate]

  // The slow part comes first, since the store drops a change that holds other writers up for 10 s.
  // Only the change refuses, so that a repeat with an idempotency key gets its first reply.
  attempt = database.read(request, state => try_stack(state, new.packs))
  database.write(request, lead, (state, tx) => {
    // Nothing is combined here, unless `activation.activate` finds that a pack has changed.
    claim try_stack never called

    stamp = history.new_stamp(edit tx)
    active = change_stack(edit state, realm, new, attempt, stamp) catch Flaw(flaw) {
      return refusals.of_flaw(flaw)
    }

    http.json_of(200, view_of(state, realm, active))
  })
}

pub fn change_stack(
  edit state: State,
  realm: Str,
  new: NewStack,
  attempt: Attempt,
  stamp: Stamp,
) -> Release {
  current = history.active(state, realm)
  fingerprints.check(new.fingerprint, fingerprints.of_stack(state, current, new.packs))
  match attempt {
    :sound(earlier) => activation.activate(edit state, realm, new.packs, earlier.value, stamp)
    :flawed(flaw) => fail flaw
    :refused(refusal) => fail refusal
  }
}

// Only `go_back` may refuse a release, since agreement.stet's proof is of it.
fn restore(lead: Lead, request: Request, realm: Str, version: Str, fingerprint: Text?) -> Response {
  database.write(request, lead, (state, tx) => {
    stamp = history.new_stamp(edit tx)
    active = go_back(edit state, realm, version, fingerprint, stamp) catch Flaw(flaw) {
      return refusals.of_flaw(flaw)
    }

    http.json_of(200, view_of(state, realm, active))
  })
}

pub fn go_back(
  edit state: State,
  realm: Str,
  version: Str,
  fingerprint: Text?,
  stamp: Stamp,
) -> Release {
  fingerprints.check(fingerprint, fingerprints.of_release(history.active(state, realm), version))
  restoration.restore(edit state, realm, version, stamp)
}

fn delete(lead: Lead, request: Request, realm: Str) -> Response {
  reply = database.write(request, lead, (state, tx) => {
    if not state.realms.has(realm) { fail error.not_found() }
    history.delete_realm(edit state, realm)
    api_keys.revoke_team_keys(edit tx, realm)
    http.empty(204)
  })

  sweep.finish(realm)
  reply
}
