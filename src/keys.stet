// Keys for game servers. Each one reads the tree of one realm, which server/api_keys knows as its
// team.
import error
import format { Flat }
import json { Json }
import server/account
import server/api_keys
import server/http { Created, Reply, Request, Response, SignedIn }
import server/members { Members }
import server/verbs { Verbs }
import ./accounts { Lead, lead_rank }
import ./state { database }

pub fn add_routes(edit router: http.Router<Text>) {
  router.with(members.slow, group => { group.write("POST /realms/:realm/keys", create) })
  router.read("GET /realms/:realm/keys", list)
  router.write("DELETE /realms/:realm/keys/:id", revoke)
}

// A key works only on routes that have these options. Their handlers have to take a Reader.
pub const open_to_keys = http.Options { caller_kinds: ["_", "team_key"] }

// Someone who may read the realm in the path: any member, or a game server with that realm's key.
pub check Reader { pub readonly realm: Text, pub readonly is_member: Bool }

pub data InRealm { realm: Text }

pub Reader is verbs.Caller<Text> {
  checks = ["member_or_realm_key"]

  fn admit(take by: SignedIn<Text>, given: InRealm, edit _tx: verbs.NoDatabase) -> Reader {
    everyone = database.members()
    is_member = everyone.get(by.id) is not none
    if not is_member and api_keys.team_of(everyone.value, by) != given.realm {
      fail error.not_found()
    }

    Reader { realm: given.realm, is_member }
  }
}

// Ten minutes after logging in, a lead has to send their password to make a key.
data NewKey is Json { label: Text, password: account.Password? }

fn create(
  lead: verbs.HasRole<Text, lead_rank>,
  request: Request,
  realm: Str,
  new: NewKey,
) -> Response {
  api_keys.create(
    request,
    lead.caller,
    new.password,
    new.label,
    database,
    password_grace: 10m,
    (state, _, key) => {
      if not state.realms.has(realm) { fail error.not_found() }
      Created(key).respond()
    },
    rights: :team(realm),
  )
}

data KeyView { key: Flat<api_keys.Key>, creator_name: Text, creator_dismissed: Bool }
data KeyList is Json { keys: List<KeyView> }

fn view_of(everyone: Members, key: api_keys.Key) -> KeyView {
  id = key.creator else panic("a team's key has a creator")
  creator = everyone.get(id) else panic("members are never removed")
  KeyView { key: Flat(key), creator_name: creator.name, creator_dismissed: creator.disabled }
}

fn list(_: Lead, realm: Str) -> KeyList {
  if not database.state().realms.has(realm) { fail error.not_found() }
  everyone = database.members()
  listed = api_keys.list(everyone.value, :team(realm))
  KeyList { keys: listed.map(key => view_of(everyone.value, key)) }
}

fn revoke(lead: Lead, request: Request, realm: Str, id: Str) -> Response {
  database.write(request, lead, (_, tx) => {
    api_keys.revoke(edit tx, :team(realm), id)
    http.empty(204)
  })
}
