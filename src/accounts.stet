// The studio's members. Nobody signs up by themselves, since packs hold unreleased work.
import error
import json { Json }
import server/account
import server/http { Anyone, Created, NoLimit, Reply, Request, Response, SignedIn }
import server/members { Member, Members }
import server/store
import server/verbs { Verbs }
import ./names { Name }
import ./paging { PageQuery }
import ./state { database, State }

pub const lead_rank = 1

// `rank` is the role as server/members knows it.
pub table Role | rank: Int {
  artist       | 0
  lead         | lead_rank
}

// The lead whom the settings name outranks the others, and so can dismiss one.
pub const first_lead_rank = 2

// A handler that takes one of these runs only for a world lead.
pub type Lead = http.Staff<Text>

pub fn add_routes(edit router: http.Router<Text>) {
  router.write("POST /logout", log_out)
  router.read("GET /members", list)  // queries.stet lists its query.
  router.write("DELETE /members/:name", dismiss)

  // These hash a password, so they get a longer time limit.
  router.with(members.slow, group => {
    group.write("POST /login", log_in)
    group.write("POST /members", add_member)
    group.write("PUT /me/password", change_password)
  })
}

// server/members limits the rate of logins itself.
fn log_in(_: Anyone<NoLimit>, request: Request) -> Response {
  members.log_in_by_name(request, database)
}

fn log_out(caller: SignedIn<Text>, request: Request) -> Response {
  members.log_out(request, caller, database)
}

data NewMember is Json { name: Name, password: Text, role: Role }
data MemberView is Json { name: Text }

fn add_member(lead: Lead, request: Request, new: NewMember) -> Response {
  hash = members.hash_password(new.password, database)
  database.write(request, lead, (state, tx) => {
    member = members.add_account(edit tx, new.name, hash, database)
    members.set_role(edit tx, member.id, new.role.rank, members.as_staff(lead), database)
    state.added_by.insert(member.id, tx.user_id)
    Created(MemberView { name: member.name }).respond()
  })
}

data ListedMember { name: Text, role: Role, dismissed: Bool, added_by: Text? }
data MemberPage is Json { members: List<ListedMember>, next: Text? }

fn view_of(state: State, everyone: Members, member: Member) -> ListedMember {
  adder = state.added_by.get(member.id)
    .map(id => everyone.get(id) else panic("members are never removed"))
  ListedMember {
    name: member.name,
    role: if member.role >= lead_rank { :lead } else { :artist },
    dismissed: member.disabled,
    added_by: adder?.name,
  }
}

// The library lists them as they joined. A table sorts them, and has the cursors that packs do.
fn by_name(everyone: Members) -> store.Table<Text, Member> {
  var sorted = store.Table<Text, Member>()
  for member in everyone.list().items { sorted.insert(member.name, member) }

  sorted
}

// Members are read before the state, so that it says who added each of them.
fn list(_: Lead, request: Request, query: PageQuery) -> MemberPage {
  (everyone, state) = (database.members(), database.state())
  request.compute(() => {
    page = by_name(everyone.value)
      .all()
      .page(query.from, query.limit, (_, member) => view_of(state.value, everyone.value, member))
    MemberPage { members: page.items, next: page.next }
  })
}

// The account is disabled and not removed, so that a pack's owner always has a name.
fn dismiss(lead: Lead, request: Request, name: Str) -> Response {
  database.write(request, lead, (_, tx) => {
    member = error.found(tx.members.by_name(name))
    members.disable(edit tx, member.id, members.as_staff(lead), database)
    http.empty(204)
  })
}

data PasswordChange is Json { password: account.Password, new_password: account.Password }

fn change_password(caller: SignedIn<Text>, request: Request, change: PasswordChange) -> Response {
  members.new_password(
    request,
    caller,
    change.password,
    change.new_password,
    database,
    (_, member) => { http.json_of(200, MemberView { name: member.name }) },
  )
}
