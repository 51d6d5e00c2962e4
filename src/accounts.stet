// The studio's members. Nobody signs up by themselves, since packs hold unreleased work.
import error
import json { Json }
import server/account
import server/http { Anyone, Created, NoLimit, Reply, Request, Response, SignedIn }
import server/members
import server/verbs { Verbs }
import ./names { Name }
import ./state { database }

pub const lead_rank = 1

// `rank` is the role as server/members knows it.
pub table Role | rank: Int {
  artist       | 0
  lead         | lead_rank
}

// The lead whom the settings name outranks the others, and so can dismiss one.
pub const first_lead_rank = 2

// A handler that takes one of these runs only for a world lead.
pub type Lead = http.Staff<Text>

pub fn add_routes(edit router: http.Router<Text>) {
  router.write("POST /logout", log_out)
  router.write("DELETE /members/:name", dismiss)

  // These hash a password, so they get a longer time limit.
  router.with(members.slow, group => {
    group.write("POST /login", log_in)
    group.write("POST /members", add_member)
    group.write("PUT /me/password", change_password)
  })
}

// server/members limits the rate of logins itself.
fn log_in(_: Anyone<NoLimit>, request: Request) -> Response {
  members.log_in_by_name(request, database)
}

fn log_out(caller: SignedIn<Text>, request: Request) -> Response {
  members.log_out(request, caller, database)
}

data NewMember is Json { name: Name, password: Text, role: Role }
data MemberView is Json { name: Text }

fn add_member(lead: Lead, request: Request, new: NewMember) -> Response {
  hash = members.hash_password(new.password, database)
  database.write(request, lead, (_, tx) => {
    member = members.add_account(edit tx, new.name, hash, database)
    members.set_role(edit tx, member.id, new.role.rank, members.as_staff(lead), database)
    Created(MemberView { name: member.name }).respond()
  })
}

// The account is disabled and not removed, so that a pack's owner always has a name.
fn dismiss(lead: Lead, request: Request, name: Str) -> Response {
  database.write(request, lead, (_, tx) => {
    member = error.found(tx.members.by_name(name))
    members.disable(edit tx, member.id, members.as_staff(lead), database)
    http.empty(204)
  })
}

data PasswordChange is Json { password: account.Password, new_password: account.Password }

fn change_password(caller: SignedIn<Text>, request: Request, change: PasswordChange) -> Response {
  members.new_password(
    request,
    caller,
    change.password,
    change.new_password,
    database,
    (_, member) => { http.json_of(200, MemberView { name: member.name }) },
  )
}
