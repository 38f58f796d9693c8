// Who may use the service. Nobody signs up alone: a curator invites each member, and hands them a
// code with which they choose their password.
import json { Json }
import server/account
import server/auth
import server/http { Anyone, Created, NoLimit, Reply, Request, Response, SignedIn, Staff }
import server/members
import server/password_reset
import server/verbs { Verbs }
import ./state { database, Role }

pub fn add_routes(edit router: http.Router<Text>) {
  router.write("POST /logout", log_out)
  router.write("POST /members", invite)
  router.read("GET /members", list)
  router.write("DELETE /members/:id", shut_out)

  // These hash a password, so they get a longer time limit.
  router.with(members.slow, group => {
    group.write("POST /join", join)
    group.write("POST /login", log_in)
  })
}

data Invitation is Json { name: Text, role: Role }
data Invited is Json { id: Text }

fn invite(curator: Staff<Text>, request: Request, invitation: Invitation) -> Response {
  code = auth.new_token()
  response = database.write(request, curator, (_, tx) => {
    permission = members.as_staff(curator)
    member = password_reset.invite_by_hand(edit tx, invitation.name, code, permission, database)
    members.set_role(edit tx, member.id, invitation.role.rank, permission, database)
    Created(Invited { id: member.id }).respond()
  })

  response.with_token("code", code)
}

// The library limits the rate of this and of `log_in` itself.
fn join(_: Anyone<NoLimit>, request: Request) -> Response {
  (code, password) = (account.text_in(request, "code"), account.password_in(request))
  password_reset.finish(request, code, password, database, (_, _) => http.empty(204))
}

fn log_in(_: Anyone<NoLimit>, request: Request) -> Response {
  members.log_in_by_name(request, database)
}

fn log_out(caller: SignedIn<Text>, request: Request) -> Response {
  members.log_out(request, caller, database)
}

data MemberList is Json { members: List<members.Member> }

fn list(_: Staff<Text>) -> MemberList { MemberList { members: database.members().list().items } }

// The account stays, since the study's record names it.
fn shut_out(curator: Staff<Text>, request: Request, id: Str) -> Response {
  database.write(request, curator, (_, tx) => {
    members.disable(edit tx, id, members.as_staff(curator), database)
    http.empty(204)
  })
}
