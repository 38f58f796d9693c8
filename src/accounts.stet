// Who may use the service. Nobody signs up alone: a curator invites each member, and hands them a
// code with which they choose their password.
import error
import format
import json { Json }
import system
import server/account
import server/auth
import server/http { Anyone, Created, NoLimit, Reply, Request, Response, SignedIn, Staff }
import server/members
import server/password_reset
import server/saved_state { Draft, Tx }
import server/verbs { Verbs }
import ./state { database, Role, State }
import ./turns

pub fn add_routes(edit router: http.Router<Text>) {
  router.write("POST /logout", log_out)
  router.write("POST /members", invite)
  router.with(http.Options { cpu: 1s }, group => group.read("GET /members", list))
  router.write("DELETE /members/:id", shut_out)

  // These hash a password, so they get a longer time limit.
  router.with(members.slow, group => {
    group.write("POST /join", join)
    group.write("POST /login", log_in)
    group.write("POST /password", change_password)
  })
}

data Invitation is Json { name: Text, role: Role }
data Invited is Json { id: Text }

fn invite(curator: Staff<Text>, request: Request, invitation: Invitation) -> Response {
  code = auth.new_token()
  response = database.write(request, curator, (state, tx) => {
    if tx.members.by_name(invitation.name) is some(known) { take_back(state, edit tx, known.id) }
    permission = members.as_staff(curator)
    member = password_reset.invite_by_hand(edit tx, invitation.name, code, permission, database)
    members.set_role(edit tx, member.id, invitation.role.rank, permission, database)
    state.inviters.put(member.id, tx.user_id)
    Created(Invited { id: member.id }).respond()
  })

  response.with_token("code", code)
}

// If the caller gave this member a code that's still unused, takes back the role that came with it.
// Staff can only edit those below them, so otherwise they couldn't void an invitation to an equal.
fn take_back(state: State, edit tx: Tx, id: Str) {
  if state.inviters.get(id) == tx.user_id and tx.members.get(id)?.invited == true {
    members.set_role(edit tx, id, Role.researcher.rank, members.allowed_by_app(), database)
  }
}

// The library limits the rate of this and of `log_in` itself.
fn join(_: Anyone<NoLimit>, request: Request) -> Response {
  (code, password) = (account.text_in(request, "code"), account.password_in(request))
  password_reset.finish(request, code, password, database, (Draft { state, tx }, member) => {
    // A code ends with its giver's membership, or they could come back by one. That's tested here,
    // since they may have given out more codes than `shut_out` could void in one change.
    if state.inviters.get(member.id) is some(inviter)
        and tx.members.get(inviter)?.disabled == true {
      fail error.forbidden(code: "bad_code")
    }

    http.empty(204)
  })
}

fn log_in(_: Anyone<NoLimit>, request: Request) -> Response {
  members.log_in_by_name(request, database)
}

fn log_out(caller: SignedIn<Text>, request: Request) -> Response {
  members.log_out(request, caller, database)
}

// This ends the member's sessions, and replies with a new token.
fn change_password(caller: SignedIn<Text>, request: Request) -> Response {
  (current, wanted) = (account.password_in(request), account.password_in(request, "new_password"))
  members.new_password(
    request,
    caller,
    current,
    wanted,
    database,
    (_, member) => member.to_response(),
  )
}

type PageSize = Int where it >= 1
data SizedCursor is http.Query { from: Text = "", limit: PageSize? }
data MemberView { member: format.Flat<members.Member>, invited_by: Text? }
data MemberList is Json { members: List<MemberView>, next: Text? }

// A member can invite more people than one reply can hold, so the list can also be read in pages.
fn list(_: Staff<Text>, cursor: SizedCursor) -> MemberList {
  page = database.members().list(cursor.from, cursor.limit else system.no_limit)
  var listed = List<MemberView>()
  for member in take page.items {
    listed.push(MemberView { invited_by: inviter_name(member.id), member: format.Flat(member) })
  }

  MemberList { members: listed, next: page.next }
}

// The members are read last, so they include the inviter.
fn inviter_name(member: Str) -> Text? {
  id = try turns.inviter_of(member)
  database.members().get(id)?.name else panic("members are shut out, but never removed")
}

// The account stays, since the study's record names it. `join` refuses the codes that they gave
// out.
fn shut_out(curator: Staff<Text>, request: Request, id: Str) -> Response {
  database.write(request, curator, (state, tx) => {
    take_back(state, edit tx, id)

    // No role is above a head curator's, so `as_staff` never covers the chief.
    is_chiefs_right = state.chief == tx.user_id and state.chief != id
    permission = if is_chiefs_right { members.allowed_by_app() } else { members.as_staff(curator) }
    members.disable(edit tx, id, permission, database)
    http.empty(204)
  })
}
