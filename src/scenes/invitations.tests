// Inviting members, and how long a code works.
import server/scenarios
import ../state { Role }
import ./cabinet { add_member, invite, join, listed_member, log_in, restart_with, with_server }

test "an invitation works once, and gives just its role" with scenarios {
  with_server(() => {
    clara = log_in("clara")
    invitation = invite(clara, "rita", "researcher")
    expect join(invitation, "rita").status() == 204
    expect join(invitation, "thief").status() == 403
    expect invite(clara, "rita", "curator").status() == 409

    rita = log_in("rita")
    expect rita.get("/studies").status() == 200
    expect rita.post("/studies", `{"title":"Mine"}`).status() == 403
    expect invite(rita, "friend", "researcher").status() == 403

    carl = add_member(clara, "carl", "curator")
    expect carl.post("/studies", `{"title":"Mine"}`).status() == 201
    expect invite(carl, "friend", "head_curator").status() == 403
  })
}

test "an invitation lasts for seven days" with scenarios {
  with_server(() => {
    (waited, status) = each((7 * 24h - 1m, 204), (7 * 24h + 1m, 403))
    invitation = invite(log_in("clara"), "rita", "researcher")
    scenarios.wait(waited)
    expect join(invitation, "rita").status() == status
  })
}

test "an invitation that has expired can be given again" with scenarios {
  with_server(() => {
    clara = log_in("clara")
    first = invite(clara, "rita", "researcher")
    scenarios.wait(8 * 24h)
    expect join(first, "rita").status() == 403
    expect join(invite(clara, "rita", "researcher"), "rita").status() == 204
  })
}

test "a new invitation replaces an earlier one" with scenarios {
  with_server(() => {
    clara = log_in("clara")
    earlier = invite(add_member(clara, "carl", "curator"), "rita", "researcher")
    later = invite(clara, "rita", "curator")
    expect join(earlier, "rita").status() == 403 and join(later, "rita").status() == 204
  })
}

test "a head curator can replace the code that they gave to another" with scenarios {
  with_server(() => {
    clara = log_in("clara")
    (leaked, fresh) = (invite(clara, "hedy", "head_curator"), invite(clara, "hedy", "head_curator"))
    expect fresh.status() == 201
    expect join(leaked, "thief").status() == 403 and join(fresh, "hedy").status() == 204
  })
}

test "only a higher role, or its giver while it's unused, can undo an invitation" with scenarios {
  set_time_limit(2m)
  with_server(() => {
    (giver_role, role) = (each(Role.curator, Role.head_curator), each(Role.all))
    if role.rank > giver_role.rank { return }
    clara = log_in("clara")
    giver = add_member(clara, "gina", giver_role.name)
    (invitation, is_used) = (invite(giver, "ines", role.name), each(false, true))
    if is_used { expect join(invitation, "ines").status() == 204 }

    other_role: Role? = each(none, some(Role.curator), some(Role.head_curator))
    caller = if other_role is some(other) { add_member(clara, "otto", other.name) } else { giver }
    rank = (other_role else giver_role).rank
    may_undo = rank > role.rank or (other_role is none and not is_used)

    var is_undone = may_undo
    if each(false, true) {
      status = caller.delete("/members/{invitation.text_at("id")}").status()
      expect status == if is_undone { 204 } else { 403 }
    } else {
      new_role = each(Role.all)
      is_undone = may_undo and not is_used and new_role.rank <= rank
      status = invite(caller, "Ines", new_role.name).status()
      expect status == if is_undone { 201 } else if is_used { 409 } else { 403 }
      expect clara.get("/members").int_at("members.2.role")
        == if is_undone { new_role.rank } else { role.rank }
    }

    if not is_used {
      expect join(invitation, "ines").status() == if is_undone { 403 } else { 204 }
    }
  })
}

test "a member is listed with whoever gave their latest code" with scenarios {
  with_server(() => {
    clara = log_in("clara")
    carl = add_member(clara, "carl", "curator")
    for giver in [clara, carl] { expect invite(giver, "rita", "researcher").status() == 201 }
    expect invite(carl, "clara", "researcher").status() == 409
    restart_with("nora")

    for name in ["clara", "nora"] { expect listed_member(clara, name).invited_by is none }
    expect clara.get("/members").json_at("members.2").cut(',').1
      == `"name":"rita","role":0,"shut":false,"invited":true,"guest":false,"unconfirmed":false,`
        + `"invited_by":"carl"}`
  })
}
