// Who the chief is, and recovering from a stolen password.
import tasks
import server/scenarios { as_user, kill, start }
import ../state { Role }
import ./cabinet {
  add_member, change_password, invite, join, listed_member, log_in, member_path, restart_with,
  try_log_in, with_server,
}

test "the chief shuts out another head curator, and nobody shuts out the chief" with scenarios {
  with_server(() => {
    clara = log_in("clara")
    hans = add_member(clara, "hans", "head_curator")
    (_, ida) = (add_member(hans, "karl", "curator"), invite(hans, "ida", "head_curator"))
    for caller in [hans, clara] {
      expect caller.delete(member_path(clara, "clara")).status() == 403
    }

    expect clara.delete(member_path(clara, "hans")).status() == 204
    expect hans.get("/studies").status() == 401
    (login, joined) = (try_log_in("hans"), join(ida, "ida"))
    expect login.status() == 403 and login.text_at("error") == "shut_out"
    expect joined.status() == 403 and joined.text_at("error") == "bad_code"
    expect try_log_in("ida").status() == 401 and try_log_in("karl").status() == 200
    expect clara.delete("/members/none").status() == 404

    expect listed_member(clara, "hans").invited_by == "clara"
    for name in ["karl", "ida"] { expect listed_member(clara, name).invited_by == "hans" }
    expect not clara.get("/members").json_at("members.0").contains("invited_by")
  })
}

test "only a new name in the settings moves the chief's right" with scenarios {
  with_server(() => {
    clara = log_in("clara")
    hans = add_member(clara, "hans", "head_curator")
    expect invite(hans, "ida", "head_curator").status() == 201
    scenarios.move_clock(each(0s, -24h))
    restart_with("nora")
    nora = log_in("nora")
    for name in ["nora", "hans"] { expect clara.delete(member_path(nora, name)).status() == 403 }
    expect listed_member(nora, "nora").role == 2
    expect nora.delete(member_path(nora, "clara")).status() == 204

    for name in ["clara", "", "ida", "HANS", "hans"] {
      restart_with(name)
      expect try_log_in("clara").status() == 403 and try_log_in("ida").status() == 401
      expect hans.delete(member_path(nora, "nora")).status() == 403
    }

    expect nora.delete(member_path(nora, "hans")).status() == 204
  })
}

test "a thief who races the chief is shut out all the same" with scenarios {
  set_time_limit(2m)

  // Without a head start, the thief's change of password wins in no simulated order, and the last
  // expect is never reached.
  head_start = each(0s, 1s)
  with_server(() => {
    thief = log_in("clara")
    restart_with("nora")
    nora = log_in("nora")
    (stolen, chief) = (member_path(nora, "clara"), member_path(nora, "nora"))
    replies = simulate(only: [], () => tasks.map_index(4, at => match at {
      0 => {
        scenarios.wait(head_start)
        nora.delete(stolen)
      }
      1 => thief.delete(chief)
      2 => invite(thief, "spare", "head_curator")
      else => change_password(thief, "clara password", "a new password")
    }))

    expect replies[0].status() == 204 and nora.get("/studies").status() == 200
    expect thief.get("/studies").status() == 401
    if replies[2].status() == 201 { expect join(replies[2], "spare").status() == 403 }
    if replies[3].status() == 200 {
      expect as_user("clara").with_login(replies[3]).get("/studies").status() == 401
    }
  })
}

type Name = clara | hans | nora | ida
type Move = restart(Name) | invite(Name, Name, Role, Bool) | shut_out(Name, Name)
type Moves = List<Move> where it.size <= 10

test "whatever members send, the settings' latest newcomer can shut them all out" (moves: Moves)
    with scenarios {
  set_time_limit(5m)
  with_server(() => {
    var chief = Name.clara, known = Set.of([Name.clara])
    var clients = Map.of_pairs([(Name.clara, log_in("clara"))])
    for move in moves {
      match move {
        :restart(name) => {
          restart_with(name.name)
          if not known.add(name) { continue }
          chief = name
          clients[name] = log_in(name.name)
        }
        :invite(by, name, role, joins) => {
          invitation = invite(clients.get(by) else continue, name.name, role.name)
          if invitation.status() != 201 { continue }
          known.add(name)
          if not joins { continue }
          expect join(invitation, name.name).status() == 204
          clients[name] = log_in(name.name)
        }
        :shut_out(by, name) => {
          caller = clients.get(by) else continue
          if known.has(name) { _ = caller.delete(member_path(clients[chief], name.name)) }
        }
      }
    }

    // Only the chief can shut out a head curator who has joined.
    _ = add_member(clients[chief], "hedy", "head_curator")
    for name, client in clients {
      if name == chief { continue }
      expect client.delete(member_path(clients[chief], "hedy")).status() is 401 | 403
    }

    for name in known {
      status = clients[chief].delete(member_path(clients[chief], name.name)).status()
      expect status == if name == chief { 403 } else { 204 }
    }

    for name, client in clients {
      expect client.get("/studies").status() == if name == chief { 200 } else { 401 }
    }
  })
}

test "a server whose disk is full still starts, and keeps its chief" with scenarios {
  with_server(() => {
    clara = log_in("clara")
    hans = add_member(clara, "hans", "head_curator")
    kill()
    scenarios.set_disk_fault(:full)
    start([])
    path = member_path(clara, "hans")
    expect clara.delete(path).status() == 507

    scenarios.set_disk_fault(:ok)
    scenarios.wait(1m)
    expect clara.delete(path).status() == 204
    expect hans.get("/studies").status() == 401
  })
}
