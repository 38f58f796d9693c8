// Who can shut out whom, and what that ends. chief.tests has the chief's extra right.
import server/scenarios { TestClient, anonymous }
import ./cabinet {
  add_member, invite, join, log_in, member_path, open_study, upload, with_server, with_study,
}

test "a member can be shut out only by someone above them" with scenarios {
  with_server(() => {
    clara = log_in("clara")
    carl = add_member(clara, "carl", "curator")
    listed = clara.get("/members")
    expect carl.delete("/members/{listed.text_at("members.0.id")}").status() == 403
    expect clara.delete("/members/{listed.text_at("members.1.id")}").status() == 204
    expect carl.get("/studies").status() == 401
  })
}

test "a curator can't shut out an equal, or take over a head curator's invitation" with scenarios {
  with_server(() => {
    clara = log_in("clara")
    (carl, cora) = (add_member(clara, "carl", "curator"), add_member(clara, "cora", "curator"))
    expect carl.delete("/members/{clara.get("/members").text_at("members.2.id")}").status() == 403
    expect cora.get("/studies").status() == 200

    invitation = invite(clara, "hedy", "head_curator")
    expect invite(carl, "hedy", each("researcher", "curator", "head_curator")).status() == 403
    expect join(invitation, "hedy").status() == 204
  })
}

test "a member who is shut out stays out, and their batches stay" with scenarios {
  with_study((clara, study) => {
    batch = upload(add_member(clara, "rita"), study, "A=B")
    expect clara.delete("/members/{clara.get("/members").text_at("members.1.id")}").status() == 204
    expect invite(clara, "rita", "researcher").status() == 409
    expect anonymous().post("/login", `{"name":"rita","password":"rita password"}`).status() == 403
    expect clara.get(batch).text_at("batch.uploaded.by") == "rita"
    expect clara.post("{batch}/accept", "\{}").status() == 200
  })
}

test "shutting out an invited member voids their code" with scenarios {
  with_server(() => {
    clara = log_in("clara")
    invitation = invite(clara, "rita", "researcher")
    expect clara.delete("/members/{invitation.text_at("id")}").status() == 204
    expect join(invitation, "rita").status() == 403
  })
}

test "a curator who is shut out can't come back by an invitation that they kept" with scenarios {
  with_server(() => {
    clara = log_in("clara")
    carl = add_member(clara, "carl", "curator")
    (rita, spare) = (add_member(carl, "rita"), invite(carl, "spare", "curator"))
    other = invite(clara, "rolf", "researcher")
    expect clara.delete("/members/{clara.get("/members").text_at("members.1.id")}").status() == 204
    expect join(spare, "spare").status() == 403
    expect join(other, "rolf").status() == 204 and rita.get("/studies").status() == 200
    expect join(invite(clara, "spare", "researcher"), "spare").status() == 204
  })
}

// Returns the size of the rows that this writes to the store's journal.
fn bytes_to_shut_out(curator: TestClient, name: Str) -> Int {
  path = member_path(curator, name)
  earlier = Disk.write_at.calls.size
  expect curator.delete(path).status() == 204
  written = Disk.write_at.calls[earlier..].sum(call => size_of_rows(call.args.data))
  expect written > 0
  written
}

// A line of the journal has a checksum, an offset and then any rows, in which 0xfb escapes a byte.
// All but the rows themselves vary in length by chance.
fn size_of_rows(line: [u8]) -> Int {
  rows = line.cut(' ').1?.cut(' ').1 else return 0
  rows.count(byte => byte != 0xfb)
}

type Deed = invite | add_member | open_study | upload
type Deeds = List<Deed> where it.size <= 6

test "nothing that a member stores makes it more work to shut them out" (deeds: Deeds)
    with scenarios {
  set_time_limit(5m)
  with_study((clara, study) => {
    (busy, _) = (add_member(clara, "busy", "curator"), add_member(clara, "idle", "curator"))
    for at, deed in deeds {
      match deed {
        :invite => _ = invite(busy, "m{at}", "curator")
        :add_member => _ = add_member(busy, "m{at}")
        :open_study => _ = open_study(busy)
        :upload => _ = upload(busy, study, "A=B")
      }
    }

    expect bytes_to_shut_out(clara, "busy") == bytes_to_shut_out(clara, "idle")
  })
}
