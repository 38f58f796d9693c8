// Tries every route as every kind of caller, and in generated orders.
import server/access_test { Customer }
import server/request_search
import server/scenarios { as_user }
import ./cabinet {
  add_member, change_password, invite, log_in, open_study, retract, try_restore, upload,
  with_server,
}

// The next two tests find each route by themselves, starting from these requests.
fn set_up_team(name: Str) -> Customer {
  clara = log_in("clara")
  (curator, joined) = (add_member(clara, "{name}c", "curator"), add_member(clara, "{name}r"))
  expect invite(clara, "{name}h", "head_curator").status() == 201
  researcher =
    as_user("{name}r").with_login(change_password(joined, "{name}r password", "a new password"))
  study = open_study(curator)
  paths =
    ["A=B X=Y Y=Z", "B=C", "A!C", "{name}=A/back"].map(text => upload(researcher, study, text))
  for path in paths[..2] { expect curator.post("{path}/accept", "\{}").status() == 200 }
  named = [(paths[0], 1), (paths[0], 2)]
  retract(curator, study, named)
  expect try_restore(curator, study, named[1..]).status() == 200
  Customer {
    people: [clara, curator, researcher],
    refused: [
      (researcher, "/members/*"),
      (researcher, "POST /studies/:study/retract /studies/:study/restore"),
      (
        researcher,
        "POST /studies /studies/:study/batches/:batch/accept /studies/:study/batches/:batch/withdraw",
      ),
    ],
  }
}

test "strangers get nothing, and researchers can't use the curators' routes" with scenarios {
  set_time_limit(5m)
  access_test.run(with_server, set_up_team, [:shared("/*")])
}

test "no sequence of requests breaks a rule" (seed: request_search.Seed) with scenarios {
  set_time_limit(5m)
  request_search.run(with_server, seed, set_up_team)
}
