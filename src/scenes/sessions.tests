// Passwords, and logging in and out.
import server/scenarios { anonymous }
import ./cabinet { change_password, log_in, with_server }

test "a member changes their password by giving the current one" with scenarios {
  with_server(() => {
    clara = log_in("clara")
    expect change_password(clara, "a wrong guess", "a new password").status() == 403
    expect change_password(clara, "clara password", "a new password").status() == 200
    expect clara.get("/studies").status() == 401
    expect anonymous().post("/login", `{"name":"clara","password":"a new password"}`).status()
      == 200
  })
}

test "logging out ends that session alone" with scenarios {
  with_server(() => {
    (first, second) = (log_in("clara"), log_in("clara"))
    expect first.post("/logout", "\{}").status() == 204
    expect first.get("/studies").status() == 401 and second.get("/studies").status() == 200
  })
}
