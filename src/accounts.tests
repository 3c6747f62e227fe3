import server/scenarios { anonymous, kill, start }
import ./scenes { sign_up, with_server }

test "logging out ends just that session, even after a restart" with scenarios {
  with_server(() => {
    (first, second) = (sign_up("ann"), scenes.log_in("ann"))
    expect first.post("/logout", "").status() == 204
    expect first.get("/me").status() == 401 and second.get("/me").status() == 200

    kill()
    start([])
    expect first.get("/me").status() == 401 and second.get("/me").status() == 200
    expect anonymous().get("/healthz").status() == 200
  })
}
