import tasks
import server/scenarios { kill, start }
import ./scenes { app_json, refusal, register, set_up_world, sign_up, with_server, withdraw_from }

test "a publisher's name goes to one member, and stays taken after a crash" with scenarios {
  with_server(() => {
    rivals = [sign_up("pat"), sign_up("quinn")]
    statuses =
      simulate(only: [], () => tasks.map_index(2, i => register(rivals[i], "acme").status()))
    expect statuses.sorted() == [201, 409]

    kill()
    start([])
    (winner, loser) = if statuses[0] == 201 { (0, 1) } else { (1, 0) }
    expect refusal(register(rivals[loser], "acme")) == "409 name_taken"
    expect register(rivals[winner], "acme").status() == 200
    expect register(rivals[0], "Acme").status() == 400
  })
}

test "a member has at most 20 publishers" with scenarios {
  with_server(() => {
    pat = sign_up("pat")
    for i in 0..20 { expect register(pat, "p{i}").status() == 201 }
    expect refusal(register(pat, "more")) == "409 too_many_publishers"
  })
}

test "strangers who sign up and register publishers can't store apps" with scenarios {
  with_server(() => {
    world = set_up_world()
    app = world.publish(["agenda: calendar"])
    for i in 0..60 {
      stranger = sign_up("stranger{i}")
      expect register(stranger, "p{i}").status() == 201
      tried = stranger.post("/publishers/p{i}/apps", app_json(["agenda: calendar"]))
      expect tried.status() == 403 and tried.text_at("error") == "not_approved"
    }

    expect world.ann.get("/apps").int_at("items.size") == 1
    connected = world.try_connect(world.ann, app, "calendar")
    expect connected.status() == 201
    connection = "/connections/{connected.text_at("id")}"
    expect withdraw_from(world.ann, connection, "calendar").status() == 200
  })
}
