import tasks
import server/scenarios { kill, start, stored_rows }
import ./scenes {
  app_json, approve_publisher, id_of, log_in, ok, refusal, register, set_up_world, sign_up,
  with_server, withdraw_from,
}

test "a publisher's name goes to one member, and stays taken after a crash" with scenarios {
  with_server(() => {
    rivals = [sign_up("pat"), sign_up("quinn")]
    statuses =
      simulate(only: [], () => tasks.map_index(2, i => register(rivals[i], "acme").status()))
    expect statuses.sorted() == [201, 409]

    kill()
    start([])
    (winner, loser) = if statuses[0] == 201 { (0, 1) } else { (1, 0) }
    expect refusal(register(rivals[loser], "acme")) == "409 name_taken"
    expect register(rivals[winner], "acme").status() == 200
    expect register(rivals[0], "Acme").status() == 400
  })
}

test "a member has at most 20 publishers" with scenarios {
  with_server(() => {
    pat = sign_up("pat")
    for i in 0..20 { expect register(pat, "p{i}").status() == 201 }
    expect refusal(register(pat, "more")) == "409 too_many_publishers"
  })
}

test "strangers who sign up and register publishers can't store apps" with scenarios {
  with_server(() => {
    world = set_up_world()
    app = world.publish(["agenda: calendar"])
    for i in 0..60 {
      stranger = sign_up("stranger{i}")
      expect register(stranger, "p{i}").status() == 201
      tried = stranger.post("/publishers/p{i}/apps", app_json(["agenda: calendar"]))
      expect tried.status() == 403 and tried.text_at("error") == "not_approved"
    }

    expect world.ann.get("/apps").int_at("items.size") == 1
    connected = world.try_connect(world.ann, app, "calendar")
    expect connected.status() == 201
    connection = "/connections/{connected.text_at("id")}"
    expect withdraw_from(world.ann, connection, "calendar").status() == 200
  })
}

test "a publisher can create apps once the platform approves it" with scenarios {
  with_server(() => {
    world = set_up_world()
    pat = world.publisher
    first = register(pat, "zed")
    expect first.status() == 201 and first.body == `{"name":"zed","is_approved":false}`
    expect register(pat, "zed").body == first.body
    expect refusal(pat.post("/publishers/zed/apps", app_json([]))) == "403 not_approved"
    expect pat.get("/apps").json_at("items") == "[]"

    // The name is hers meanwhile.
    quin = sign_up("quin")
    expect refusal(register(quin, "zed")) == "409 name_taken"
    expect refusal(quin.post("/publishers/zed/apps", app_json([]))) == "403 not_the_publisher"
    expect world.limit("zed/*", "calendar").status() == 200

    for _ in 0..2 {
      expect approve_publisher(world.platform, "zed").status() == 204
    }

    kill()
    start([])
    again = register(pat, "zed")
    expect again.status() == 200 and again.body == `{"name":"zed","is_approved":true}`
    expect pat.post("/publishers/zed/apps", app_json([])).status() == 201
  })
}

test "only the platform approves, and just the publisher that it names" with scenarios {
  with_server(() => {
    world = set_up_world()
    pat = world.publisher
    for name in ["zed", "labs"] { ok(register(pat, name)) }
    ok(approve_publisher(world.platform, "labs"))
    for member in [pat, world.admin] { expect approve_publisher(member, "zed").status() == 403 }
    expect pat.post("/publishers", `{"name":"zed","is_approved":true}`).status() == 400
    expect refusal(pat.post("/publishers/zed/apps", app_json([]))) == "403 not_approved"

    // Nor can a name be approved ahead of its registration.
    expect approve_publisher(world.platform, "nobody").status() == 404
    expect register(pat, "nobody").json_at("is_approved") == "false"
  })
}

test "an approval isn't lost to a registration or an app that's sent at the same time"
    with scenarios {
  with_server(() => {
    world = set_up_world()
    pat = world.publisher
    ok(register(pat, "zed"))
    replies = simulate(only: [], () => tasks.map_index(3, i => match i {
      0 => pat.post("/publishers/zed/apps", app_json([]))
      1 => approve_publisher(world.platform, "zed")
      else => register(pat, "zed")
    }))

    is_created = replies[0].status() == 201
    expect is_created or refusal(replies[0]) == "403 not_approved"
    expect pat.get("/apps").int_at("items.size") == if is_created { 1 } else { 0 }
    expect register(pat, "zed").json_at("is_approved") == "true"
  })
}

test "only the platform lists publishers, which are in order of name" with scenarios {
  with_server(() => {
    (platform, pat) = (log_in("platform"), sign_up("pat"))
    for name in ["zed", "acme"] { ok(register(pat, name)) }
    ok(approve_publisher(platform, "acme"))
    for member in [pat, sign_up("ann")] { expect member.get("/publishers").status() == 403 }

    acme = "\{\"name\":\"acme\",\"owner\":\"{id_of(pat)}\",\"is_approved\":true}"
    zed = "\{\"name\":\"zed\",\"owner\":\"{id_of(pat)}\",\"is_approved\":false}"
    expect platform.get("/publishers").json_at("items") == "[{acme},{zed}]"

    last = platform.get("/publishers?from={platform.get("/publishers?limit=1").text_at("next")}")
    expect last.json_at("items") == "[{zed}]" and last.json_at("next") == "null"
  })
}

test "registering a name again stores nothing, even under a new idempotency key" with scenarios {
  with_server(() => {
    stranger = sign_up("stranger")
    retrying = stranger.with_header("idempotency-key", "first")
    for _ in 0..2 { expect register(retrying, "zed").status() == 201 }

    rows = stored_rows().size
    for i in 0..10 {
      expect register(stranger.with_header("idempotency-key", "k{i}"), "zed").status() == 200
    }

    expect stored_rows().size == rows
  })
}
