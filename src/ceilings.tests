import server/scenarios
import ./scenes { ok, permissions_json, refusal, register, set_up_world, with_server }

test "an administrator sets, replaces and lifts ceilings" with scenarios {
  with_server(() => {
    world = set_up_world()
    ok(world.limit("*/*", "calendar"))
    ok(world.limit("acme/legal", "files"))
    ok(world.limit("*/*", "files calendar"))

    listed = world.admin.get("{world.company}/ceilings")
    expect listed.json_at("items")
      == `[{"publisher":"*","department":"*","permissions":["calendar","files"]},`
        + `{"publisher":"acme","department":"legal","permissions":["files"]}]`

    ok(world.lift("*/*"))
    expect world.lift("*/*").status() == 404
    expect world.admin.get("{world.company}/ceilings").int_at("items.size") == 1
  })
}

test "a ceiling with a misspelled name is refused" with scenarios {
  with_server(() => {
    world = set_up_world()
    expect refusal(world.limit("acne/*", "")) == "422 unknown_publisher"
    expect refusal(world.limit("*/Legal", "")) == "422 unknown_department"
    expect refusal(world.limit("*/*", "calender")) == "422 unknown_permission"
  })
}

test "nobody but an administrator sets or lifts a ceiling" with scenarios {
  with_server(() => {
    world = set_up_world()
    ok(world.limit("*/*", ""))
    path = "{world.company}/ceilings/*/*"
    for (client, status) in [(world.ann, 403), (world.publisher, 404), (world.platform, 404)] {
      expect client.put(path, permissions_json("files")).status() == status
      expect client.delete(path).status() == status
    }
  })
}

test "a company has at most 10,000 ceilings, and can still tighten those" with scenarios {
  set_time_limit(120s)
  with_server(() => {
    world = set_up_world()
    for i in 0..20 { ok(register(world.ann, "p{i}")) }
    for department in 0..500 {
      ok(world.admin.put("{world.company}/departments/d{department}", ""))
      for i in 0..20 { ok(world.limit("p{i}/d{department}", "files")) }
    }

    expect refusal(world.limit("*/*", "")) == "409 too_many_ceilings"
    ok(world.limit("p0/d0", ""))
  })
}
