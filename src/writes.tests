import server/scenarios
import ./scenes { define_permission, ok, permissions_json, set_up_world, with_server }

test "a migration that asks to be only tried is refused" with scenarios {
  with_server(() => {
    platform = set_up_world().platform
    ok(define_permission(platform, "mail", "mail.read"))
    (path, body) = each(
      ("/permissions/mail/retire", `{"dry_run":true}`),
      ("/permissions/mail/retire", "[]"),
      ("/permissions/mail/retire?dry_run=true", ""),
      ("/permissions/files/rename?dry_run=true", `{"to":"docs"}`),
    )

    expect platform.post(path, body).status() == 400
    expect platform.get("/migrations").json_at("items") == "[]"
    expect platform.post("/permissions/mail/retire", "\{}").status() == 201
    expect platform.post("/permissions/files/retire", "").status() == 201
  })
}

test "a request to delete part of a ceiling or a connection is refused" with scenarios {
  with_server(() => {
    world = set_up_world()
    connection = world.connect(world.ann, world.publish(["all: calendar files"]), "calendar files")
    ok(world.limit("*/*", "calendar"))
    part = permissions_json("files")
    expect world.admin.call("DELETE", "{world.company}/ceilings/*/*", part).status() == 400
    expect world.ann.call("DELETE", connection, part).status() == 400
    expect world.held(connection) == "calendar"

    expect world.lift("*/*").status() == 204
    expect world.held(connection) == "calendar files"
  })
}
