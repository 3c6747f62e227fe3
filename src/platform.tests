import server/scenarios { anonymous, start }
import ./scenes { define_permission, log_in, ok, sign_up, with_server }

fn start_as(name: Str, password: Str) {
  start(["PLATFORM_NAME={name}", "PLATFORM_PASSWORD={password}"])
}

test "a new name for the platform's account shuts the old one out, for good" with scenarios {
  with_server(() => {
    (platform, ann) = (log_in("platform"), sign_up("ann"))
    ok(define_permission(platform, "mail", "mail.read"))

    start_as("platform", "root password")
    ok(platform.get("/migrations"))
    ok(log_in("platform").get("/migrations"))
    expect anonymous().post("/login", "name=platform&password=root+password", :form).status() == 401

    start_as("root", "root password")
    for old in [copy platform, log_in("platform")] {
      expect old.post("/permissions/mail/retire", "").status() == 403
      expect old.get("/migrations").status() == 403
    }

    expect platform.get("/permissions").text_at("permissions.0.status") == "current"
    root = log_in("root")
    expect root.post("/permissions/mail/retire", "").status() == 201

    for name in ["platform", "ann", ""] {
      start_as(name, if name.is_empty() { "" } else { "{name} password" })
      expect [root, platform, ann].map(it => it.get("/migrations").status()) == [200, 403, 403]
    }
  })
}
