import server/scenarios { anonymous, start }
import ./scenes { define_permission, log_in, ok, set_up_world, sign_up, with_server }

fn start_as(name: Str, password: Str) {
  start(["PLATFORM_NAME={name}", "PLATFORM_PASSWORD={password}"])
}

test "a new name for the platform's account shuts the old one out, for good" with scenarios {
  with_server(() => {
    (platform, ann) = (log_in("platform"), sign_up("ann"))
    ok(define_permission(platform, "mail", "mail.read"))

    start_as("platform", "root password")
    ok(platform.get("/migrations"))
    ok(log_in("platform").get("/migrations"))
    expect anonymous().post("/login", "name=platform&password=root+password", :form).status() == 401

    start_as("root", "root password")
    for old in [copy platform, log_in("platform")] {
      expect old.post("/permissions/mail/retire", "").status() == 403
      expect old.get("/migrations").status() == 403
    }

    expect platform.get("/permissions").text_at("permissions.0.status") == "current"
    root = log_in("root")
    expect root.post("/permissions/mail/retire", "").status() == 201

    for name in ["platform", "ann", ""] {
      start_as(name, if name.is_empty() { "" } else { "{name} password" })
      expect [root, platform, ann].map(it => it.get("/migrations").status()) == [200, 403, 403]
    }
  })
}

type Name = platform | root | owner | ann
type Spelling = plain | capitals | missing | invalid
type Password = valid | too_short | missing
data Start { name: Name, spelling: Spelling, password: Password, after_power_loss: Bool }

fn Start.run(self) {
  name: Text = match @spelling {
    :plain => @name.name
    :capitals => @name.name.upper_ascii()
    :missing => ""
    :invalid => "{@name}/"
  }

  password: Text = match @password {
    :valid => "{@name} password"
    :too_short => "short"
    :missing => ""
  }

  if @after_power_loss { scenarios.power_loss() }
  start_as(name, password)
}

test "whatever the starts, only the last account that one made is the platform's" (
  starts: List<Start>,
) with scenarios {
  set_time_limit(120s)
  with_server(() => {
    world = set_up_world()
    connection = world.connect(world.admin, world.publish([]), "")
    var accounts = Map.of_pairs([(Name.platform, copy world.platform), (Name.ann, copy world.ann)])
    var current = Name.platform
    for it in starts {
      it.run()
      if it.spelling is :plain | :capitals and it.password is :valid and not accounts.has(it.name) {
        accounts[it.name] = log_in(it.name.name)
        current = it.name
      }

      for name, client in accounts {
        statuses = [
          client.get("/migrations").status(),
          client.get(connection).status(),
          client.post("/publishers/acme/approve", "").status(),
        ]

        expect statuses == if name == current { [200, 200, 204] } else { [403, 404, 403] }
      }
    }
  })
}

test "whatever fails as its account is replaced, the platform is left with just one"
    with scenarios {
  set_time_limit(120s)
  with_server(() => {
    platform = log_in("platform")
    simulate(() => start_as("root", "root password"))

    start_as("", "")
    is_made = anonymous().post("/login", "name=root&password=root+password", :form).status() == 200
    expect platform.get("/migrations").status() == if is_made { 403 } else { 200 }
    if is_made { ok(log_in("root").get("/migrations")) }
  })
}
