import tasks
import server/scenarios
import ./scenes {
  app_json, employ, found_company, id_of, log_in, ok, permissions_json, refusal, set_up_world,
  sign_up, with_server,
}

test "an administrator adds departments and employees, and nobody else does" with scenarios {
  with_server(() => {
    (ada, ann) = (sign_up("ada"), sign_up("ann"))
    company = found_company(log_in("platform"), ada)
    expect ann.get(company).status() == 404
    expect refusal(employ(ada, company, ann, "legal")) == "422 unknown_department"

    ok(ada.put("{company}/departments/legal", ""))
    ok(employ(ada, company, ann, "legal"))
    expect ann.get(company).json_at("departments") == `["legal","sales"]`
    expect ann.get("/me").text_at("companies.0.department") == "legal"
    expect ada.get("{company}/employees").int_at("items.size") == 2
    expect refusal(employ(ann, company, ann, "sales", is_admin: true)) == "403 not_an_administrator"

    ok(ada.delete("{company}/employees/{id_of(ann)}"))
    expect ann.get(company).status() == 404
  })
}

test "an employee can leave, but can't remove anyone else" with scenarios {
  with_server(() => {
    (ada, ann) = (sign_up("ada"), sign_up("ann"))
    company = found_company(log_in("platform"), ada)
    ok(employ(ada, company, ann, "sales"))
    expect refusal(ann.delete("{company}/employees/{id_of(ada)}")) == "403 not_an_administrator"
    ok(ann.delete("{company}/employees/{id_of(ann)}"))
    expect ann.get("/me").json_at("companies") == "[]"
  })
}

test "when two administrators step down at once, one has to stay" with scenarios {
  with_server(() => {
    (ada, bo) = (sign_up("ada"), sign_up("bo"))
    company = found_company(log_in("platform"), ada)
    ok(employ(ada, company, bo, "sales", is_admin: true))
    statuses = simulate(only: [], () => tasks.map_index(2, i => {
      reply = if i == 0 {
        employ(ada, company, ada, "sales")
      } else {
        bo.delete("{company}/employees/{id_of(bo)}")
      }

      reply.status()
    }))

    expect statuses.sorted() == [204, 409]
  })
}

test "a company has at most 1,000 departments" with scenarios {
  with_server(() => {
    ada = sign_up("ada")
    company = found_company(log_in("platform"), ada)
    for i in 1..1_000 { ok(ada.put("{company}/departments/d{i}", "")) }
    expect refusal(ada.put("{company}/departments/more", "")) == "409 too_many_departments"
  })
}

test "only a member can be given a job" with scenarios {
  with_server(() => {
    (platform, ann) = (log_in("platform"), sign_up("ann"))
    new = `{"name":"Globex","administrator":"nonesuch","department":"legal"}`
    expect refusal(platform.post("/companies", new)) == "422 unknown_member"

    company = found_company(platform, ann)
    ok(ann.put("{company}/departments/legal", ""))
    position = `{"department":"legal","is_admin":false}`
    expect refusal(ann.put("{company}/employees/nonesuch", position)) == "422 unknown_member"
    expect ann.get("{company}/employees").int_at("items.size") == 1
  })
}

test "once a member is removed, a retry of their earlier write is refused" with scenarios {
  with_server(() => {
    world = set_up_world()
    pat = world.publisher.with_header("idempotency-key", "k")
    replies = List.filled_by(2, _ => pat.post("/publishers/acme/apps", app_json([])))
    expect replies.map(it => it.status()) == [201, 201]
    expect replies[0].text_at("id") == replies[1].text_at("id")

    ok(employ(world.admin, world.company, world.publisher, "legal"))
    ok(world.admin.delete("{world.company}/employees/{id_of(world.publisher)}"))
    expect refusal(pat.post("/publishers/acme/apps", app_json([]))) == "409 already_done"
    expect world.publisher.get("/apps").int_at("items.size") == 1
  })
}

test "once an administrator is demoted, a retry of their earlier write is refused" with scenarios {
  with_server(() => {
    world = set_up_world()
    ok(employ(world.admin, world.company, world.publisher, "legal", is_admin: true))
    pat = world.publisher.with_header("idempotency-key", "k")
    (ceilings, files) = ("{world.company}/ceilings", permissions_json("files"))
    expect pat.put("{ceilings}/*/*", files).status() == 200
    ok(world.lift("*/*"))
    expect pat.put("{ceilings}/*/*", files).status() == 200
    expect world.admin.get(ceilings).json_at("items") == "[]"

    ok(employ(world.admin, world.company, world.publisher, "legal"))
    expect refusal(pat.put("{ceilings}/*/*", files)) == "409 already_done"
    expect world.admin.get(ceilings).json_at("items") == "[]"
  })
}
