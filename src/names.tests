import json
import server/scenarios { Reply }
import ./scenes { id_of, set_up_world, with_server, World }

// Creates an app, redeclares one and creates a company, all with this name.
fn use_title(world: World, name: Str) -> List<Reply> {
  app = "\{\"name\":{json.quote(name)},\"features\":[]}"
  company = json.object()
    .put("name", name)
    .put("administrator", id_of(world.admin))
    .put("department", "sales")
  [
    world.publisher.post("/publishers/acme/apps", app),
    world.publisher.put("/apps/{world.publish([])}", app),
    world.platform.post("/companies", company.finish()),
  ]
}

test "an app or a company can't have a name that disguises itself" with scenarios {
  with_server(() => {
    name = each("Plan\u{202E}ner", "Plan\nner", "\u{1B}[2KPlanner", " ", "  ")
    for reply in use_title(set_up_world(), name) { expect reply.status() == 400 }
  })
}

test "a name in any script comes back unchanged" with scenarios {
  with_server(() => {
    name = each("יומן", "Café Planner", " 予定 ", "برنامه\u{200C}ریز")
    for reply in use_title(set_up_world(), name) { expect reply.text_at("name") == name }
  })
}
