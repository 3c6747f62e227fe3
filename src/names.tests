import json
import unicode
import server/scenarios { Reply }
import ./scenes { id_of, set_up_world, with_server, World }

// Creates an app, redeclares one and creates a company, all with this name.
fn use_title(world: World, name: Str) -> List<Reply> {
  app = "\{\"name\":{json.quote(name)},\"features\":[]}"
  company = json.object()
    .put("name", name)
    .put("administrator", id_of(world.admin))
    .put("department", "sales")
  [
    world.publisher.post("/publishers/acme/apps", app),
    world.publisher.put("/apps/{world.publish([])}", app),
    world.platform.post("/companies", company.finish()),
  ]
}

test "an app or a company can't have a name that disguises itself" with scenarios {
  with_server(() => {
    name = each("Plan\u{202E}ner", "Plan\nner", "\u{1B}[2KPlanner", " ", "  ")
    for reply in use_title(set_up_world(), name) { expect reply.status() == 400 }
  })
}

test "a name in any script comes back unchanged" with scenarios {
  with_server(() => {
    name = each("יומן", "Café Planner", " 予定 ", "برنامه\u{200C}ریز")
    for reply in use_title(set_up_world(), name) { expect reply.text_at("name") == name }
  })
}

test "of all characters, just controls and explicit changes of direction are illegible" {
  // LRE, RLE, PDF, LRO and RLO, and then LRI, RLI, FSI and PDI.
  directions =
    "\u{202A}\u{202B}\u{202C}\u{202D}\u{202E}\u{2066}\u{2067}\u{2068}\u{2069}".char_list()
  for code in 0..=0x10FFFF {
    c = Char.of(u32(code)) else continue
    is_fine = unicode.category(c) is not :control and not directions.has(c)
    expect is_legible("a{c}b") == is_fine
    expect is_legible("{c}") == (is_fine and c != ' ')
  }
}
