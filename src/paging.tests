import server/scenarios
import ./scenes { set_up_world, with_server }

test "a page's limit is from 1 to 200" with scenarios {
  with_server(() => {
    platform = set_up_world().platform
    for (limit, status) in [(0, 400), (1, 200), (200, 200), (201, 400)] {
      expect platform.get("/migrations?limit={limit}").status() == status
    }
  })
}

test "a page has 50 items unless it's given a limit" with scenarios {
  with_server(() => {
    world = set_up_world()
    for _ in 0..51 { _ = world.publish([]) }
    first = world.publisher.get("/apps")
    expect first.int_at("items.size") == 50

    last = world.publisher.get("/apps?from={first.text_at("next")}")
    expect last.int_at("items.size") == 1 and last.json_at("next") == "null"
  })
}
