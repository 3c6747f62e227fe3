import ./policy { MatchingCeiling }
import ./sets { set_of }

// An app whose agenda needs "read", and whose booking needs "read" and "write".
fn planner(agreed: Str, withdrawn: Str = "", ceilings: [Str] = []) -> Standing {
  var catalog = Catalog(), consent = Consent()
  for name in ["read", "write", "share"] { catalog.define(name, set_of(name)) }
  consent.agree(set_of(agreed))
  consent.withdraw(set_of(withdrawn))
  features: List<Feature> = [
    Feature { name: "agenda", needs: set_of("read") },
    Feature { name: "booking", needs: set_of("read write") },
  ]

  matching =
    ceilings.map(it => MatchingCeiling { publisher: "*", department: "*", allowed: set_of(it) })
  policy = Policy { ceilings: matching, decisions: [] }
  Standing { catalog: Frozen.of(catalog), features, consent, policy }
}

test "an app holds what's declared, agreed to and under every ceiling" {
  expect planner("").held() == set_of("")
  expect planner("read write share").held() == set_of("read write")
  expect planner("read write", withdrawn: "read").held() == set_of("write")
  expect planner("read write", ceilings: ["read write", "read share"]).held() == set_of("read")
  expect planner("read write", ceilings: [""]).held() == set_of("")
}

test "a feature needs all of its operations" {
  standing = planner("read")
  expect standing.features.map(feature => standing.is_enabled(feature)) == [true, false]
  expect planner("").is_enabled(Feature { name: "help", needs: Set() })
}

test "the user is asked only for what would turn a feature on" {
  expect planner("").to_ask_user() == set_of("read write")
  expect planner("read").to_ask_user() == set_of("write")
  expect planner("", withdrawn: "write").to_ask_user() == set_of("read")
  expect planner("", withdrawn: "read").to_ask_user() == set_of("")
  expect planner("", ceilings: ["write"]).to_ask_user() == set_of("")
}

test "an administrator is asked only for features that the user hasn't turned down" {
  expect planner("").to_ask_admin() == set_of("")
  expect planner("", ceilings: ["read"]).to_ask_admin() == set_of("write")
  expect planner("write", withdrawn: "read", ceilings: ["read"]).to_ask_admin() == set_of("")
}
