fn set_of(words: Str) -> Operations { Set.of(words.words().map(word => "{word}")) }

fn sample() -> Catalog {
  var catalog = Catalog()
  catalog.define("calendar", set_of("read write"))
  catalog.define("files", set_of("download"))
  catalog
}

fn split_into(first: Str, second: Str, second_name: Str = "b") -> Change {
  :split([
    Part { name: "a", operations: set_of(first) },
    Part { name: second_name, operations: set_of(second) },
  ])
}

test "old operations are found under their new names, through several migrations" {
  split = sample().migrated("calendar", split_into("read", "write"))
  expect split.permissions_for(set_of("read write download")) == ["a", "b", "files"]

  later = split.migrated("a", :rename("view")).migrated("b", :retire)
  expect later.permissions_for(later.meaning("calendar")) == ["view"]
  expect later.follows(sample()) and not sample().follows(later)
}

test "a split has to divide exactly the permission's operations" {
  expect sample().migrated("calendar", split_into("read", "write delete")) fails :adds_operation
  expect sample().migrated("calendar", split_into("read", "write download")) fails :adds_operation
  expect sample().migrated("calendar", split_into("read", "read write")) fails :repeats_operation
  expect sample().migrated("calendar", split_into("read write", "")) fails :no_operations
  expect sample().migrated("calendar", :split([])) fails :omits_operation
}

test "a name is never given a second meaning" {
  name = each("calendar", "files")
  expect sample().migrated("calendar", :rename(name)) fails :name_taken
  expect sample()
    .migrated("calendar", split_into("read", "write", each(name, "a"))) fails :name_taken

  var retired = sample().migrated("files", :retire)
  expect retired.define("files", set_of("upload")) fails :name_taken
}

test "only a current permission is migrated" {
  after =
    sample().migrated("calendar", each(:retire, :rename("agenda"), split_into("read", "write")))
  expect after.migrated("calendar", :retire) fails :already_migrated
  expect after.migrated("mail", :retire) fails :unknown_permission
}

test "a retired operation can't be brought back" {
  var catalog = sample().migrated("files", :retire)
  expect catalog.define("storage", set_of("download")) fails :operation_taken
}
