import bytes
import ./sets { set_of }

fn sample() -> Catalog {
  var catalog = Catalog()
  catalog.define("calendar", set_of("read write"))
  catalog.define("files", set_of("download"))
  catalog
}

fn split_into(first: Str, second: Str, second_name: Str = "b") -> Change {
  :split([
    Part { name: "a", operations: set_of(first) },
    Part { name: second_name, operations: set_of(second) },
  ])
}

test "old operations are found under their new names, through several migrations" {
  split = sample().migrated("calendar", split_into("read", "write"))
  expect split.permissions_for(set_of("read write download")) == ["a", "b", "files"]

  later = split.migrated("a", :rename("view")).migrated("b", :retire)
  expect later.permissions_for(later.operations_of("calendar")) == ["view"]
  expect later.follows(sample()) and not sample().follows(later)
}

test "a split has to divide exactly the permission's operations" {
  expect sample().migrated("calendar", split_into("read", "write delete")) fails :adds_operation
  expect sample().migrated("calendar", split_into("read", "write download")) fails :adds_operation
  expect sample().migrated("calendar", split_into("read", "read write")) fails :repeats_operation
  expect sample().migrated("calendar", split_into("read write", "")) fails :no_operations
  expect sample().migrated("calendar", :split([])) fails :omits_operation
}

test "a name is never given a second meaning" {
  name = each("calendar", "files")
  expect sample().migrated("calendar", :rename(name)) fails :name_taken
  expect sample()
    .migrated("calendar", split_into("read", "write", each(name, "a"))) fails :name_taken

  var retired = sample().migrated("files", :retire)
  expect retired.define("files", set_of("upload")) fails :name_taken
}

test "only a current permission is migrated" {
  after =
    sample().migrated("calendar", each(:retire, :rename("agenda"), split_into("read", "write")))
  expect after.migrated("calendar", :retire) fails :already_migrated
  expect after.migrated("mail", :retire) fails :unknown_permission
}

test "a retired operation can't be brought back" {
  var catalog = sample().migrated("files", :retire)
  expect catalog.define("storage", set_of("download")) fails :operation_taken
}

// A rename of the largest permission, or a split that takes this many operations off it.
type Step = rename | split(u8)

// Every change of permissions saves the whole catalog, and may write 64 MiB with all else that it
// does.
test "no run of renames and splits makes the catalog too large to retire from" (
  first: Step,
  others: List<Step>,
) {
  set_time_limit(120s)
  steps = [first] + others
  var catalog = sample(), operations = List.filled_by(4_990, i => "o{i.zero_pad(63)}"), done = 0
  catalog.define("p0", Set.of(operations))
  while done < 250 {
    next = "p{done + 1}"
    change: Change = match steps[done % steps.size] {
      :split(count) if 0 < count < operations.size => {
        part = Part {
          name: "q{done}",
          operations: Set.of(operations.split_off(operations.size - count)),
        }

        :split([part, Part { name: next, operations: Set.of(operations) }])
      }
      else => :rename(next)
    }

    catalog = catalog.migrated("p{done}", change) catch _ { break }
    done += 1
  }

  expect done >= 100
  var row = List<u8>()
  bytes.write_row(catalog, edit row)
  expect row.size < 8 << 20
  for name in ["files", "p{done}"] {
    expect catalog.migrated(name, :retire).permissions_for(catalog.operations_of(name)).is_empty()
  }
}

test "renames and splits stop at either limit, but definitions and retirements don't" {
  // Either leaves room for just one rename of calendar.
  sizes: List<Int> = each(List.filled(19_997, 1), List.filled(119, 5_000) + [4_995])
  var catalog = sample()
  for at, size in sizes {
    catalog.name_operations("p{at}", Set.of(List.filled_by(size, i => "op{i}")))
  }

  catalog = catalog.migrated("calendar", :rename("agenda"))
  expect catalog.migrated("files", :rename("docs")) fails :too_many_migrations
  expect catalog.migrated("agenda", split_into("read", "write")) fails :too_many_migrations
  catalog.define("chat", set_of("post"))
  expect not catalog.migrated("agenda", :retire).is_live("read")
}
