// What each name of a permission stands for. Names are kept for good, and many may stand for the
// same thousands of operations, so each operation is kept once, and a name lists their positions.
import server/store

pub type Meanings { operations: Set<Text> = Set(), positions: Map<Text, List<Int>> = Map() }
  claim every _, list in @positions {
    every at in list { 0 <= at < @operations.size }
  }

pub Meanings is store.Row
pub Meanings is Equal

pub fn Meanings.new() -> Meanings {
  claim every name: Text { not result.has(name) }

  Meanings {}
}

pub fn Meanings.has(self, name: Str) -> Bool { @positions.has(name) }

pub spec fn Meanings.stands_for(self, name: Text, operation: Text) -> Bool {
  opaque

  claim if result { @has(name) }

  @positions.get(name) is some(list) and any at in list { @operations.key_at(at) == operation }
}

pub fn Meanings.names(self) -> List<Text> { @positions.keys() }
pub fn Meanings.name_count(self) -> Int { @positions.size }

// This counts an operation once for each name that stands for it.
pub fn Meanings.total_size(self) -> Int { @positions.map((_, list) => list.size).sum() }

// Adds the operations that a known name stands for to a set.
pub fn Meanings.gather(self, name: Str, edit into: Set<Text>) {
  claim @has(name)
  claim every operation: Text {
    into.has(operation) == ((old into).has(operation) or @stands_for(name, operation))
  }

  list = @positions[name]
  for done, at in list {
    invariant every operation: Text {
      into.has(operation)
        == ((old into).has(operation)
          or any i in 0..done { @operations.key_at(list[i]) == operation })
    }

    into.add(@operations.key_at(at))
  }
}

pub fn Meanings.operations_of(self, name: Str) -> Set<Text> {
  claim @has(name)
  claim every operation: Text { result.has(operation) == @stands_for(name, operation) }

  var operations = Set<Text>()
  @gather(name, edit operations)
  operations
}

pub fn Meanings.first_operation_of(self, name: Str) -> Text {
  @operations.key_at(@positions[name][0])
}

// Whether this has all of an earlier one's names, with their meanings.
pub fn Meanings.extends(self, earlier: Meanings) -> Bool {
  claim result == @only_adds_to(earlier)
  claim if result {
    every name: Text {
      if earlier.has(name) {
        @has(name) and every operation: Text {
          @stands_for(name, operation) == earlier.stands_for(name, operation)
        }
      }
    }
  }

  earlier.operations.size <= @operations.size
    and every at in 0..earlier.operations.size {
      @operations.key_at(at) == earlier.operations.key_at(at)
    }
    and earlier.positions.all((name, list) => @positions.get(name) == list)
}

pub spec fn Meanings.only_adds_to(self, earlier: Meanings) -> Bool {
  starts_with(@operations, earlier.operations)
    and every name, list in earlier.positions { @positions.get(name) == list }
}

spec fn starts_with(later: Set<Text>, earlier: Set<Text>) -> Bool {
  earlier.size <= later.size
    and every at in 0..earlier.size { later.key_at(at) == earlier.key_at(at) }
}

// Returns an operation's position, after adding it if it's new.
fn place(edit operations: Set<Text>, operation: Str) -> Int {
  claim 0 <= result < operations.size and operations.key_at(result) == operation
  claim starts_with(operations, old operations)

  if operations.position(operation) is some(at) { return at }
  operations.add(operation)
  operations.size - 1
}

// Adds a name that's new.
pub fn Meanings.add(edit self, name: Str, operations: Set<Text>) {
  claim every other: Text { @has(other) == (other == name or (old self).has(other)) }
  claim every other: Text {
    every operation: Text {
      @stands_for(other, operation)
        == if other == name {
          operations.has(operation)
        } else {
          (old self).stands_for(other, operation)
        }
    }
  }

  claim if not (old self).has(name) { @only_adds_to(old self) }

  var list = List<Int>()
  for operation in operations {
    invariant starts_with(@operations, old @operations)
    invariant every at in list {
      0 <= at < @operations.size and operations.has(@operations.key_at(at))
    }

    invariant every done in operations {
      _rest.has(done) or any at in list { @operations.key_at(at) == done }
    }

    list.push(place(edit @operations, operation))
  }

  @positions[name] = list
}

// Some operations that are next to each other, by position. A permission's are defined together, so
// a few of these can stand for thousands.
pub data Run { start: Int, end: Int }

spec fn covers(runs: [Run], at: Int) -> Bool {
  any run in runs { run.start <= at < run.end }
}

// Whether these runs stand for this operation.
pub spec fn Meanings.packs(self, runs: [Run], operation: Text) -> Bool {
  @operations.position(operation) is some(at) and covers(runs, at)
}

fn runs_of(positions: [Int]) -> List<Run> {
  claim every at: Int { covers(result, at) == positions.has(at) }

  var runs = List<Run>()
  for next in positions {
    invariant every run in runs { run.start < run.end }

    if runs.last()?.end == next {
      runs[runs.size - 1].end += 1
    } else {
      runs.push(Run { start: next, end: next + 1 })
    }
  }

  runs
}

// No operation's position ever changes, so any later Meanings can unpack the result.
pub fn Meanings.pack(self, operations: Set<Text>) -> List<Run> {
  claim every operation: Text { @packs(result, operation) == operations.has(operation) }

  var positions = List<Int>()
  for operation in operations {
    invariant every at in positions {
      0 <= at < @operations.size and operations.has(@operations.key_at(at))
    }

    invariant every done in operations {
      _rest.has(done) or (@operations.position(done) is some(at) and positions.has(at))
    }

    positions.push(@operations.position(operation) else panic("a stored operation has a name"))
  }

  runs_of(positions.sorted())
}

pub fn Meanings.unpack(self, runs: [Run]) -> Set<Text> {
  claim every operation: Text { result.has(operation) == @packs(runs, operation) }

  var operations = Set<Text>()
  for done, run in runs {
    for next in run.start..run.end {
      invariant every operation: Text {
        operations.has(operation)
          == (@packs(runs[..done], operation)
            or (@operations.position(operation) is some(at) and run.start <= at < next))
      }

      operations.add(@operations.key_at(next))
    }
  }

  operations
}
