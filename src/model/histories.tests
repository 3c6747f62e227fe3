// The histories on which the server is compared with the model. Some are generated, and the others
// reach what generated ones seldom do.
import server/scenarios
import ./driver { play, Step }

test "the server agrees with the model after every step" (steps: List<Step>) with scenarios {
  set_time_limit(120s)
  play(steps)
}

// Each of Ann's connections has something to lose, but for a ceiling on one of them.
const retirement: List<Step> = [:limit(:globex, 4, bits: 0b010), :migrate(:retire, which: 0)]

test "a long report is about the moment of its migration, whatever follows" (steps: List<Step>)
    with scenarios {
  set_time_limit(120s)
  play(retirement + steps, has_long_reports: true)
}

test "each kind of change leaves unfinished reports as they would have been" with scenarios {
  set_time_limit(120s)
  (calendar, files) = (u8(0b01_000000), u8(0b10))
  changes: List<List<Step>> = [
    [:declare(:planner, files, 0), :declare(:planner, 0, 0)],
    [:withdraw(which: 0, bits: calendar), :disconnect(which: 0)],
    [:migrate(:rename, which: 1), :agree(which: 1, bits: files)],
    [:connect(:globex, :gil, :planner, bits: files)],
    [:limit(:initech, 0, bits: 0), :limit(:initech, 0, bits: files)],
    [:lift(:globex, 4)],
    [:decide(:globex, :planner, none, 0b11, 0), :undecide(:globex, :planner, none)],
    [:decide(:globex, :planner, :sales, 0b11, 0), :decide(:initech, :planner, none, 0, 0b11)],
    [:employ(:globex, :ann, :legal, is_admin: false)],
    [:remove(:initech, :ann, by_themselves: false), :employ(:initech, :ann, :sales, false)],
  ]

  // The second report is about the rows as the change left them.
  change = changes[each(0..changes.size)]
  later: List<Step> = [:migrate(:retire, which: 1), :declare(:planner, 0, 0), :restart]
  play(retirement + change + later, has_long_reports: true)
}

test "one company's ceilings and dismissals don't reach another's connections" with scenarios {
  play([
    :limit(:globex, 0, bits: 0b001),
    :limit(:initech, 5, bits: 0b100),
    :withdraw(which: 0, bits: 0b010),
    :remove(:initech, :ann, by_themselves: false),
    :employ(:initech, :ann, :legal, is_admin: false),
    :connect(:initech, :ann, :planner, bits: 0b001),
    :disconnect(which: 1),
    :lift(:globex, 0),
    :connect(:globex, :ann, :planner, bits: 0),
  ])
}

test "an old name is followed through later migrations, in each kind of request" with scenarios {
  (latest, oldest) = (u8(0b01_000000), u8(0b11_000000))
  play([
    :migrate(:rename, which: 0),  // calendar
    :migrate(:split, which: 2),   // calendar-0r
    :withdraw(which: 0, bits: 0b10_000000),
    :agree(which: 0, bits: latest),
    :limit(:initech, 0, bits: latest),
    :define,
    :migrate(:retire, which: 2),  // calendar-1a
    :restart,
    :agree(which: 0, bits: oldest),
    :limit(:globex, 0, bits: oldest),
    :declare(:notes, oldest, 0),
    :connect(:globex, :gil, :planner, bits: oldest),
    :withdraw(which: 0, bits: oldest),
  ])
}

// Generated histories seldom have two decisions and a ceiling that all match one connection.
test "two decisions meet each kind of ceiling as the model says" with scenarios {
  set_time_limit(120s)
  var steps: List<Step> = [:limit(:initech, each(0..4), bits: 0)]
  decisions: List<(u8, u8)> = [(0b001, 0), (0b010, 0b001), (0b111, 0), (0, 0b100), (0, 0)]
  for (allow, deny) in decisions {
    steps.push(:decide(:initech, :planner, none, allow, deny))
    for (own_allow, own_deny) in decisions {
      steps.push(:decide(:initech, :planner, :legal, own_allow, own_deny))
    }
  }

  play(steps)
}

test "a line counts those who still want any feature that needs its permission" with scenarios {
  set_time_limit(120s)
  bits = each(0..8)
  play([
    :limit(:initech, 0, bits: 0),
    :employ(:initech, :ada, :legal, is_admin: true),
    :withdraw(which: 0, bits: u8(bits)),
    :withdraw(which: 1, bits: 0b100),
    :decide(:initech, :planner, :legal, allow: 0, deny: 0b001),
  ])
}

// Planner's features need a permission each, and a ceiling blocks the last. Ann has agreed to all
// three, and Ada, who's in the same department, only to the first.
fn with_essentials(marks: u8) -> List<Step> {
  [
    :employ(:initech, :ada, :legal, is_admin: true),
    :limit(:initech, 0, bits: 0b011),
    :declare_essentials(:planner, needs: [0b001, 0b010, 0b100], marks: marks),
  ]
}

test "an app with an essential feature asks as the model says" (steps: List<Step>) with scenarios {
  set_time_limit(120s)
  play(with_essentials(0b001) + steps)
}

test "each way to disable a feature meets each choice of marks as the model says" with scenarios {
  set_time_limit(120s)
  marks = u8(each(0..8))
  steps: List<Step> = [
    :withdraw(which: 0, bits: 0b001),
    :agree(which: 0, bits: 0b001),
    :decide(:initech, :planner, none, allow: 0, deny: 0b001),
    :undecide(:initech, :planner, none),
    :limit(:initech, 1, bits: 0b110),
    :lift(:initech, 1),
    :declare_essentials(:planner, needs: [0b001, 0b110, 0b101], marks: marks),
    :migrate(:split, which: 2),
    :migrate(:retire, which: 0),
  ]

  play(with_essentials(marks) + steps)
}

test "a permission can be renamed again and again" with scenarios {
  set_time_limit(120s)
  play(List.filled(70, Step.migrate(:rename, which: 2)))
}

test "definitions stop at the platform's limit on operations" with scenarios {
  set_time_limit(120s)
  play(retirement + List.filled(512, Step.define), has_long_reports: true)
}

test "report lines follow who works where, and outlast their connections" with scenarios {
  play([
    :limit(:globex, 0, bits: 0b010),
    :migrate(:retire, which: 0),
    :migrate(:split, which: 0),
    :employ(:initech, :gil, :sales, is_admin: true),
    :employ(:initech, :gil, :sales, is_admin: false),
    :remove(:initech, :ann, by_themselves: true),
    :employ(:initech, :ann, :legal, is_admin: false),
  ])
}
