// How much of the server's memory migrations and their reports may use up.
//
// The store refuses most writes at 75%, and those that take access away at 77%. Left to itself, it
// would let reports go as far as that. They stop well short, since while one is waiting, each
// withdrawal also has to keep the row that it replaces. Those rows stop short too, since an
// employee has to sign in before they can withdraw, and the store refuses that at 77%.
import runtime

fn is_under(percent: Int) -> Bool {
  limit = runtime.read(:memory_limit) else return true
  used = runtime.read(:memory_long_lived) else return true
  used < limit / 100 * percent
}

// Each is true if there's room for it. Renames and splits stop first, so that the reports that have
// begun can usually be finished.
pub data Room { for_new_names: Bool, for_reports: Bool, for_history: Bool }

pub fn measure() -> Room {
  Room { for_new_names: is_under(50), for_reports: is_under(60), for_history: is_under(76) }
}
