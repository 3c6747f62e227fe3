// What a company allows one connection, by its ceilings and decisions. This doesn't depend on the
// catalog, so it serves for today's rows and for those that a report reads.
import ./catalog { Operations }
import ./names { wildcard }

// A ceiling or a decision that matches a connection, with whom it was made for.
pub data MatchingCeiling { publisher: Text, department: Text, allowed: Operations }
pub data MatchingDecision { department: Text, allow: Operations, deny: Operations }

// A decision outranks only a ceiling on all publishers, and never one on a department unless it's
// for that department too.
fn MatchingDecision.exempts(self, ceiling: MatchingCeiling, operation: Str) -> Bool {
  @allow.has(operation)
    and ceiling.publisher == wildcard
    and (ceiling.department == wildcard or ceiling.department == @department)
}

// All of the ceilings and decisions that match a connection.
pub data Policy { ceilings: List<MatchingCeiling>, decisions: List<MatchingDecision> }

// A reply asks this and `allows` of every operation, so both are inline.
pub inline fn Policy.denies(self, operation: Str) -> Bool {
  @decisions.any(decision => decision.deny.has(operation))
}

pub fn Policy.is_blocked_by(self, ceiling: MatchingCeiling, operation: Str) -> Bool {
  not ceiling.allowed.has(operation) and not @decisions.any(it => it.exempts(ceiling, operation))
}

pub inline fn Policy.allows(self, operation: Str) -> Bool {
  not @denies(operation) and not @ceilings.any(ceiling => @is_blocked_by(ceiling, operation))
}

// About how many operations it takes to gather this, or to work anything out from it.
pub fn Policy.weight(self) -> Int {
  @ceilings.sum(it => it.allowed.size) + @decisions.sum(it => it.allow.size + it.deny.size)
}
