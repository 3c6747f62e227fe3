// A plain model of the service, written from the spec. The server stores operations, but the model
// stores the names of permissions, and a migration rewrites each list of them. It shares no code
// with the server, so that each checks the other.
import json { Json }

pub type Names = List<Text>

// Ada always runs Initech and Gil always runs Globex. Any other job can come and go.
pub type Member = ann | ada | gil

pub table Company | boss: Member {
  initech         | :ada
  globex          | :gil
}

pub table App | publisher: Str {
  planner     | "acme"
  notes       | "other"
}

pub data ModelFeature {
  name: Text,
  needs: Names,
  is_essential: Bool,
  retired_operations: List<Text> = [],
}

pub data Publisher is Json { name: Text, owner: Text, is_approved: Bool }
pub data Job { department: Text, is_admin: Bool }
pub data ModelDecision { allow: Names = [], deny: Names = [] }

pub data Link {
  path: Text,
  company: Company,
  member: Member,
  app: App,
  agreed: Names = [],
  withdrawn: Names = [],
}

// A line of a report.
pub data Line {
  migration: Text,
  link: Link,
  lost_operations: List<Text>,
  disabled_features: List<Text>,
}

pub data Totals is Json { grants: Int, connections_losing_operations: Int, features_disabled: Int }

// What a migrated permission's name now stands for.
pub data OldName { successors: Names, lost_a_permission: Bool = false }

pub data Model {
  permissions: Map<Text, Names> = Map(),
  operation_count: Int = 0,  // This includes those that are retired.
  old_names: Map<Text, OldName> = Map(),
  publishers: Map<Text, Publisher> = Map(),
  features: [List<ModelFeature>; 2] = [[], []],  // By app.
  jobs: Map<(Company, Member), Job> = Map(),
  ceilings: Map<(Company, Text), Names> = Map(),
  decisions: Map<(Company, App, Text), ModelDecision> = Map(),  // The text is a department or "*".
  links: List<Link> = [],
  lines: List<Line> = [],
  totals: Map<Text, Totals> = Map(),  // By migration.
  ended: List<Text> = [],             // The paths of connections that are gone.
}

pub fn Model.department(self, link: Link) -> Text { @jobs[(link.company, link.member)].department }

pub fn Model.decision(self, link: Link, department: Str) -> ModelDecision {
  @decisions.get((link.company, link.app, department)) else ModelDecision {}
}

pub fn Model.is_denied(self, link: Link, name: Str) -> Bool {
  @decision(link, "*").deny.has(name) or @decision(link, @department(link)).deny.has(name)
}

// The ceilings that keep this permission from this connection.
pub fn Model.blockers(self, link: Link, name: Str) -> List<Text> {
  department = @department(link)
  var exempt = List<Text>()
  if @decision(link, "*").allow.has(name) { exempt.push("*/*") }
  if @decision(link, department).allow.has(name) { exempt += ["*/*", "*/{department}"] }
  @ceilings.filter_map(((company, scope), allowed) => {
    applies = company == link.company
      and (scope.starts_with("*/") or scope.starts_with(link.app.publisher))
      and (scope.ends_with("/*") or scope.ends_with(department))
    if applies and not allowed.has(name) and not exempt.has(scope) { some(scope) } else { none }
  })
}

pub fn Model.is_allowed(self, link: Link, name: Str) -> Bool {
  not @is_denied(link, name) and @blockers(link, name).is_empty()
}

pub fn Model.declares(self, app: App, name: Str) -> Bool {
  @features[Int(app)].any(feature => feature.needs.has(name))
}

pub fn Model.held(self, link: Link) -> Names {
  @permissions.keys().sorted().filter(name => {
    @declares(link.app, name) and link.agreed.has(name) and @is_allowed(link, name)
  })
}

pub fn Model.held_operations(self, link: Link) -> List<Text> {
  @held(link).flat_map(name => @permissions[name]).sorted()
}

// The names of the features that work.
pub fn Model.enabled(self, link: Link) -> List<Text> {
  held = @held(link)
  @features[Int(link.app)]
    .filter(it => it.retired_operations.is_empty() and it.needs.all(name => held.has(name)))
    .map(it => it.name)
}

// What to ask the user for, and what to ask an administrator for.
pub fn Model.asks(self, link: Link) -> (Names, Names) {
  var user = Names(), admin = Names()
  (declared, enabled) = (@features[Int(link.app)], @enabled(link))
  essential = declared.filter(it => it.is_essential)
  asking = if essential.any(it => not enabled.has(it.name)) { essential } else { declared }
  for feature in asking {
    if not feature.retired_operations.is_empty() { continue }
    if feature.needs.any(it => link.withdrawn.has(it) or @is_denied(link, it)) { continue }
    blocked = feature.needs.filter(name => not @is_allowed(link, name))
    for name in blocked { admin.push_unique(name) }
    for name in feature.needs {
      if blocked.is_empty() and not link.agreed.has(name) { user.push_unique(name) }
    }
  }

  (user.sorted(), admin.sorted())
}

fn rewrite(edit names: Names, name: Str, successors: Names) {
  if names.has(name) { names = names.filter(it => it != name) + successors }
}

pub fn Model.migrate(edit self, name: Str, parts: [(Text, Names)]) {
  whole = @permissions.swap_remove(name) else panic("only a current permission is migrated")
  for (part, operations) in parts { @permissions[part] = operations }
  successors = parts.map(part => part.0)
  for edit declared in @features {
    for edit feature in declared {
      if parts.is_empty() and feature.needs.has(name) { feature.retired_operations += whole }
      rewrite(edit feature.needs, name, successors)
    }
  }

  @old_names[name] = OldName { successors: [name] }
  for old_name in @old_names.keys() {
    edit meaning = @old_names[old_name]
    if parts.is_empty() and meaning.successors.has(name) { meaning.lost_a_permission = true }
    rewrite(edit meaning.successors, name, successors)
  }

  for scope in @ceilings.keys() { rewrite(edit @ceilings[scope], name, successors) }
  for key in @decisions.keys() {
    rewrite(edit @decisions[key].allow, name, successors)
    rewrite(edit @decisions[key].deny, name, successors)
  }

  for edit link in @links {
    rewrite(edit link.agreed, name, successors)
    rewrite(edit link.withdrawn, name, successors)
  }
}

pub fn Model.end_links(edit self, is_ended: fn(Link) -> Bool) {
  @ended += @links.filter(link => is_ended(link)).map(link => link.path)
  @links.retain(link => not is_ended(link))
}

pub fn Model.may_list(self, member: Member, link: Link) -> Bool {
  @jobs.get((link.company, member)) is some(job) and (job.is_admin or member == link.member)
}
