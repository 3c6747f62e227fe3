// The platform's one account, which the settings name at each start.
import settings
import server/members { Members }
import server/rules
import server/saved_state { Tx }
import ./state { database, ordinary_role, platform_role }

// The ids of the members who have the platform's role, but for this one.
fn rivals_of(all: Members, id: Str) -> List<Text> {
  var rivals = List<Text>(), after = ""
  loop {
    page = all.list(after, limit: 1_000)
    for member in page.items {
      if member.role >= platform_role and member.id != id { rivals.push(member.id) }
    }

    after = page.next else return rivals
  }
}

fn demote_rivals(edit tx: Tx, id: Str) {
  for rival in rivals_of(tx.members, id) {
    members.set_role(edit tx, rival, ordinary_role, members.allowed_by_app(), database)
  }
}

// If PLATFORM_NAME makes a platform account or names one, every other becomes an ordinary member.
// Call this before any request is answered.
pub fn set_up_account() {
  // This is one change, so that a crash can't leave both.
  members.add_admin_from_env_with(
    "PLATFORM_NAME",
    "PLATFORM_PASSWORD",
    database,
    platform_role,
    (draft, added) => demote_rivals(edit draft.tx, added.id),
  )

  // Older data may have several.
  name = settings.text("PLATFORM_NAME") else return
  named = database.members().by_name(name) else return
  if named.role >= platform_role and not rivals_of(database.members(), named.id).is_empty() {
    database.change(rules.no_caller(), (_, tx) => {
      demote_rivals(edit tx, named.id)
      tx.allow_when_full()
    })
  }
}
