// The stored data, and the rules that every change to it follows.
import server/saved_state { Tx }
import server/store

pub data Publisher { owner: Text }
pub data PublisherIndexes { owner: store.Index<Text> }

pub PublisherIndexes is store.Indexes<Text, Publisher> {
  fn add_keys(edit self, _name: Text, publisher: Publisher) { @owner.add(publisher.owner) }
}

pub type State {
  // By name.
  pub publishers: store.Table<Text, Publisher, store.InMemory, PublisherIndexes> = store.Table(),
}

pub State is store.Tables

pub const database = saved_state.Database<State>.new()

pub State is saved_state.Stored {
  keeps_members = true

  // This runs after every change, whichever route or job made it. If a rule is broken, nothing is
  // saved.
  fn rules(before: State, after: State, edit tx: Tx) {
    // A new table won't compile until it's listed here.
    State { publishers } = after

    // Ceilings name publishers, so a name that changed hands would inherit another's trust.
    publishers_stay = publishers.all_old_rows(before.publishers, _ => false)
      and publishers.all_new_values(before.publishers, it => it.owner, id => id == tx.user_id)
    kept_publishers_stay =
      tx.keeps_rule("a publisher stays with who registered it", publishers_stay)
    proved require kept_publishers_stay
  }
}
