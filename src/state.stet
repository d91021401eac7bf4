// The stored data, and the rules that every change to it has to keep.
import server/saved_state { Tx }
import server/store
import ./terms { Name, Terms }

// One sharing out of posts, as after an election.
pub data Round { title: Name, closes_at: Moment, terms: Terms }

pub type State { pub rounds: store.Table<Text, Round> = store.Table() }
pub State is store.Tables

pub const database = saved_state.Database<State>.new()

pub State is saved_state.Stored {
  fn rules(before: State, after: State, edit tx: Tx) {
    // A new table won't compile until it's listed here.
    State { rounds } = after

    is_fixed = rounds.all_old_rows(before.rounds, _ => false)
    kept_fixed = tx.keeps_rule("what has been published never changes", is_fixed)
    proved require kept_fixed
  }
}
