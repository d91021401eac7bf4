// The stored data, and the rules that every change to it has to keep.
import server/saved_state { Tx }
import server/store
import ./terms { Name, Terms }

pub type Stage = open | withdrawn

// One sharing out of posts, as after an election.
pub data Round { title: Name, closes_at: Moment, terms: Terms, stage: Stage = :open }

pub fn Round.is_open_at(self, now: Moment) -> Bool { @stage is :open and now < @closes_at }

pub type State { pub rounds: store.Table<Text, Round> = store.Table() }
pub State is store.Tables

pub const database = saved_state.Database<State>.new()

pub State is saved_state.Stored {
  fn rules(before: State, after: State, edit tx: Tx) {
    // A new table won't compile until it's listed here.
    State { rounds } = after

    is_fixed = rounds.all_changes(before.rounds, (_, old_round, new_round) => {
      was = old_round else return true
      round = new_round else return false
      Round { ..round, stage: was.stage } == was
        and (was.stage is :open or round.stage == was.stage)
    })

    kept_fixed = tx.keeps_rule("what has been published never changes", is_fixed)
    proved require kept_fixed
  }
}
