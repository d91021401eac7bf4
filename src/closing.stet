// Closes each round when its time comes, or once the server is back if it was down then.
import server/http
import server/jobs
import server/saved_state { Tx }
import ./allocation
import ./state { database, Round, State }

pub fn add_job(edit router: http.Router<Text>) {
  router.background(
    () => jobs.when_due(database, state => state.rounds.times(it => it.closes), close)
  )
}

// The picks are saved, so that no later release can change what has been published.
fn close(edit state: State, edit tx: Tx, id: Str) {
  round = state.rounds.get(id) else panic("a round that's due is stored")

  // If the clock has just been set back, the job comes back to this round.
  if round.stage is not :open or tx.now < round.closes_at { return }

  picks = allocation.allocate(round.terms, round.held, state.unseal_lists(id, round.terms))
  state.rounds.put(id, Round { ..round, stage: :closed(picks) })
}
