// The routes for what came of a closed round.
import error
import server/http { Anyone, Request, Staff }
import server/verbs { Verbs }
import ./access
import ./allocation
import ./report { Report }
import ./state { database }
import ./what_if { Effect }

pub fn add_routes(edit router: http.Router<Text>) {
  router.read("GET /rounds/:id/result", show)
  router.read("GET /rounds/:id/what-if", show_move)
}

fn show(_: Anyone, request: Request, id: Str) -> Report {
  database.read(request, state => {
    round = error.found(state.rounds.get(id))
    Report(round.terms, round.picks())
  })
}

data Move is http.Query { from: Text, to: Text }

// This is for staff alone, since it shows wishes that the real sequence never reached.
fn show_move(caller: Staff<Text>, request: Request, id: Str, move: Move) -> Effect {
  database.read(request, state => {
    round = error.found(state.rounds.get(id))
    from =
      error.check_field("from", round.terms.find_party(move.from), "isn't a party of this round")
    to = error.check_field("to", round.terms.find_party(move.to), "isn't a party of this round")
    moved = what_if.move_member(round.terms, from, to)
    picks = allocation.allocate(moved, access.read_all_lists(state, caller, id))
    Effect(moved, round.picks(), picks)
  })
}
