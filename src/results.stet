// The routes for what came of a closed round.
import error
import server/http { Anyone, Request, Staff }
import server/verbs { Verbs }
import ./access
import ./allocation
import ./report { Report }
import ./state { database, State }
import ./what_if { Effect }

pub fn add_routes(edit router: http.Router<Text>) {
  router.read("GET /rounds/:id/result", show)
  router.read("GET /rounds/:id/what-if", show_move)
}

fn show(_: Anyone, request: Request, id: Str) -> Report {
  database.read(request, state => report_of(state, id))
}

pub fn report_of(state: State, id: Str) -> Report {
  // A closed round's report is made from its own terms and saved picks, and no other round has one.
  claim if state.rounds.row(id) is some(round) and round.stage is :closed(picks) {
    succeeds and result == Report(round.terms, picks, round.held.size)
  } else {
    fails
  }

  round = error.found(state.rounds.get(id))
  Report(round.terms, round.picks(), round.held.size)
}

pub data Move is http.Query { from: Text, to: Text }

fn show_move(caller: Staff<Text>, request: Request, id: Str, move: Move) -> Effect {
  database.read(request, state => effect_of(state, caller, id, move))
}

// This is for staff alone, since it shows wishes that the real sequence never reached.
pub fn effect_of(state: State, caller: Staff<Text>, id: Str, move: Move) -> Effect {
  // It replays the sealed lists with the move that was asked for, and compares the saved picks.
  claim if state.rounds.row(id) is some(round)
      and round.stage is :closed(picks)
      and round.terms.find_party(move.from) is some(from)
      and round.terms.find_party(move.to) is some(to)
      and what_if.move_member(round.terms, from, to) returns moved {
    succeeds
      and identical(
        result,
        Effect(
          moved,
          picks,
          allocation.allocate(moved, round.held, state.unseal_lists(id, round.terms)),
          round.held.size,
        ),
      )
  } else {
    fails
  }

  round = error.found(state.rounds.get(id))
  from = error.check_field("from", round.terms.find_party(move.from), "isn't a party of this round")
  to = error.check_field("to", round.terms.find_party(move.to), "isn't a party of this round")
  moved = what_if.move_member(round.terms, from, to)
  picks = allocation.allocate(moved, round.held, access.read_all_lists(state, caller, id))
  Effect(moved, round.picks(), picks, round.held.size)
}
