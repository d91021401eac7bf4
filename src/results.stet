// The routes for what came of a closed round.
import error
import server/http { Anyone, Request }
import server/verbs { Verbs }
import ./report { Report }
import ./state { database }

pub fn add_routes(edit router: http.Router<Text>) { router.read("GET /rounds/:id/result", show) }

fn show(_: Anyone, request: Request, id: Str) -> Report {
  database.read(request, state => {
    round = error.found(state.rounds.get(id))
    Report(round.terms, round.picks())
  })
}
