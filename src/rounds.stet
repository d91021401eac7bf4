// The routes that open rounds and publish their terms.
import error
import json { Json }
import server/http { Created, Reply, Request, Response, Staff }
import server/verbs { Verbs }
import ./state { database, Round }
import ./terms { Name, Terms }

pub fn add_routes(edit router: http.Router<Text>) { router.write("POST /rounds", open) }

data NewRound is Json { title: Name, closes_at: Moment, terms: Terms }
data RoundView is Json { id: Text, title: Text, closes_at: Moment, terms: Terms }

fn view(id: Str, round: Round) -> RoundView {
  RoundView { id, title: round.title, closes_at: round.closes_at, terms: round.terms }
}

fn open(caller: Staff<Text>, request: Request, new: NewRound) -> Response {
  error.check(
    new.terms.has_distinct_codes(),
    "Two parties or two committees have the same code.",
    code: "repeated_code",
  )

  database.write(request, caller, (state, tx) => {
    error.check(tx.now < new.closes_at, "The closing time has passed.", code: "closes_in_past")
    id = tx.new_id()
    round = Round { title: new.title, closes_at: new.closes_at, terms: new.terms }
    state.rounds.insert(id, round)
    Created(view(id, round)).respond()
  })
}
