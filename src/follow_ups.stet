// The route that opens a round which carries on from an earlier one.
import error
import json { Json }
import server/http { Created, Reply, Request, Response, Staff }
import server/verbs { Verbs }
import ./access
import ./board { Pick }
import ./carry_over { NewSeats, Vacated }
import ./rounds { RoundView }
import ./state { database, Round, State }
import ./terms { Name, Office, Post, Terms }

pub fn add_routes(edit router: http.Router<Text>) {
  router.write("POST /rounds/:id/follow-up", open)
}

data NewFollowUp is Json {
  title: Name,
  closes_at: Moment,
  vacate: List<Vacated> = [],
  seats: List<NewSeats> = [],
}

fn open(caller: Staff<Text>, request: Request, id: Str, new: NewFollowUp) -> Response {
  database.write(request, caller, (state, tx) => {
    access.check_staff(tx)
    new_id = tx.new_id()
    Created(store_follow_up(edit state, id, new_id, new, tx.now)).respond()
  })
}

fn store_follow_up(
  edit state: State,
  earlier_id: Str,
  id: Str,
  new: NewFollowUp,
  now: Moment,
) -> RoundView {
  earlier = error.found(state.rounds.get(earlier_id))
  picks = earlier.picks()
  if state.follow_up_of(earlier_id) is not none {
    fail error.conflict("The round already has a follow-up.", code: "already_followed")
  }

  held = carry_over.still_held(earlier.terms, picks, new.vacate)
  terms = carry_over.with_seats(earlier.terms, new.seats)
  rounds.check_closing_time(new.closes_at, now)
  if not has_vacancy(terms, held) {
    fail error.conflict("Every post would be held.", code: "nothing_vacant")
  }

  round = Round { title: new.title, closes_at: new.closes_at, terms, follows: earlier_id, held }
  state.rounds.insert(id, round)
  rounds.view(state, id, round)
}

fn has_vacancy(terms: Terms, held: [Pick]) -> Bool {
  any committee in 0..terms.committees.size {
    Office.all.any(office => held.all(pick => pick.post != Post { committee, office }))
  }
}
