// The route that opens a round which carries on from an earlier one.
import error
import json { Json }
import server/http { Created, Reply, Request, Response, Staff }
import server/verbs { Verbs }
import ./access
import ./board { is_gone, Pick }
import ./carry_over { NewSeats, NewSide, Vacated }
import ./closing_time { ClosingTime }
import ./round_view { RoundView }
import ./state { database, Round, State }
import ./terms { Name, Office, Post, Terms }

pub fn add_routes(edit router: http.Router<Text>) {
  router.write("POST /rounds/:id/follow-up", open)
}

data NewFollowUp is Json {
  title: Name,
  closes_at: ClosingTime,
  vacate: List<Vacated> = [],
  seats: List<NewSeats> = [],
  sides: List<NewSide> = [],
}

fn open(caller: Staff<Text>, request: Request, id: Str, new: NewFollowUp) -> Response {
  database.write(request, caller, (state, tx) => {
    access.check_staff(tx)
    new_id = tx.new_id()
    Created(store_follow_up(edit state, id, new_id, new, tx.now)).respond()
  })
}

fn store_follow_up(
  edit state: State,
  earlier_id: Str,
  id: Str,
  new: NewFollowUp,
  now: Moment,
) -> RoundView {
  // A sound follow-up is always accepted, and no other is.
  claim if (old state).rounds.row(earlier_id) is some(earlier) and earlier.stage is :closed(picks) {
    succeeds
      == ((old state).follow_up_of(earlier_id) is none
        and carry_over.still_held(earlier.terms, picks, new.vacate) returns held
        and carry_over.can_update(earlier.terms, new.seats, new.sides)
        and now < new.closes_at
        and has_vacancy(earlier.terms, held)
        and not carry_over.takes_reserved_post(earlier.terms, held, new.sides))
  } else {
    fails
  }

  claim if fails { identical(state, old state) }

  // It's stored as staff sent it, with every post that they didn't vacate. No other round changes.
  claim if succeeds {
    state.rounds.differs_only_at((old state).rounds, id)
      and (old state).rounds.row(earlier_id) is some(earlier)
      and earlier.stage is :closed(picks)
      and state.rounds.row(id) is some(round)
      and round.title == new.title
      and round.closes_at == new.closes_at
      and round.follows == earlier_id
      and carry_over.is_left(earlier.terms, picks, new.vacate, round.held)
      and carry_over.is_updated(earlier.terms, new.seats, new.sides, round.terms)
  }

  earlier = error.found(state.rounds.get(earlier_id))
  picks = earlier.picks()
  if state.follow_up_of(earlier_id) is not none {
    fail error.conflict("The round already has a follow-up.", code: "already_followed")
  }

  held = carry_over.still_held(earlier.terms, picks, new.vacate)
  terms = carry_over.update_terms(earlier.terms, new.seats, new.sides)
  closing_time.check_to_come(new.closes_at, now)
  if not has_vacancy(terms, held) {
    fail error.conflict("Every post would be held.", code: "nothing_vacant")
  }

  carry_over.check_reserved_posts(earlier.terms, held, new.sides)
  round = Round { title: new.title, closes_at: new.closes_at, terms, follows: earlier_id, held }
  state.rounds.insert(id, round)
  round_view.view(state, id, round)
}

fn has_vacancy(terms: Terms, held: [Pick]) -> Bool {
  claim result == any post: Post {
    post.committee < terms.committees.size and not is_gone(held, post)
  }

  any committee in 0..terms.committees.size {
    Office.all.any(office => held.all(pick => pick.post != Post { committee, office }))
  }
}
