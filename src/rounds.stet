// The routes that open, publish and withdraw rounds.
import error
import json { Json }
import server/http { Anyone, Created, Reply, Request, Response, Staff }
import server/verbs { Verbs }
import ./access
import ./closing_time { ClosingTime }
import ./refusals { check_entry }
import ./round_view { Page, Paging, RoundView }
import ./state { database, Round, State }
import ./terms { Name, Terms }

pub fn add_routes(edit router: http.Router<Text>) {
  router.write("POST /rounds", open)
  router.read("GET /rounds", list)
  router.read("GET /rounds/:id", show)
  router.write("POST /rounds/:id/withdraw", withdraw)
}

data NewRound is Json { title: Name, closes_at: ClosingTime, terms: Terms }

fn open(caller: Staff<Text>, request: Request, new: NewRound) -> Response {
  database.write(request, caller, (state, tx) => {
    access.check_staff(tx)
    id = tx.new_id()
    Created(store_round(edit state, id, new, tx.now)).respond()
  })
}

fn store_round(edit state: State, id: Str, new: NewRound, now: Moment) -> RoundView {
  // A sound round is always accepted, and is stored as staff sent it.
  claim succeeds
    == (new.terms.is_unambiguous()
      and new.terms.committees.all(committee => not committee.repeats_an_office())
      and now < new.closes_at)
  claim if succeeds {
    state.rounds.row(id)
      == Round { title: new.title, closes_at: new.closes_at, terms: new.terms, stage: :open }
  }

  for at, committee in new.terms.committees {
    path = "terms.committees[{at}].reserved"
    check_entry(path, not committee.repeats_an_office(), "repeats an office")
  }

  error.check(
    new.terms.has_distinct_codes(),
    "Two parties or two committees have the same code.",
    code: "repeated_code",
  )

  closing_time.check_to_come(new.closes_at, now)
  round = Round { title: new.title, closes_at: new.closes_at, terms: new.terms }
  state.rounds.insert(id, round)
  round_view.view(state, id, round)
}

fn list(_: Anyone, request: Request, paging: Paging) -> Page {
  database.read(request, state => round_view.page_of(state, paging))
}

fn show(_: Anyone, request: Request, id: Str) -> RoundView {
  database.read(request, state => round_view.view_of(state, id))
}

fn withdraw(caller: Staff<Text>, request: Request, id: Str) -> Response {
  database.write(request, caller, (state, tx) => {
    access.check_staff(tx)
    round = error.found(state.rounds.get(id))
    closing_time.check_open(round, tx.now)
    state.rounds.put(id, Round { ..round, stage: :withdrawn })
    http.empty(204)
  })
}
