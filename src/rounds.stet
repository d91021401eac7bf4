// The routes that open, publish and withdraw rounds.
import error
import json { Json }
import server/http { Anyone, Created, Reply, Request, Response, Staff }
import server/verbs { Verbs }
import ./access
import ./board { Pick }
import ./refusals { check_entry }
import ./state { database, Round, State, year_10000 }
import ./terms { Name, Office, Terms }

pub fn add_routes(edit router: http.Router<Text>) {
  router.write("POST /rounds", open)
  router.read("GET /rounds", list)
  router.read("GET /rounds/:id", show)
  router.write("POST /rounds/:id/withdraw", withdraw)
}

type Status = open | withdrawn | closed

fn status_of(round: Round) -> Status {
  match round.stage {
    :open => :open
    :withdrawn => :withdrawn
    :closed(_) => :closed
  }
}

data HeldPost { committee: Text, office: Office, party: Text }

// Whether each held post is shown with its party, and no other post is.
spec fn shows_held(shown: [HeldPost], round: Round) -> Bool {
  shown.size == round.held.size
    and round.held.all(pick => shown.any(entry => entry.names(round.terms, pick)))
    and shown.all(entry => round.held.any(pick => entry.names(round.terms, pick)))
}

spec fn HeldPost.names(self, terms: Terms, pick: Pick) -> Bool {
  terms.committees.get(pick.post.committee)?.code == @committee
    and pick.post.office == @office
    and terms.parties.get(pick.party)?.code == @party
}

// In the committees' order, with a chair before its deputy.
fn held_posts(round: Round) -> List<HeldPost> {
  claim shows_held(result, round)

  round.held.sorted_by(pick => (pick.post.committee, Int(pick.post.office))).map(pick => HeldPost {
    committee: round.terms.committees[pick.post.committee].code,
    office: pick.post.office,
    party: round.terms.parties[pick.party].code,
  })
}

pub data RoundView is Json {
  id: Text,
  title: Text,
  closes_at: Moment,
  status: Status,
  terms: Terms,
  follows: Text?,
  held: List<HeldPost>?,
  followed_by: Text?,
}

pub fn view(state: State, id: Str, round: Round) -> RoundView {
  RoundView {
    id,
    title: round.title,
    closes_at: round.closes_at,
    status: status_of(round),
    terms: round.terms,
    follows: round.follows,
    held: if round.follows is none { none } else { held_posts(round) },
    followed_by: state.follow_up_of(id),
  }
}

// Fails with 409 once the round's time is up, or it has been withdrawn.
pub fn check_open(round: Round, now: Moment) {
  if not round.is_open_at(now) {
    fail error.conflict("The round is no longer open.", code: "not_open")
  }
}

pub fn check_closing_time(closes_at: Moment, now: Moment) {
  error.check(now < closes_at, "The closing time has passed.", code: "closes_in_past")
}

// A closing time that staff may ask for. A stored round may have a later one.
pub type ClosingTime = Moment where it < year_10000, "must be no later than the year 9999, in UTC"

data NewRound is Json { title: Name, closes_at: ClosingTime, terms: Terms }

fn open(caller: Staff<Text>, request: Request, new: NewRound) -> Response {
  database.write(request, caller, (state, tx) => {
    access.check_staff(tx)
    id = tx.new_id()
    Created(store_round(edit state, id, new, tx.now)).respond()
  })
}

fn store_round(edit state: State, id: Str, new: NewRound, now: Moment) -> RoundView {
  // A sound round is always accepted, and is stored as staff sent it.
  claim succeeds
    == (new.terms.is_unambiguous()
      and new.terms.committees.all(committee => not committee.repeats_an_office())
      and now < new.closes_at)
  claim if succeeds {
    state.rounds.row(id)
      == Round { title: new.title, closes_at: new.closes_at, terms: new.terms, stage: :open }
  }

  for at, committee in new.terms.committees {
    path = "terms.committees[{at}].reserved"
    check_entry(path, not committee.repeats_an_office(), "repeats an office")
  }

  error.check(
    new.terms.has_distinct_codes(),
    "Two parties or two committees have the same code.",
    code: "repeated_code",
  )

  check_closing_time(new.closes_at, now)
  round = Round { title: new.title, closes_at: new.closes_at, terms: new.terms }
  state.rounds.insert(id, round)
  view(state, id, round)
}

type PageSize = Int where 1 <= it <= 200
pub data Paging is http.Query { from: Text = "", limit: PageSize = 50 }

data Summary { id: Text, title: Text, closes_at: Moment, status: Status }
pub data Page { rounds: List<Summary>, next: Text? }
Page is Json { writes_null = true }

fn list(_: Anyone, request: Request, paging: Paging) -> Page {
  database.read(request, state => page_of(state, paging))
}

pub fn page_of(state: State, paging: Paging) -> Page {
  page = state.rounds.all().reversed().page(paging.from, paging.limit, (id, round) => {
    some(Summary { id, title: round.title, closes_at: round.closes_at, status: status_of(round) })
  })

  Page { rounds: page.items, next: page.next }
}

fn show(_: Anyone, request: Request, id: Str) -> RoundView {
  database.read(request, state => view_of(state, id))
}

pub fn view_of(state: State, id: Str) -> RoundView {
  // The terms and the closing time that are published are the ones that the round is run by.
  claim if state.rounds.row(id) is some(round) {
    succeeds and result.terms == round.terms and result.closes_at == round.closes_at
  } else {
    fails
  }

  // A follow-up shows the round that it follows and its held posts, and no other round shows any.
  claim if succeeds and state.rounds.row(id) is some(round) {
    result.follows == round.follows
      and if result.held is some(shown) {
        round.follows is not none and shows_held(shown, round)
      } else {
        round.follows is none
      }
  }

  // `followed_by` is a follow-up of this round that isn't withdrawn, if there is one.
  claim if succeeds {
    every other: Text {
      (result.followed_by == other) == state.is_followed_by(id, other)
    }
  }

  view(state, id, error.found(state.rounds.get(id)))
}

fn withdraw(caller: Staff<Text>, request: Request, id: Str) -> Response {
  database.write(request, caller, (state, tx) => {
    access.check_staff(tx)
    round = error.found(state.rounds.get(id))
    check_open(round, tx.now)
    state.rounds.put(id, Round { ..round, stage: :withdrawn })
    http.empty(204)
  })
}
