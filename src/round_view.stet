// How a round is shown, by itself and in the list of rounds.
import error
import json { Json }
import server/http
import ./board { Pick }
import ./state { Round, State }
import ./terms { Office, Terms }

type Status = open | withdrawn | closed

fn status_of(round: Round) -> Status {
  match round.stage {
    :open => :open
    :withdrawn => :withdrawn
    :closed(_) => :closed
  }
}

data HeldPost { committee: Text, office: Office, party: Text }

// Whether each held post is shown with its party, and no other post is.
spec fn shows_held(shown: [HeldPost], round: Round) -> Bool {
  shown.size == round.held.size
    and round.held.all(pick => shown.any(entry => entry.names(round.terms, pick)))
    and shown.all(entry => round.held.any(pick => entry.names(round.terms, pick)))
}

spec fn HeldPost.names(self, terms: Terms, pick: Pick) -> Bool {
  terms.committees.get(pick.post.committee)?.code == @committee
    and pick.post.office == @office
    and terms.parties.get(pick.party)?.code == @party
}

// In the committees' order, with a chair before its deputy.
fn held_posts(round: Round) -> List<HeldPost> {
  claim shows_held(result, round)

  round.held.sorted_by(pick => (pick.post.committee, Int(pick.post.office))).map(pick => HeldPost {
    committee: round.terms.committees[pick.post.committee].code,
    office: pick.post.office,
    party: round.terms.parties[pick.party].code,
  })
}

pub data RoundView is Json {
  id: Text,
  title: Text,
  closes_at: Moment,
  status: Status,
  terms: Terms,
  follows: Text?,
  held: List<HeldPost>?,
  followed_by: Text?,
}

pub fn view(state: State, id: Str, round: Round) -> RoundView {
  RoundView {
    id,
    title: round.title,
    closes_at: round.closes_at,
    status: status_of(round),
    terms: round.terms,
    follows: round.follows,
    held: if round.follows is none { none } else { held_posts(round) },
    followed_by: state.follow_up_of(id),
  }
}

pub fn view_of(state: State, id: Str) -> RoundView {
  // The terms and the closing time that are published are the ones that the round is run by.
  claim if state.rounds.row(id) is some(round) {
    succeeds and result.terms == round.terms and result.closes_at == round.closes_at
  } else {
    fails
  }

  // A follow-up shows the round that it follows and its held posts, and no other round shows any.
  claim if succeeds and state.rounds.row(id) is some(round) {
    result.follows == round.follows
      and if result.held is some(shown) {
        round.follows is not none and shows_held(shown, round)
      } else {
        round.follows is none
      }
  }

  // `followed_by` is a follow-up of this round that isn't withdrawn, if there is one.
  claim if succeeds {
    every other: Text {
      (result.followed_by == other) == state.is_followed_by(id, other)
    }
  }

  view(state, id, error.found(state.rounds.get(id)))
}

type PageSize = Int where 1 <= it <= 200
pub data Paging is http.Query { from: Text = "", limit: PageSize = 50 }

data Summary { id: Text, title: Text, closes_at: Moment, status: Status }
pub data Page { rounds: List<Summary>, next: Text? }
pub Page is Json { writes_null = true }

pub fn page_of(state: State, paging: Paging) -> Page {
  page = state.rounds.all().reversed().page(paging.from, paging.limit, (id, round) => {
    some(Summary { id, title: round.title, closes_at: round.closes_at, status: status_of(round) })
  })

  Page { rounds: page.items, next: page.next }
}
