// What a follow-up takes over from the earlier round, given what staff say has changed since.
import error
import ./board { Pick }
import ./refusals { check_entry }
import ./terms { Code, Office, Post, Seats, Terms }

pub data Vacated { committee: Code, office: Office }
pub data NewSeats { party: Code, seats: Seats }
pub data NewSide { party: Code, governing: Bool }

pub spec fn Vacated.names(self, terms: Terms, post: Post) -> Bool {
  terms.committees.get(post.committee)?.code == @committee and post.office == @office
}

// Whether each entry names a different post, which has a holder.
pub spec fn can_vacate(terms: Terms, picks: [Pick], vacate: [Vacated]) -> Bool {
  every at, entry in vacate {
    not vacate[..at].has(entry) and picks.any(pick => entry.names(terms, pick.post))
  }
}

// Whether `held` has every pick that isn't vacated, and nothing else.
pub spec fn is_left(terms: Terms, picks: [Pick], vacate: [Vacated], held: [Pick]) -> Bool {
  held == picks.filter(pick => not vacate.any(entry => entry.names(terms, pick.post)))
}

// Fails with 400, and the entry's path, unless all of these posts can be vacated.
pub fn still_held(terms: Terms, picks: [Pick], vacate: [Vacated]) -> List<Pick> {
  // This can't fail, since `State.rules` stores no round with a repeated code. But a proof starts
  // from any stored round at all, and needs to know that each entry names only one post.
  require terms.has_distinct_codes()

  claim succeeds == can_vacate(terms, picks, vacate)
  claim if succeeds { is_left(terms, picks, vacate, result) }

  var posts = List<Post>()
  for at, entry in vacate {
    invariant every post: Post {
      posts.has(post) == vacate[..at].any(done => done.names(terms, post))
    }

    path = "vacate[{at}]"
    committee = error.check_field(
      path,
      terms.find_committee(entry.committee),
      "doesn't name a committee of this round",
    )
    post = Post { committee, office: entry.office }
    check_entry(path, not vacate[..at].has(entry), "repeats a post")
    check_entry(path, picks.any(pick => pick.post == post), "is a post that nobody holds")
    posts.push(post)
  }

  picks.filter(pick => not posts.has(pick.post))
}

// Whether each code names a different party of the round.
spec fn names_distinct_parties(terms: Terms, codes: [Code]) -> Bool {
  every at, code in codes {
    codes[..at].all(earlier => earlier != code) and terms.parties.any(party => party.code == code)
  }
}

// Fails with 400, and the entry's path, at the first party that's unknown or repeated. `field` is
// the name of the list in the request.
fn check_parties(terms: Terms, field: Str, codes: [Code]) {
  claim succeeds == names_distinct_parties(terms, codes)

  for at, code in codes {
    path = "{field}[{at}]"
    check_entry(path, terms.find_party(code) is not none, "doesn't name a party of this round")
    check_entry(path, not codes[..at].has(code), "repeats a party")
  }
}

// A party may be in both lists, but not twice in either.
pub spec fn can_update(terms: Terms, seats: [NewSeats], sides: [NewSide]) -> Bool {
  names_distinct_parties(terms, seats.map(entry => entry.party))
    and names_distinct_parties(terms, sides.map(entry => entry.party))
}

// Whether each party that's named has its new seats or side, and all else is as it was.
pub spec fn is_updated(terms: Terms, seats: [NewSeats], sides: [NewSide], updated: Terms) -> Bool {
  updated.is_same_but_for_seats_and_sides(terms) and every at, party in terms.parties {
    updated.parties[at].seats
        == (seats.first_where(entry => entry.party == party.code)?.seats else party.seats)
      and updated.parties[at].governing
        == (sides.first_where(entry => entry.party == party.code)?.governing else party.governing)
  }
}

// Fails with 400, and the entry's path, if a party is unknown, or is repeated in either list.
pub fn update_terms(terms: Terms, seats: [NewSeats], sides: [NewSide]) -> Terms {
  claim succeeds == can_update(terms, seats, sides)
  claim if succeeds { is_updated(terms, seats, sides, result) }

  check_parties(terms, "seats", seats.map(entry => entry.party))
  check_parties(terms, "sides", sides.map(entry => entry.party))

  var updated = copy terms
  for edit party in updated.parties {
    if seats.first_where(entry => entry.party == party.code) is some(new) {
      party.seats = new.seats
    }

    if sides.first_where(entry => entry.party == party.code) is some(new) {
      party.governing = new.governing
    }
  }

  updated
}

// Whether a party that `sides` puts in the government holds a post that's reserved.
pub spec fn takes_reserved_post(terms: Terms, held: [Pick], sides: [NewSide]) -> Bool {
  any pick in held {
    terms.parties.get(pick.party) is some(party)
      and sides.has(NewSide { party: party.code, governing: true })
      and terms.committees.get(pick.post.committee) is some(committee)
      and committee.reserved.has(pick.post.office)
  }
}

// A governing party can't keep a reserved post, and only staff can take a post away. So this fails
// with 400, and the entry's path, until they vacate it.
pub fn check_reserved_posts(terms: Terms, held: [Pick], sides: [NewSide]) {
  claim fails == takes_reserved_post(terms, held, sides)

  for at, entry in sides {
    has_reserved_post = held.any(pick => {
      terms.parties.get(pick.party)?.code == entry.party and terms.is_reserved(pick.post)
    })

    check_entry(
      "sides[{at}]",
      not (entry.governing and has_reserved_post),
      "can't govern until its posts that are reserved for the opposition are vacated",
    )
  }
}
