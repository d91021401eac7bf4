// What a follow-up takes over from the earlier round, given what staff say has changed since.
import error
import ./board { Pick }
import ./terms { Code, Office, Post, Seats, Terms }

pub data Vacated { committee: Code, office: Office }
pub data NewSeats { party: Code, seats: Seats }

pub spec fn Vacated.names(self, terms: Terms, post: Post) -> Bool {
  terms.committees.get(post.committee)?.code == @committee and post.office == @office
}

// Whether each entry names a different post, which has a holder.
pub spec fn can_vacate(terms: Terms, picks: [Pick], vacate: [Vacated]) -> Bool {
  every at, entry in vacate {
    not vacate[..at].has(entry) and picks.any(pick => entry.names(terms, pick.post))
  }
}

// Whether `held` has every pick that isn't vacated, and nothing else.
pub spec fn is_left(terms: Terms, picks: [Pick], vacate: [Vacated], held: [Pick]) -> Bool {
  held == picks.filter(pick => not vacate.any(entry => entry.names(terms, pick.post)))
}

// Fails with 400, and the entry's path, unless all of these posts can be vacated.
pub fn still_held(terms: Terms, picks: [Pick], vacate: [Vacated]) -> List<Pick> {
  require terms.has_distinct_codes()

  claim succeeds == can_vacate(terms, picks, vacate)
  claim if succeeds { is_left(terms, picks, vacate, result) }

  var posts = List<Post>()
  for at, entry in vacate {
    invariant every post: Post {
      posts.has(post) == vacate[..at].any(done => done.names(terms, post))
    }

    path = "vacate[{at}]"
    committee = error.check_field(
      path,
      terms.find_committee(entry.committee),
      "doesn't name a committee of this round",
    )
    post = Post { committee, office: entry.office }
    check_entry(path, not vacate[..at].has(entry), "repeats a post")
    check_entry(path, picks.any(pick => pick.post == post), "is a post that nobody holds")
    posts.push(post)
  }

  picks.filter(pick => not posts.has(pick.post))
}

// Whether each entry names a different party of the round.
pub spec fn can_reseat(terms: Terms, seats: [NewSeats]) -> Bool {
  every at, entry in seats {
    seats[..at].all(earlier => earlier.party != entry.party)
      and terms.parties.any(party => party.code == entry.party)
  }
}

// Whether each party that's named has its new seats, and all else is as it was.
pub spec fn is_reseated(terms: Terms, seats: [NewSeats], reseated: Terms) -> Bool {
  reseated.is_same_but_for_seats_and_sides(terms) and every at, party in terms.parties {
    reseated.parties[at].governing == party.governing
      and reseated.parties[at].seats
        == (seats.first_where(entry => entry.party == party.code)?.seats else party.seats)
  }
}

// Fails with 400, and the entry's path, if a party is unknown or repeated.
pub fn with_seats(terms: Terms, seats: [NewSeats]) -> Terms {
  require terms.has_distinct_codes()

  claim succeeds == can_reseat(terms, seats)
  claim if succeeds { is_reseated(terms, seats, result) }

  var reseated = copy terms
  for at, entry in seats {
    path = "seats[{at}]"
    party =
      error.check_field(path, terms.find_party(entry.party), "doesn't name a party of this round")
    check_entry(path, seats[..at].all(earlier => earlier.party != entry.party), "repeats a party")
    reseated.parties[party].seats = entry.seats
  }

  reseated
}

fn check_entry(path: Str, is_sound: Bool, message: Literal) {
  error.check_field(path, if is_sound { some(()) } else { none }, message)
}
