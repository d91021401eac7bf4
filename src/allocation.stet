// Shares out the posts, a turn at a time.
import ./board { Board, Pick }
import ./terms { Terms }
import ./turn_order { outranks, Standing }
import ./wishes { can_pick, first_choice, is_first_choice, Wish }

// Here `lists` has a wish list for each party, in the order of `terms.parties`.
spec fn is_contender(terms: Terms, lists: [List<Wish>], picks: [Pick], party: Int) -> Bool {
  0 <= party < terms.parties.size
    and party < lists.size
    and terms.parties[party].seats > 0
    and can_pick(terms, picks, party, lists[party])
}

pub spec fn is_ahead(terms: Terms, picks: [Pick], party: Int, rival: Int) -> Bool {
  outranks(
    terms.tie_rule,
    party,
    terms.parties[party].seats,
    picks.count(pick => pick.party == party),
    rival,
    terms.parties[rival].seats,
    picks.count(pick => pick.party == rival),
  )
}

// Whether the rules call for `next` after these picks.
spec fn comes_next(terms: Terms, lists: [List<Wish>], picks: [Pick], next: Pick) -> Bool {
  is_contender(terms, lists, picks, next.party)
    and is_first_choice(terms, picks, next.party, lists[next.party], next.post)
    and every rival in 0..terms.parties.size {
      if rival != next.party and is_contender(terms, lists, picks, rival) {
        is_ahead(terms, picks, next.party, rival)
      }
    }
}

pub fn standing_of(terms: Terms, picks: [Pick], party: Size) -> Standing {
  Standing {
    party,
    seats: terms.parties[party].seats,
    posts: picks.count(pick => pick.party == party),
  }
}

// Returns none once every party would pass.
fn next_pick(terms: Terms, lists: [List<Wish>], board: Board) -> Pick? {
  require lists.size == terms.parties.size

  claim if result is some(pick) { comes_next(terms, lists, board.picks, pick) }
  claim if result is none {
    every party in 0..lists.size { not is_contender(terms, lists, board.picks, party) }
  }

  var best: Pick? = none
  for party, list in lists {
    invariant if best is some(pick) {
      pick.party < party
        and is_contender(terms, lists, board.picks, pick.party)
        and is_first_choice(terms, board.picks, pick.party, lists[pick.party], pick.post)
    }

    invariant every rival in 0..party {
      if is_contender(terms, lists, board.picks, rival) {
        best is some(pick)
          and (rival == pick.party or is_ahead(terms, board.picks, pick.party, rival))
      }
    }

    standing = standing_of(terms, board.picks, party)
    if standing.seats == 0 { continue }
    if best is some(leader)
        and standing_of(terms, board.picks, leader.party).goes_before(standing, terms.tie_rule) {
      continue
    }

    if first_choice(terms, board, party, list) is some(post) { best = Pick { party, post } }
  }

  best
}

// Whether parties may have all of these posts at once.
pub fn is_lawful(terms: Terms, picks: [Pick]) -> Bool {
  every at, pick in picks {
    terms.parties.get(pick.party) is some(party)
      and terms.committees.get(pick.post.committee) is some(committee)
      and not (party.governing and committee.reserved.has(pick.post.office))
      and every earlier in 0..at { not clashes(picks[earlier], pick) }
  }
}

fn clashes(a: Pick, b: Pick) -> Bool {
  a.post == b.post or (a.post.committee == b.post.committee and a.party == b.party)
}

// Returns the posts that are `held` from an earlier round, which count as picks, and then the new
// picks in the order in which they're made.
pub fn allocate(terms: Terms, held: [Pick], lists: [List<Wish>]) -> List<Pick> {
  require lists.size == terms.parties.size, is_lawful(terms, held)

  claim terminates

  // Each held post stays with its party, and the result can be held in turn.
  claim held.size <= result.size and result[..held.size] == held
  claim is_lawful(terms, result)

  // Each new pick is the one that the rules call for, and they go on until nobody can make another.
  claim every at in held.size..result.size { comes_next(terms, lists, result[..at], result[at]) }
  claim every party in 0..lists.size { not is_contender(terms, lists, result, party) }

  // No post is given twice, and no party has both posts of a committee.
  claim every later in 0..result.size {
    every earlier in 0..later {
      if result[earlier].post.committee == result[later].post.committee {
        result[earlier].post.office != result[later].post.office
          and result[earlier].party != result[later].party
      }
    }
  }

  // No governing party gets a reserved post.
  claim every pick in result {
    if terms.parties[pick.party].governing {
      not terms.committees[pick.post.committee].reserved.has(pick.post.office)
    }
  }

  // Nobody is given a new post that they didn't ask for.
  claim every pick in result[held.size..] { lists[pick.party].any(wish => wish.post == pick.post) }

  var board = Board()
  for pick in held { board.add(pick) }
  loop {
    decreases board.free_slots()

    next = next_pick(terms, lists, board) else return board.picks
    board.add(next)
  }
}
