// Shares out the posts, a turn at a time.
import ./board { Board, Pick }
import ./terms { Terms }
import ./turn_order { outranks, Standing }
import ./wishes { can_pick, first_choice, is_first_choice, Wish }

// Here `lists` has a wish list for each party, in the order of `terms.parties`.
spec fn is_contender(terms: Terms, lists: [List<Wish>], picks: [Pick], party: Int) -> Bool {
  0 <= party < terms.parties.size
    and party < lists.size
    and terms.parties[party].seats > 0
    and can_pick(terms, picks, party, lists[party])
}

pub spec fn is_ahead(terms: Terms, picks: [Pick], party: Int, rival: Int) -> Bool {
  outranks(
    terms.tie_rule,
    party,
    terms.parties[party].seats,
    picks.count(pick => pick.party == party),
    rival,
    terms.parties[rival].seats,
    picks.count(pick => pick.party == rival),
  )
}

// Whether the rules call for `next` after these picks.
spec fn comes_next(terms: Terms, lists: [List<Wish>], picks: [Pick], next: Pick) -> Bool {
  is_contender(terms, lists, picks, next.party)
    and is_first_choice(terms, picks, next.party, lists[next.party], next.post)
    and every rival in 0..terms.parties.size {
      if rival != next.party and is_contender(terms, lists, picks, rival) {
        is_ahead(terms, picks, next.party, rival)
      }
    }
}

pub fn standing_of(terms: Terms, picks: [Pick], party: Size) -> Standing {
  Standing {
    party,
    seats: terms.parties[party].seats,
    posts: picks.count(pick => pick.party == party),
  }
}

// Returns none once every party would pass.
fn next_pick(terms: Terms, lists: [List<Wish>], board: Board) -> Pick? {
  require lists.size == terms.parties.size

  claim if result is some(pick) { comes_next(terms, lists, board.picks, pick) }
  claim if result is none {
    every party in 0..lists.size { not is_contender(terms, lists, board.picks, party) }
  }

  var best: Pick? = none
  for party, list in lists {
    invariant if best is some(pick) {
      pick.party < party
        and is_contender(terms, lists, board.picks, pick.party)
        and is_first_choice(terms, board.picks, pick.party, lists[pick.party], pick.post)
    }

    invariant every rival in 0..party {
      if is_contender(terms, lists, board.picks, rival) {
        best is some(pick)
          and (rival == pick.party or is_ahead(terms, board.picks, pick.party, rival))
      }
    }

    standing = standing_of(terms, board.picks, party)
    if standing.seats == 0 { continue }
    if best is some(leader)
        and standing_of(terms, board.picks, leader.party).goes_before(standing, terms.tie_rule) {
      continue
    }

    if first_choice(terms, board, party, list) is some(post) { best = Pick { party, post } }
  }

  best
}

// Returns the picks in the order in which they're made.
pub fn allocate(terms: Terms, lists: [List<Wish>]) -> List<Pick> {
  require lists.size == terms.parties.size

  claim terminates

  // Each pick is the one that the rules call for, and they go on until nobody can make another.
  claim every turn, pick in result { comes_next(terms, lists, result[..turn], pick) }
  claim every party in 0..lists.size { not is_contender(terms, lists, result, party) }

  // No post is given twice, and no party has both posts of a committee.
  claim every later in 0..result.size {
    every earlier in 0..later {
      if result[earlier].post.committee == result[later].post.committee {
        result[earlier].post.office != result[later].post.office
          and result[earlier].party != result[later].party
      }
    }
  }

  // No governing party gets a reserved post.
  claim every pick in result {
    if terms.parties[pick.party].governing {
      not terms.committees[pick.post.committee].reserved.has(pick.post.office)
    }
  }

  // Nobody is given a post that they didn't ask for.
  claim every pick in result { lists[pick.party].any(wish => wish.post == pick.post) }

  var board = Board()
  loop {
    decreases board.free_slots()

    next = next_pick(terms, lists, board) else return board.picks
    board.add(next)
  }
}
