// Wish lists, and when a wish can be granted.
import ./board { holds, is_gone, Board, Pick }
import ./terms { Post, Terms }

// What a condition asks of a post. A number is a party's position.
pub type Test = gone | free | held_by(Size) | not_held_by(Size)

pub data Condition { post: Post, test: Test }
pub data Wish { post: Post, only_if: List<Condition> = [] }

pub spec fn is_met(condition: Condition, picks: [Pick]) -> Bool {
  match condition.test {
    :gone => is_gone(picks, condition.post)
    :free => not is_gone(picks, condition.post)
    :held_by(party) => holds(picks, party, condition.post)
    :not_held_by(party) => not holds(picks, party, condition.post)
  }
}

fn Condition.is_met_on(self, board: Board) -> Bool {
  claim result == is_met(self, board.picks)

  holder = board.holder(@post)
  match @test {
    :gone => holder is not none
    :free => holder is none
    :held_by(party) => holder == party
    :not_held_by(party) => holder != party
  }
}

// Whether the parliament's rules let the party take this post after these picks.
pub spec fn is_allowed(terms: Terms, picks: [Pick], party: Int, post: Post) -> Bool {
  0 <= party < terms.parties.size
    and post.committee < terms.committees.size
    and not is_gone(picks, post)
    and not holds(picks, party, Post { ..post, office: :chair })
    and not holds(picks, party, Post { ..post, office: :deputy })
    and not (terms.parties[party].governing
      and terms.committees[post.committee].reserved.has(post.office))
}

fn may_take(terms: Terms, board: Board, party: Size, post: Post) -> Bool {
  claim result == is_allowed(terms, board.picks, party, post)

  other_post = Post { ..post, office: if post.office is :chair { :deputy } else { :chair } }
  is_reserved = terms.committees[post.committee].reserved.has(post.office)

  board.holder(post) is none
    and board.holder(other_post) != party
    and not (terms.parties[party].governing and is_reserved)
}

pub spec fn is_grantable(terms: Terms, picks: [Pick], party: Int, wish: Wish) -> Bool {
  is_allowed(terms, picks, party, wish.post)
    and wish.only_if.all(condition => is_met(condition, picks))
}

pub spec fn can_pick(terms: Terms, picks: [Pick], party: Int, wishes: [Wish]) -> Bool {
  wishes.any(wish => is_grantable(terms, picks, party, wish))
}

pub spec fn is_first_choice(
  terms: Terms,
  picks: [Pick],
  party: Int,
  wishes: [Wish],
  post: Post,
) -> Bool {
  any rank in 0..wishes.size {
    wishes[rank].post == post
      and is_grantable(terms, picks, party, wishes[rank])
      and every higher in 0..rank { not is_grantable(terms, picks, party, wishes[higher]) }
  }
}

// Returns the post that the party would pick now, or none if it would pass.
pub fn first_choice(terms: Terms, board: Board, party: Size, wishes: [Wish]) -> Post? {
  claim (result is not none) == can_pick(terms, board.picks, party, wishes)
  claim if result is some(post) { is_first_choice(terms, board.picks, party, wishes, post) }

  for wish in wishes {
    if may_take(terms, board, party, wish.post)
        and wish.only_if.all(condition => condition.is_met_on(board)) {
      return wish.post
    }
  }

  none
}
