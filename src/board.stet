// The picks that have been made so far.
import ./terms { max_committees, Post }

pub data Pick { party: Size, post: Post }

pub spec fn is_gone(picks: [Pick], post: Post) -> Bool { picks.any(pick => pick.post == post) }

pub spec fn holds(picks: [Pick], party: Int, post: Post) -> Bool {
  picks.any(pick => pick.party == party and pick.post == post)
}

// `holders` indexes the picks by post, since each turn may test thousands of conditions.
pub type Board { pub readonly picks: List<Pick>, holders: List<Size?> }
  claim @holders.size == 2 * max_committees
  claim every pick in @picks { @holders[slot(pick.post)] == pick.party }
  claim every post: Post {
    if @holders[slot(post)] is some(party) { holds(@picks, party, post) }
  }

fn slot(post: Post) -> Int { 2 * post.committee + Int(post.office) }

pub fn Board.new() -> Board {
  claim result.picks.is_empty()

  Board { picks: [], holders: List<Size?>.filled(2 * max_committees, none) }
}

pub fn Board.holder(self, post: Post) -> Size? {
  claim (result is not none) == is_gone(@picks, post)
  claim every party: Size { (result == party) == holds(@picks, party, post) }

  @holders[slot(post)]
}

pub spec fn Board.free_slots(self) -> Int { @holders.count(holder => holder is none) }

pub fn Board.add(edit self, pick: Pick) {
  proved require not is_gone(@picks, pick.post)

  claim @picks == old @picks + [pick]
  claim @free_slots() < (old self).free_slots()

  @picks.push(pick)
  @holders[slot(pick.post)] = pick.party
}
