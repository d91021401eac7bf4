import ./samples { chair, deputy, sample_terms }

// What the party picks once party 1 has the chair of committee 0.
fn choice(party: Size, wishes: [Wish]) -> Post? {
  var board = Board()
  board.add(Pick { party: 1, post: chair(0) })
  first_choice(sample_terms([6, 4, 3], 3), board, party, wishes)
}

test "a post that has gone is skipped" {
  expect choice(2, [Wish { post: chair(0) }, Wish { post: deputy(1) }, Wish { post: chair(1) }])
    == deputy(1)
  expect choice(2, []) is none
}

test "the chair's party can't have the deputy" {
  expect choice(1, [Wish { post: deputy(0) }]) is none
  expect choice(2, [Wish { post: deputy(0) }]) == deputy(0)
}

test "a governing party can't have a reserved chair, but can have its deputy" {
  wishes = [Wish { post: chair(2) }, Wish { post: deputy(2) }]
  expect choice(0, wishes) == deputy(2)
  expect choice(1, wishes) == chair(2)
}

fn is_granted_if(only_if: [Condition]) -> Bool {
  choice(2, [Wish { post: chair(1), only_if }]) is not none
}

test "each kind of condition, on a post that has gone and on one that hasn't" {
  for (asked, when_gone, when_free) in [
    (Test.gone, true, false),
    (Test.free, false, true),
    (Test.held_by(1), true, false),
    (Test.held_by(0), false, false),
    (Test.not_held_by(1), false, true),
    (Test.not_held_by(0), true, true),
  ] {
    expect is_granted_if([Condition { post: chair(0), test: asked }]) == when_gone
    expect is_granted_if([Condition { post: deputy(0), test: asked }]) == when_free
  }
}

test "all of a wish's conditions have to hold" {
  expect not is_granted_if([
    Condition { post: chair(0), test: :gone },
    Condition { post: deputy(0), test: :gone },
  ])
}
