import ./allocation { allocate }
import ./samples { chair, deputy, sample_terms }
import ./wishes { Wish }

test "a member can't leave an empty party, join a full one or stay put" {
  (from, to) = each((0, 1), (1, 2), (1, 1))
  expect move_member(sample_terms([0, 5, 1_000_000], 1), from, to) fails error.Error {
    status: 400,
    ..,
  }
}

test "a reserved post falls vacant if the opposition's last member joins the government" {
  terms = sample_terms([5, 1], 1)
  list: List<Wish> = [Wish { post: chair(0) }]
  moved = move_member(terms, 1, 0)
  effect = Effect(moved, allocate(terms, [], [list, list]), allocate(moved, [], [list, list]), 0)
  expect effect.changes
    == [Change { committee: "c0", office: :chair, actual: "p1", would_be: none }]
}

test "a chair and a deputy's post that change hands are both listed, and no other post is" {
  terms = sample_terms([5, 4], 2)
  list: List<Wish> = [Wish { post: chair(0) }, Wish { post: deputy(0) }, Wish { post: chair(1) }]
  moved = move_member(terms, 0, 1)
  effect = Effect(moved, allocate(terms, [], [list, list]), allocate(moved, [], [list, list]), 0)
  expect effect.changes == [
    Change { committee: "c0", office: :chair, actual: "p0", would_be: "p1" },
    Change { committee: "c0", office: :deputy, actual: "p1", would_be: "p0" },
  ]
}

test "a vacant post is filled if a party that wants it gets its first member" {
  terms = sample_terms([5, 0], 1)
  list: List<Wish> = [Wish { post: deputy(0) }]
  moved = move_member(terms, 0, 1)
  effect = Effect(moved, allocate(terms, [], [[], list]), allocate(moved, [], [[], list]), 0)
  expect effect.changes
    == [Change { committee: "c0", office: :deputy, actual: none, would_be: "p1" }]
}

test "a held post stays with a party that loses its last member, and a new pick doesn't" {
  terms = sample_terms([5, 1], 2)
  held = [Pick { party: 1, post: chair(0) }]
  lists: List<List<Wish>> = [[Wish { post: chair(0) }], [Wish { post: chair(1) }]]
  moved = move_member(terms, 1, 0)
  effect = Effect(moved, allocate(terms, held, lists), allocate(moved, held, lists), held.size)
  expect effect.changes
    == [Change { committee: "c1", office: :chair, actual: "p1", would_be: none }]
  expect effect.result.turns.is_empty() and effect.result.committees[0].chair == "p1"
}
