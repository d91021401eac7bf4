import ./allocation { allocate }
import ./samples { chair, sample_terms }
import ./wishes { Wish }

test "a member can't leave an empty party, join a full one or stay put" {
  (from, to) = each((0, 1), (1, 2), (1, 1))
  expect move_member(sample_terms([0, 5, 1_000_000], 1), from, to) fails error.Error {
    status: 400,
    ..,
  }
}

test "a reserved post falls vacant if the opposition's last member joins the government" {
  terms = sample_terms([5, 1], 1)
  list: List<Wish> = [Wish { post: chair(0) }]
  moved = move_member(terms, 1, 0)
  effect = Effect(moved, allocate(terms, [list, list]), allocate(moved, [list, list]))
  expect effect.changes
    == [Change { committee: "c0", office: :chair, actual: "p1", would_be: none }]
}
