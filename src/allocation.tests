import sim
import ./samples { chair, deputy, sample_terms }
import ./terms { Office, Post, TieRule }
import ./wishes { Condition }

fn wanting(posts: [Post]) -> List<Wish> { posts.map(post => Wish { post }) }

test "the textbook D'Hondt sequence" {
  list = wanting(List.filled_by(8, i => deputy(i)))
  picks = allocate(sample_terms([100, 80, 30, 20], 8), [], List.filled(4, list))
  expect picks.map(pick => pick.party) == [0, 1, 0, 1, 0, 2, 1, 0]
}

test "a party that passes is asked again once its condition holds" {
  waiting = Wish { post: chair(1), only_if: [Condition { post: chair(0), test: :gone }] }
  picks = allocate(sample_terms([6, 4], 3), [], [[waiting], wanting([chair(0), chair(1)])])
  expect picks == [Pick { party: 1, post: chair(0) }, Pick { party: 0, post: chair(1) }]
}

test "two wishes that wait for each other leave both posts vacant" {
  first = Wish { post: chair(0), only_if: [Condition { post: chair(1), test: :gone }] }
  second = Wish { post: chair(1), only_if: [Condition { post: chair(0), test: :gone }] }
  expect allocate(sample_terms([6, 4], 3), [], [[first], [second]]).is_empty()
}

test "posts stay vacant if the only party with seats may not have them" {
  list = wanting([chair(0), deputy(0), chair(1), deputy(1)])
  picks = allocate(sample_terms([5, 0], 2), [], [list, list])
  expect picks == [Pick { party: 0, post: chair(0) }, Pick { party: 0, post: deputy(1) }]
}

test "a held post adds to its party's divisor, and bars it from the committee's other post" {
  held = Pick { party: 0, post: chair(0) }
  list = wanting([chair(0), deputy(0), chair(1), deputy(1)])
  expect allocate(sample_terms([6, 4, 1], 3), [held], [list, wanting([chair(1)]), []])
    == [held, Pick { party: 1, post: chair(1) }, Pick { party: 0, post: deputy(1) }]
}

test "a party with no seats keeps its held posts, and gets no more" {
  held = Pick { party: 1, post: chair(0) }
  expect allocate(sample_terms([6, 0], 2), [held], [wanting([chair(0)]), wanting([chair(1)])])
    == [held]
}

test "posts can't be held twice, both by one party, against a reservation or outside the terms" {
  terms = sample_terms([6, 4], 2)
  held = Pick { party: 1, post: chair(0) }
  expect is_lawful(terms, [held, Pick { party: 0, post: deputy(0) }])
  (party, post) = each((0, chair(0)), (1, deputy(0)), (0, chair(1)), (2, chair(1)), (1, chair(2)))
  expect not is_lawful(terms, [held, Pick { party, post }])
}

// A model of SPEC.md that calls nothing of the code's. Its quotients are whole numbers of 420ths,
// since no divisor is over 7 in a parliament with three committees.
fn model(terms: Terms, held: [Pick], lists: [List<Wish>]) -> List<Pick> {
  var picks = copy held
  loop {
    var offers = List<((Int, Int, Int, Int), Pick)>()
    for party, entry in terms.parties {
      quotient = entry.seats * 420 / (1 + picks.count(pick => pick.party == party))
      tie_break = match terms.tie_rule {
        :more_seats => -entry.seats
        :fewer_seats => entry.seats
        :listed_order => 0
      }

      for rank, wish in lists[party] {
        if quotient > 0 and model_grants(terms, picks, party, wish) {
          offers.push(((-quotient, tie_break, party, rank), Pick { party, post: wish.post }))
        }
      }
    }

    (_, best) = offers.min_by(offer => offer.0) else return picks
    picks.push(best)
  }
}

fn model_grants(terms: Terms, picks: [Pick], party: Size, wish: Wish) -> Bool {
  Post { committee, office } = wish.post
  if terms.parties[party].governing and terms.committees[committee].reserved.has(office) {
    return false
  }

  for pick in picks {
    if pick.post.committee == committee and (pick.party == party or pick.post.office == office) {
      return false
    }
  }

  wish.only_if.all(condition => match condition.test {
    :gone => picks.any(pick => pick.post == condition.post)
    :free => picks.all(pick => pick.post != condition.post)
    :held_by(other) => picks.has(Pick { party: other, post: condition.post })
    :not_held_by(other) => not picks.has(Pick { party: other, post: condition.post })
  })
}

fn any_post() -> Post {
  Post { committee: Sim.below(3), office: Office.all[Sim.below(2)] }
}

fn any_condition() -> Condition {
  party = Sim.below(4)
  tests: List<wishes.Test> = [:gone, :free, :held_by(party), :not_held_by(party)]
  Condition { post: any_post(), test: tests[Sim.below(4)] }
}

fn any_wish() -> Wish {
  Wish { post: any_post(), only_if: List.filled_by(Sim.below(3), _ => any_condition()) }
}

// Seats are few, so that ties are common.
test "the sequence agrees with the model" (tie_rule: TieRule) {
  var terms = Terms { ..sample_terms([0, 0, 0, 0], 3), tie_rule }
  for edit party in terms.parties {
    party.seats = Sim.below(7)
    party.governing = Sim.below(2) == 0
  }

  for edit committee in terms.committees {
    committee.reserved = List.filled_by(Sim.below(3), _ => any_post().office)
  }

  // Each later round starts from some of the last one's posts, with other seats and other lists.
  var held = List<Pick>()
  for _ in 0..3 {
    lists = List.filled_by(4, _ => List.filled_by(Sim.below(10), _ => any_wish()))
    picks = allocate(terms, held, lists)
    expect picks == model(terms, held, lists)

    held = picks.filter(_ => Sim.below(3) > 0)
    terms.parties[Sim.below(4)].seats = Sim.below(7)
  }
}
