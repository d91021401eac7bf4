import ./allocation { allocate }
import ./samples { chair, deputy, sample_terms }
import ./terms { Seats, TieRule }
import ./wishes { Wish }

// Each party wishes for these posts, with no conditions.
fn report_on(tie_rule: TieRule, seats: [Seats], wanted: [List<Post>]) -> Report {
  terms = Terms { ..sample_terms(seats, 3), tie_rule }
  Report(terms, allocate(terms, [], wanted.map(posts => posts.map(post => Wish { post }))), 0)
}

// At the second turn, the quotients are 3/1, 6/2 and 3/1.
fn second_turn(tie_rule: TieRule, idle_party: Size?) -> Text {
  var wanted = List<List<Post>>.filled(3, [chair(0), deputy(1)])
  if idle_party is some(party) { wanted[party].clear() }
  turn = report_on(tie_rule, [3, 6, 3], wanted).turns[1]
  "{turn.party} after [{turn.passed.join(" ")}] before [{turn.won_tie_against.join(" ")}]"
}

test second_turn {
  :more_seats, none   => "p1 after [] before [p0 p2]"
  :fewer_seats, none  => "p0 after [] before [p1 p2]"
  :fewer_seats, 0     => "p2 after [p0] before [p1]"
  :listed_order, none => "p0 after [] before [p1 p2]"
  :listed_order, 0    => "p1 after [p0] before [p2]"
}

test "a turn names every party that passed, but none that was behind or has no seats" {
  turns = report_on(each(TieRule.all), [8, 0, 2, 9, 1], [[], [], [chair(0)], [], []]).turns
  expect turns.map(turn => turn.passed) == [["p0", "p3"]]
}

test "the table and the totals show every pick, vacancy and empty-handed party" {
  wanted: List<Post> = [chair(2), chair(0), deputy(0), deputy(1)]
  shown = report_on(:more_seats, [6, 4, 1], [wanted, wanted, []])
  expect shown.committees == [
    Holders { committee: "c0", chair: "p0", deputy: "p1" },
    Holders { committee: "c1", chair: none, deputy: "p0" },
    Holders { committee: "c2", chair: "p1", deputy: none },
  ]

  expect shown.parties == [
    Share { party: "p0", seats: 6, posts: 2 },
    Share { party: "p1", seats: 4, posts: 2 },
    Share { party: "p2", seats: 1, posts: 0 },
  ]
}

test "a held post counts in the divisor, the ties, the table and the totals, but isn't a turn" {
  picks = [Pick { party: 0, post: chair(0) }, Pick { party: 0, post: deputy(1) }]
  shown = Report(sample_terms([6, 3], 2), picks, 1)
  expect shown.turns == [
    Turn {
      turn: 1,
      party: "p0",
      seats: 6,
      divisor: 2,
      committee: "c1",
      office: :deputy,
      passed: [],
      won_tie_against: ["p1"],
    },
  ]

  expect shown.committees[0] == Holders { committee: "c0", chair: "p0", deputy: none }
  expect shown.parties.map(share => share.posts) == [2, 0]
}
