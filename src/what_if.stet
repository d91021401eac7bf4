// What the same lists would have led to, had one member been in another party.
import error
import json { Json }
import ./board { Pick }
import ./report { holder_code, Report }
import ./terms { Office, Party, Post, Seats, Terms }

// Fails with 400 if there's no such move.
pub fn move_member(terms: Terms, from: Size, to: Size) -> Terms {
  claim succeeds
    == (from != to and terms.parties[from].seats > 0 and terms.parties[to].seats < 1_000_000)

  // One seat moves, and nothing else changes.
  claim if succeeds {
    Terms { ..result, parties: terms.parties } == terms
      and result.parties.size == terms.parties.size
      and every at, party in terms.parties {
        gain = if at == to { 1 } else if at == from { -1 } else { 0 }
        result.parties[at].seats == party.seats + gain
          and Party { ..result.parties[at], seats: party.seats } == party
      }
  }

  error.check(from != to, "A member has to move to another party.", code: "same_party")
  var moved = copy terms
  moved.parties[from].seats =
    error.check_field("from", Seats.of(terms.parties[from].seats - 1), "has no members")
  moved.parties[to].seats = error.check_field(
    "to",
    Seats.of(terms.parties[to].seats + 1),
    "has as many seats as a party may",
  )
  moved
}

// A post that would be in other hands. None means that it's vacant.
data Change { committee: Text, office: Office, actual: Text?, would_be: Text? }
Change is Json { writes_null = true }

pub type Effect { changes: List<Change>, result: Report }
pub Effect is Json

// The post's change, or nothing if it stays in the same hands.
spec fn change_to(terms: Terms, actual_picks: [Pick], picks: [Pick], post: Post) -> [Change] {
  actual = holder_code(terms, actual_picks, post)
  would_be = holder_code(terms, picks, post)
  if actual == would_be { return [] }
  [
    Change {
      committee: terms.committees[post.committee].code,
      office: post.office,
      actual,
      would_be,
    },
  ]
}

// The changes to the committees that are listed before position `end`.
spec fn changes_until(terms: Terms, actual_picks: [Pick], picks: [Pick], end: Int) -> [Change] {
  range_list(0, end).flat_map(committee => {
    change_to(terms, actual_picks, picks, Post { committee, office: :chair })
      + change_to(terms, actual_picks, picks, Post { committee, office: :deputy })
  })
}

pub fn Effect.new(moved: Terms, actual_picks: [Pick], picks: [Pick], held_count: Size) -> Effect {
  // Each post that changes hands is listed once, and no other is.
  claim result.changes == changes_until(moved, actual_picks, picks, moved.committees.size)
  claim result.result == Report(moved, picks, held_count)

  var changes = List<Change>()
  for at, committee in moved.committees {
    invariant changes == changes_until(moved, actual_picks, picks, at)

    for office in Office.all {
      post = Post { committee: at, office }
      actual = holder_code(moved, actual_picks, post)
      would_be = holder_code(moved, picks, post)
      if actual != would_be {
        changes.push(Change { committee: committee.code, office, actual, would_be })
      }
    }
  }

  Effect { changes, result: Report(moved, picks, held_count) }
}
