// What the reader of a report can rely on, whatever the terms, the held posts and the lists. These
// claims run from the lists to the report, so nothing can go wrong between the picks and what's
// shown of them.
import ./allocation { allocate, is_ahead, is_lawful }
import ./board { Pick }
import ./report { Report }
import ./terms { Terms }
import ./wishes { can_pick, Wish }

pub proof fn table_keeps_the_rules(terms: Terms, held: List<Pick>, lists: List<List<Wish>>) {
  require terms.is_unambiguous(), is_lawful(terms, held), lists.size == terms.parties.size

  // No committee is shown with the same party in both posts.
  claim if allocate(terms, held, lists) returns picks
      and Report(terms, picks, held.size) returns shown {
    every row in shown.committees { row.chair is none or row.chair != row.deputy }
  }

  // No governing party is shown in a reserved post.
  claim if allocate(terms, held, lists) returns picks
      and Report(terms, picks, held.size) returns shown {
    every at, row in shown.committees {
      reserved = terms.committees[at].reserved
      every party in terms.parties {
        if party.governing {
          not (reserved.has(:chair) and row.chair == party.code)
            and not (reserved.has(:deputy) and row.deputy == party.code)
        }
      }
    }
  }

  // Each held post is shown with the party that held it.
  claim if allocate(terms, held, lists) returns picks
      and Report(terms, picks, held.size) returns shown {
    every pick in held {
      row = shown.committees[pick.post.committee]
      (if pick.post.office is :chair { row.chair } else { row.deputy })
        == terms.parties[pick.party].code
    }
  }

  // Each turn's post is shown as held by that turn's party.
  claim if allocate(terms, held, lists) returns picks
      and Report(terms, picks, held.size) returns shown {
    every turn in shown.turns {
      every row in shown.committees {
        if row.committee == turn.committee {
          (if turn.office is :chair { row.chair } else { row.deputy }) == turn.party
        }
      }
    }
  }
}

pub proof fn passes_are_real(terms: Terms, held: List<Pick>, lists: List<List<Wish>>) {
  require terms.is_unambiguous(), is_lawful(terms, held), lists.size == terms.parties.size

  // No party is said to have passed while it had a wish that could be granted.
  claim if allocate(terms, held, lists) returns picks
      and Report(terms, picks, held.size) returns shown {
    every at, turn in shown.turns {
      every party, list in lists {
        if turn.passed.has(terms.parties[party].code) {
          not can_pick(terms, picks[..held.size + at], party, list)
        }
      }
    }
  }

  if allocate(terms, held, lists) returns picks and Report(terms, picks, held.size) returns shown {
    prove every at, turn in shown.turns {
      every party in 0..lists.size {
        if turn.passed.has(terms.parties[party].code) {
          is_ahead(terms, picks[..held.size + at], party, picks[held.size + at].party)
        }
      }
    }
  }
}

pub proof fn totals_match_the_table(
  terms: Terms,
  held: List<Pick>,
  lists: List<List<Wish>>,
  party: Size,
) {
  require terms.is_unambiguous(),
    is_lawful(terms, held),
    lists.size == terms.parties.size,
    party < lists.size

  // A party's total is the number of committees in which it's shown.
  claim if allocate(terms, held, lists) returns picks
      and Report(terms, picks, held.size) returns shown {
    share = shown.parties[party]
    share.posts
      == shown.committees.count(row => row.chair == share.party or row.deputy == share.party)
  }

  if allocate(terms, held, lists) returns picks and Report(terms, picks, held.size) returns shown {
    code = terms.parties[party].code
    a_committee_for_each_pick(picks, party, terms.committees.size)
    prove every at, row in shown.committees {
      (row.chair == code or row.deputy == code) == has_post_in(picks, party, at)
    }
  }
}

spec fn has_post_in(picks: [Pick], party: Int, committee: Int) -> Bool {
  picks.any(pick => pick.party == party and pick.post.committee == committee)
}

// If no party picks twice from one committee, counting its picks is counting its committees.
proof fn a_committee_for_each_pick(picks: [Pick], party: Int, committees: Int) {
  require every pick in picks { pick.post.committee < committees }
  require every at, pick in picks {
    not has_post_in(picks[..at], pick.party, pick.post.committee)
  }

  claim picks.count(pick => pick.party == party)
    == range_list(0, committees).count(committee => has_post_in(picks, party, committee))

  if picks.last() is some(last) {
    earlier = picks[..picks.size - 1]
    a_committee_for_each_pick(earlier, party, committees)
    one_more_pick(picks, party, committees)
  }
}

// The last pick adds one committee to its own party's count, and none to any other's.
proof fn one_more_pick(picks: [Pick], party: Int, end: Int) {
  require picks.size > 0

  spec last = picks[picks.size - 1]
  spec earlier = picks[..picks.size - 1]

  require not has_post_in(earlier, last.party, last.post.committee)

  claim range_list(0, end).count(committee => has_post_in(picks, party, committee))
    == range_list(0, end).count(committee => has_post_in(earlier, party, committee))
      + if last.party == party and last.post.committee < end { 1 } else { 0 }

  if end > 0 { one_more_pick(picks, party, end - 1) }
}
