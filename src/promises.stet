// What the reader of a report can rely on, whatever the terms and the lists. These claims run from
// the lists to the report, so nothing can go wrong between the picks and what's shown of them.
import ./allocation { allocate, is_ahead }
import ./report { Report }
import ./terms { Terms }
import ./wishes { can_pick, Wish }

pub proof fn table_keeps_the_rules(terms: Terms, lists: List<List<Wish>>) {
  require terms.is_unambiguous(), lists.size == terms.parties.size

  // No committee is shown with the same party in both posts.
  claim if allocate(terms, lists) returns picks and Report(terms, picks) returns shown {
    every row in shown.committees { row.chair is none or row.chair != row.deputy }
  }

  // No governing party is shown in a reserved post.
  claim if allocate(terms, lists) returns picks and Report(terms, picks) returns shown {
    every at, row in shown.committees {
      reserved = terms.committees[at].reserved
      every party in terms.parties {
        if party.governing {
          not (reserved.has(:chair) and row.chair == party.code)
            and not (reserved.has(:deputy) and row.deputy == party.code)
        }
      }
    }
  }

  // Each turn's post is shown as held by that turn's party.
  claim if allocate(terms, lists) returns picks and Report(terms, picks) returns shown {
    every turn in shown.turns {
      every row in shown.committees {
        if row.committee == turn.committee {
          (if turn.office is :chair { row.chair } else { row.deputy }) == turn.party
        }
      }
    }
  }
}

pub proof fn passes_are_real(terms: Terms, lists: List<List<Wish>>) {
  require terms.is_unambiguous(), lists.size == terms.parties.size

  // No party is said to have passed while it had a wish that could be granted.
  claim if allocate(terms, lists) returns picks and Report(terms, picks) returns shown {
    every at, turn in shown.turns {
      every party, list in lists {
        if turn.passed.has(terms.parties[party].code) {
          not can_pick(terms, picks[..at], party, list)
        }
      }
    }
  }

  if allocate(terms, lists) returns picks and Report(terms, picks) returns shown {
    prove every at, turn in shown.turns {
      every party in 0..lists.size {
        if turn.passed.has(terms.parties[party].code) {
          is_ahead(terms, picks[..at], party, picks[at].party)
        }
      }
    }
  }
}
