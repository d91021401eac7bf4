// A sequence of picks as it's published. It's made without the lists, so it can't give them away.
import json { Json }
import ./allocation { standing_of }
import ./board { Pick }
import ./terms { Office, Post, Terms }

pub data Turn {
  turn: Int,
  party: Text,
  seats: Int,
  divisor: Int,
  committee: Text,
  office: Office,
  passed: List<Text>,           // Parties that were ahead, but had no wish that could be granted.
  won_tie_against: List<Text>,  // Parties with the same quotient, which the tie rule put behind.
}

pub data Holders { committee: Text, chair: Text?, deputy: Text? }
pub data Share { party: Text, seats: Int, posts: Int }

pub data Report { turns: List<Turn>, committees: List<Holders>, parties: List<Share> }
pub Report is Json
pub Holders is Json { writes_null = true }

pub fn Report.new(terms: Terms, picks: [Pick]) -> Report {
  claim result.turns.size == picks.size
  claim every at, turn in result.turns {
    turn.party == terms.parties[picks[at].party].code
      and turn.committee == terms.committees[picks[at].post.committee].code
      and turn.office == picks[at].post.office
  }

  Report {
    turns: List.filled_by(picks.size, at => describe_turn(terms, picks[..at], picks[at])),
    committees: List.filled_by(terms.committees.size, committee => Holders {
      committee: terms.committees[committee].code,
      chair: holder_code(terms, picks, Post { committee, office: :chair }),
      deputy: holder_code(terms, picks, Post { committee, office: :deputy }),
    }),
    parties: List.filled_by(terms.parties.size, party => {
      standing = standing_of(terms, picks, party)
      Share { party: terms.parties[party].code, seats: standing.seats, posts: standing.posts }
    }),
  }
}

// Returns none if the post is vacant.
pub fn holder_code(terms: Terms, picks: [Pick], post: Post) -> Text? {
  found = try picks.first_where(pick => pick.post == post)
  terms.parties[found.party].code
}

fn describe_turn(terms: Terms, earlier: [Pick], pick: Pick) -> Turn {
  picker = standing_of(terms, earlier, pick.party)
  var passed = List<Text>(), won_tie_against = List<Text>()
  for at, party in terms.parties {
    if at == pick.party { continue }
    rival = standing_of(terms, earlier, at)
    if rival.goes_before(picker, terms.tie_rule) {
      passed.push(party.code)
    } else if rival.is_tied_with(picker) {
      won_tie_against.push(party.code)
    }
  }

  Turn {
    turn: earlier.size + 1,
    party: terms.parties[pick.party].code,
    seats: picker.seats,
    divisor: picker.posts + 1,
    committee: terms.committees[pick.post.committee].code,
    office: pick.post.office,
    passed,
    won_tie_against,
  }
}
