// A sequence of picks as it's published. It's made without the lists, so it can't give them away.
import json { Json }
import ./allocation { is_ahead, standing_of }
import ./board { Pick }
import ./terms { Office, Post, Terms }

pub data Turn {
  turn: Int,
  party: Text,
  seats: Int,
  divisor: Int,
  committee: Text,
  office: Office,
  passed: List<Text>,           // Parties that were ahead, but had no wish that could be granted.
  won_tie_against: List<Text>,  // Parties with the same quotient, which the tie rule put behind.
}

// Whether this is a true account of `pick`, which was made after the `earlier` ones. Those include
// any held posts.
spec fn Turn.describes(self, terms: Terms, earlier: [Pick], pick: Pick) -> Bool {
  picker = terms.parties.get(pick.party) else return false
  committee = terms.committees.get(pick.post.committee) else return false

  @party == picker.code
    and @seats == picker.seats
    and @divisor == earlier.count(made => made.party == pick.party) + 1
    and @committee == committee.code
    and @office == pick.post.office
    and @passed == codes_ahead(terms, earlier, pick.party, terms.parties.size)
    and @won_tie_against == codes_tied_behind(terms, earlier, pick.party, terms.parties.size)
}

// These two look at the parties that are listed before position `end`.
spec fn codes_ahead(terms: Terms, picks: [Pick], party: Int, end: Int) -> [Text] {
  range_list(0, end)
    .filter(rival => is_ahead(terms, picks, rival, party))
    .map(rival => terms.parties[rival].code)
}

spec fn codes_tied_behind(terms: Terms, picks: [Pick], party: Int, end: Int) -> [Text] {
  range_list(0, end)
    .filter(rival => wins_tie(terms, picks, party, rival))
    .map(rival => terms.parties[rival].code)
}

spec fn wins_tie(terms: Terms, picks: [Pick], party: Int, rival: Int) -> Bool {
  is_ahead(terms, picks, party, rival)
    and terms.parties[party].seats * (picks.count(pick => pick.party == rival) + 1)
      == terms.parties[rival].seats * (picks.count(pick => pick.party == party) + 1)
}

pub data Holders { committee: Text, chair: Text?, deputy: Text? }
pub data Share { party: Text, seats: Int, posts: Int }

pub data Report { turns: List<Turn>, committees: List<Holders>, parties: List<Share> }
pub Report is Json
pub Holders is Json { writes_null = true }

// The first `held_count` picks are posts from an earlier round. They count, but they aren't turns.
pub fn Report.new(terms: Terms, picks: [Pick], held_count: Size) -> Report {
  require held_count <= picks.size

  claim result.turns.size == picks.size - held_count
  claim every at, turn in result.turns {
    turn.turn == at + 1 and turn.describes(terms, picks[..held_count + at], picks[held_count + at])
  }

  // Each committee has a row, which names the parties that picked its posts.
  claim result.committees.size == terms.committees.size
  claim every committee, row in result.committees {
    row.committee == terms.committees[committee].code
      and names_holder(row.chair, terms, picks, Post { committee, office: :chair })
      and names_holder(row.deputy, terms, picks, Post { committee, office: :deputy })
  }

  // Each party has a row, with its seats and the number of its picks.
  claim result.parties.size == terms.parties.size
  claim every party, share in result.parties {
    share.party == terms.parties[party].code
      and share.seats == terms.parties[party].seats
      and share.posts == picks.count(pick => pick.party == party)
  }

  Report {
    turns: List.filled_by(picks.size - held_count, at => {
      describe_turn(terms, at + 1, picks[..held_count + at], picks[held_count + at])
    }),
    committees: List.filled_by(terms.committees.size, committee => Holders {
      committee: terms.committees[committee].code,
      chair: holder_code(terms, picks, Post { committee, office: :chair }),
      deputy: holder_code(terms, picks, Post { committee, office: :deputy }),
    }),
    parties: List.filled_by(terms.parties.size, party => {
      standing = standing_of(terms, picks, party)
      Share { party: terms.parties[party].code, seats: standing.seats, posts: standing.posts }
    }),
  }
}

// Whether `holder` is the code of a party that picked the post, or is none because no party did.
pub spec fn names_holder(holder: Text?, terms: Terms, picks: [Pick], post: Post) -> Bool {
  code = holder else return picks.all(pick => pick.post != post)
  picks.any(
    pick => pick.post == post
      and terms.parties.get(pick.party) is some(party)
      and party.code == code
  )
}

// Returns none if the post is vacant.
pub fn holder_code(terms: Terms, picks: [Pick], post: Post) -> Text? {
  claim names_holder(result, terms, picks, post)

  found = try picks.first_where(pick => pick.post == post)
  terms.parties[found.party].code
}

fn describe_turn(terms: Terms, turn: Int, earlier: [Pick], pick: Pick) -> Turn {
  claim result.turn == turn and result.describes(terms, earlier, pick)

  picker = standing_of(terms, earlier, pick.party)
  var passed = List<Text>(), won_tie_against = List<Text>()
  for at, party in terms.parties {
    invariant passed == codes_ahead(terms, earlier, pick.party, at)
    invariant won_tie_against == codes_tied_behind(terms, earlier, pick.party, at)

    if at == pick.party { continue }
    rival = standing_of(terms, earlier, at)
    if rival.goes_before(picker, terms.tie_rule) {
      passed.push(party.code)
    } else if rival.is_tied_with(picker) {
      won_tie_against.push(party.code)
    }
  }

  Turn {
    turn,
    party: terms.parties[pick.party].code,
    seats: picker.seats,
    divisor: picker.posts + 1,
    committee: terms.committees[pick.post.committee].code,
    office: pick.post.office,
    passed,
    won_tie_against,
  }
}
