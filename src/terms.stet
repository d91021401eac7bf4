// What a round shares out, among whom, and how it settles ties. All of it is public.
import json { Json }

pub const max_parties = 50
pub const max_committees = 100

// A short name that stands for a party or a committee, in paths and in wish lists.
pub type Code = Text where is_code(it), "must be 1 to 40 lower-case letters, digits or hyphens"

fn is_code(text: Str) -> Bool {
  1 <= text.size <= 40 and text.bytes.all(byte => byte is 'a'..='z' | '0'..='9' | '-')
}

pub type Name = Text
  where not it.is_blank() and it.size <= 400, "must be at most 400 bytes, and not blank"

pub type Seats = Int where 0 <= it <= 1_000_000

pub data Party { code: Code, name: Name, seats: Seats, governing: Bool }

pub type Office = chair | deputy

// `reserved` lists the offices that only the opposition may hold.
pub data Committee { code: Code, name: Name, reserved: Offices = [] }
pub type Offices = List<Office> where it.size <= 2

// Who goes first when quotients are equal. If seats are equal too, the party listed first does.
pub type TieRule = more_seats | fewer_seats | listed_order

pub type Parties = List<Party> where 1 <= it.size <= max_parties
pub type Committees = List<Committee> where 1 <= it.size <= max_committees

// Elsewhere, a party or a committee is known by its position in these lists.
pub data Terms { tie_rule: TieRule, parties: Parties, committees: Committees }

pub Terms is Json

pub type CommitteeIndex = Int where 0 <= it < max_committees
pub data Post { committee: CommitteeIndex, office: Office }

// No code stands for two parties, or for two committees.
pub spec fn Terms.is_unambiguous(self) -> Bool {
  @parties.all_distinct(party => party.code)
    and @committees.all_distinct(committee => committee.code)
}

pub fn Terms.has_distinct_codes(self) -> Bool {
  claim result == @is_unambiguous()

  Set.of(@parties.map(party => party.code[..])).size == @parties.size
    and Set.of(@committees.map(committee => committee.code[..])).size == @committees.size
}

// This isn't part of the type Offices, since rounds were once stored without it.
pub fn Committee.repeats_an_office(self) -> Bool {
  claim result == not @reserved.all_distinct(office => office)

  Office.all.any(office => @reserved.count(reserved => reserved == office) > 1)
}

pub fn Terms.is_same_but_for_seats_and_sides(self, other: Terms) -> Bool {
  Terms { ..self, parties: other.parties } == other
    and @parties.size == other.parties.size
    and every at, party in other.parties {
      Party { ..@parties[at], seats: party.seats, governing: party.governing } == party
    }
}

pub fn Terms.governs(self, party: Size) -> Bool { @parties.get(party)?.governing == true }

pub fn Terms.is_reserved(self, post: Post) -> Bool {
  @committees.get(post.committee) is some(committee) and committee.reserved.has(post.office)
}

pub fn Terms.find_party(self, code: Str) -> Size? {
  claim if result is some(at) {
    @parties[at].code == code
  } else {
    @parties.all(party => party.code != code)
  }

  @parties.find_where(party => party.code == code)
}

pub fn Terms.find_committee(self, code: Str) -> Size? {
  @committees.find_where(committee => committee.code == code)
}
