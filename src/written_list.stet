// A wish list as a party writes it, with codes in place of positions.
import error
import json { Json }
import ./terms { Code, Office, Post, Terms }
import ./wishes { Condition, Test, Wish }

type WrittenTest = gone | free | held_by(Code) | not_held_by(Code)

data WrittenCondition { committee: Code, office: Office, state: WrittenTest }
type WrittenConditions = List<WrittenCondition> where it.size <= 8

data WrittenWish { committee: Code, office: Office, only_if: WrittenConditions = [] }
type WrittenWishes = List<WrittenWish> where it.size <= 500

pub type WrittenList { wishes: WrittenWishes }
pub WrittenList is Json

type Revision = Int where it >= 0

// What a party sends to be sealed. `replaces` is the revision on its receipt, or 0 if it has none.
pub type NewList { wishes: WrittenWishes, pub readonly replaces: Revision = 0 }
pub NewList is Json

pub fn NewList.written(self) -> WrittenList {
  // `store_list` and its claims both call this, so they can't catch a slip in it.
  claim result.wishes == @wishes

  WrittenList { wishes: @wishes }
}

// Whether `list` has the same wishes, in the same order, each with the same conditions.
pub spec fn WrittenList.means(self, terms: Terms, list: [Wish]) -> Bool {
  @wishes.size == list.size and every rank, wish in @wishes { wish.means(terms, list[rank]) }
}

spec fn WrittenWish.means(self, terms: Terms, wish: Wish) -> Bool {
  names_post(terms, @committee, @office, wish.post)
    and @only_if.size == wish.only_if.size
    and every at, condition in @only_if { condition.means(terms, wish.only_if[at]) }
}

spec fn WrittenCondition.means(self, terms: Terms, condition: Condition) -> Bool {
  names_post(terms, @committee, @office, condition.post) and match @state {
    :gone => condition.test is :gone
    :free => condition.test is :free
    :held_by(code) => condition.test is :held_by(party) and names_party(terms, code, party)
    :not_held_by(code) => condition.test is :not_held_by(party) and names_party(terms, code, party)
  }
}

spec fn names_post(terms: Terms, code: Str, office: Office, post: Post) -> Bool {
  terms.committees.get(post.committee) is some(committee)
    and committee.code == code
    and post.office == office
}

spec fn names_party(terms: Terms, code: Str, at: Size) -> Bool {
  terms.parties.get(at) is some(party) and party.code == code
}

// Whether the round has every committee and party that the list names.
pub spec fn WrittenList.fits(self, terms: Terms) -> Bool { @wishes.all(wish => wish.fits(terms)) }

spec fn WrittenWish.fits(self, terms: Terms) -> Bool {
  terms.committees.any(committee => committee.code == @committee)
    and @only_if.all(condition => condition.fits(terms))
}

spec fn WrittenCondition.fits(self, terms: Terms) -> Bool {
  terms.committees.any(committee => committee.code == @committee) and match @state {
    :gone | :free => true
    :held_by(code) | :not_held_by(code) => terms.parties.any(party => party.code == code)
  }
}

// Fails with 400, and the field's path, if the list names something that the round doesn't have.
pub fn WrittenList.resolve(self, terms: Terms) -> List<Wish> {
  claim succeeds == @fits(terms)
  claim if succeeds { @means(terms, result) }

  var resolved = List<Wish>()
  for rank, wish in @wishes {
    path = "wishes[{rank}]"
    post = resolve_post(terms, wish.committee, wish.office, path)
    var only_if = List<Condition>()
    for at, condition in wish.only_if {
      only_if.push(condition.resolve(terms, "{path}.only_if[{at}]"))
    }

    resolved.push(Wish { post, only_if })
  }

  resolved
}

fn WrittenCondition.resolve(self, terms: Terms, path: Str) -> Condition {
  claim succeeds == @fits(terms)
  claim if succeeds { @means(terms, result) }

  Condition {
    post: resolve_post(terms, @committee, @office, path),
    test: match @state {
      :gone => :gone
      :free => :free
      :held_by(code) => :held_by(resolve_party(terms, code, path))
      :not_held_by(code) => :not_held_by(resolve_party(terms, code, path))
    },
  }
}

fn resolve_post(terms: Terms, code: Str, office: Office, path: Str) -> Post {
  committee = error.check_field(
    "{path}.committee",
    terms.find_committee(code),
    "isn't a committee of this round",
  )
  Post { committee, office }
}

fn resolve_party(terms: Terms, code: Str, path: Str) -> Size {
  error.check_field("{path}.state", terms.find_party(code), "doesn't name a party of this round")
}

// The reverse of `resolve`.
pub fn WrittenList.new(terms: Terms, list: [Wish]) -> WrittenList {
  claim result.means(terms, list)

  WrittenList {
    wishes: list.map(wish => WrittenWish {
      committee: terms.committees[wish.post.committee].code,
      office: wish.post.office,
      only_if: wish.only_if.map(condition => write_condition(terms, condition)),
    }),
  }
}

fn write_condition(terms: Terms, condition: Condition) -> WrittenCondition {
  WrittenCondition {
    committee: terms.committees[condition.post.committee].code,
    office: condition.post.office,
    state: match condition.test {
      :gone => :gone
      :free => :free
      :held_by(party) => :held_by(terms.parties[party].code)
      :not_held_by(party) => :not_held_by(terms.parties[party].code)
    },
  }
}

// A list is shown after closing just as it was written.
pub proof fn reads_back(terms: Terms, written: WrittenList) {
  claim if written.resolve(terms) returns list and WrittenList(terms, list) returns shown {
    shown == written
  }
}
