// Which of two parties picks first.
import ./terms { Seats, TieRule }

// Where a party stands at some turn. Its quotient is seats / (posts + 1).
pub data Standing { party: Size, seats: Seats, posts: Size }

// Quotients are compared by cross-multiplying, so nothing is ever rounded.
fn Standing.weight_against(self, other: Standing) -> i128 { i128(@seats) * i128(other.posts + 1) }

pub fn Standing.is_tied_with(self, other: Standing) -> Bool {
  claim result == (@seats * (other.posts + 1) == other.seats * (@posts + 1))

  @weight_against(other) == other.weight_against(self)
}

pub fn Standing.goes_before(self, other: Standing, rule: TieRule) -> Bool {
  claim result == outranks(rule, @party, @seats, @posts, other.party, other.seats, other.posts)

  // A party never waits for one that is no larger and already has more posts.
  claim if @seats > 0 and @seats >= other.seats and @posts < other.posts { result }

  if not @is_tied_with(other) { return @weight_against(other) > other.weight_against(self) }
  if @seats == other.seats { return @party < other.party }

  match rule {
    :more_seats => @seats > other.seats
    :fewer_seats => @seats < other.seats
    :listed_order => @party < other.party
  }
}

// The higher quotient goes first, then the party that the tie rule favors, then the one listed
// first.
pub spec fn outranks(
  rule: TieRule,
  a: Int,
  a_seats: Int,
  a_posts: Int,
  b: Int,
  b_seats: Int,
  b_posts: Int,
) -> Bool {
  lead = a_seats * (b_posts + 1) - b_seats * (a_posts + 1)
  favor = match rule {
    :more_seats => a_seats - b_seats
    :fewer_seats => b_seats - a_seats
    :listed_order => 0
  }

  lead > 0 or (lead == 0 and (favor > 0 or (favor == 0 and a < b)))
}

// No tie is left unsettled: of two parties, exactly one goes first.
pub proof fn one_goes_first(rule: TieRule, a: Standing, b: Standing) {
  require a.party != b.party

  claim a.goes_before(b, rule) != b.goes_before(a, rule)
}

// The order has no circles, so it doesn't matter in which order parties are compared.
pub proof fn order_is_transitive(rule: TieRule, a: Standing, b: Standing, c: Standing) {
  claim if a.goes_before(b, rule) and b.goes_before(c, rule) { a.goes_before(c, rule) }
}
