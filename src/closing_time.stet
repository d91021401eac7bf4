// The checks that requests make on a round's closing time.
import error
import ./state { Round, year_10000 }

// A closing time that staff may ask for. A stored round may have a later one.
pub type ClosingTime = Moment where it < year_10000, "must be no later than the year 9999, in UTC"

// Fails with 400 if it's too late to open a round with this closing time.
pub fn check_to_come(closes_at: Moment, now: Moment) {
  error.check(now < closes_at, "The closing time has passed.", code: "closes_in_past")
}

// Fails with 409 once the round's time is up, or it has been withdrawn.
pub fn check_open(round: Round, now: Moment) {
  if not round.is_open_at(now) {
    fail error.conflict("The round is no longer open.", code: "not_open")
  }
}
