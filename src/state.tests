// These tests break each rule in `State.rules` on purpose. The routes never do, so nothing else
// would notice if a rule were weakened.
import time
import ./samples { chair, sample_terms }
import ./terms { Office }

const closing_time = Moment.epoch() + 1h
const in_time = closing_time - 1ms

fn round_at(stage: Stage) -> Round {
  Round { title: "Spring", closes_at: closing_time, terms: sample_terms([6, 4], 2), stage }
}

// A State whose one round, "r", is at this stage.
fn state_at(stage: Stage) -> State {
  var state = State {}
  state.rounds.put("r", round_at(stage))
  state
}

// Whether the rules let `user_id` make this edit.
fn rules_accept(before: State, user_id: Str, now: Moment, make_edit: fn(edit State)) -> Bool {
  role = match user_id {
    "clerk" => access.staff_role
    "" => access.no_caller_role
    else => access.party_role
  }

  var after = copy before, tx = saved_state.fake_tx(user_id, now, role)
  make_edit(edit after)
  saved_state.run_rules(before, after, edit tx)
  tx.broken_rule is none
}

// In the tests of follow-ups, round "r" has closed with this pick.
const first_pick = Pick { party: 1, post: chair(0) }

fn follow_up_at(stage: Stage) -> Round {
  Round { ..round_at(stage), follows: "r", held: [first_pick] }
}

fn accepts_round(round: Round, user_id: Str, now: Moment) -> Bool {
  rules_accept(state_at(:open), user_id, now, state => state.rounds.put("new", round))
}

fn accepts_follow_up(stage: Stage, round: Round) -> Bool {
  rules_accept(state_at(stage), "clerk", in_time, state => state.rounds.put("new", round))
}

// ## Opening a round

test "only staff open a round" {
  user_id = each("clerk", "party:r:0", "")
  expect accepts_round(round_at(:open), user_id, in_time) == (user_id == "clerk")
}

test "a round starts out open, so that its tie rule is published beforehand" {
  expect not accepts_round(round_at(each(:open, :closed([]))), "clerk", closing_time)
  expect not accepts_round(round_at(:withdrawn), "clerk", in_time)
}

test "a new round has distinct codes" {
  var same_party = round_at(:open), same_committee = round_at(:open)
  same_party.terms.parties[1].code = "p0"
  same_committee.terms.committees[1].code = "c0"
  expect not accepts_round(same_party, "clerk", in_time)
  expect not accepts_round(same_committee, "clerk", in_time)
}

test "a round can open just when an RFC 3339 reader could read its closing time" (off_by: i32) {
  closes_at = year_10000 + each(-1us, 0us, Duration.from_ms(off_by))
  is_readable = time.parse("{closes_at}") == closes_at
  expect accepts_round(Round { ..round_at(:open), closes_at }, "clerk", in_time) == is_readable
  expect accepts_follow_up(:closed([first_pick]), Round { ..follow_up_at(:open), closes_at })
    == is_readable
}

test "new terms reserve no office twice" {
  (first, second) = (each(Office.all), each(Office.all))
  var round = round_at(:open)
  round.terms.committees[each(0, 1)].reserved = [first, second]
  expect accepts_round(round, "clerk", in_time) == (first != second)
}

// ## Following a round

test "only a closed round is followed" {
  nothing_held = Round { ..follow_up_at(:open), held: [] }
  expect accepts_follow_up(:closed([first_pick]), nothing_held)
  expect not accepts_follow_up(each(:open, :withdrawn), nothing_held)
  expect not accepts_follow_up(:closed([first_pick]), Round { ..nothing_held, follows: "unknown" })
}

test "a post is held only in a follow-up, and only by the party that had it" {
  closed = Stage.closed([first_pick])
  expect accepts_follow_up(closed, follow_up_at(:open))
  expect not accepts_follow_up(closed, Round { ..follow_up_at(:open), follows: none })
  other = each(Pick { ..first_pick, party: 0 }, Pick { ..first_pick, post: chair(1) })
  expect not accepts_follow_up(closed, Round { ..follow_up_at(:open), held: [other] })
}

test "a follow-up's terms differ only in their seats and sides" {
  var round = follow_up_at(:open)
  change = each(0..8)
  match change {
    0 => round.terms.parties[0].seats = 0
    1 => round.terms.parties[1].governing = true
    2 => round.terms.parties[0].governing = false
    3 => round.terms.parties[1].name = "Renamed"
    4 => round.terms.parties[1].code = "renamed"
    5 => round.terms.committees[0].reserved = [:deputy]
    6 => round.terms.tie_rule = :fewer_seats
    else => round.terms = sample_terms([6, 4, 1], 2)
  }

  expect accepts_follow_up(:closed([first_pick]), round) == (change <= 2)
}

test "no party takes a reserved post with it into the government" {
  picks = [first_pick, Pick { party: 1, post: chair(1) }]
  (joins, keeps_reserved) = (each(false, true), each(false, true))
  var round = follow_up_at(:open)
  round.terms.parties[1].governing = joins
  if keeps_reserved { round.held = copy picks }
  expect accepts_follow_up(:closed(copy picks), round) == not (joins and keeps_reserved)
}

test "a round is followed again only once its follow-up is withdrawn" {
  stage = each(Stage.open, :withdrawn, :closed([first_pick]))
  var before = state_at(:closed([first_pick]))
  before.rounds.put("first", follow_up_at(stage))
  expect rules_accept(
    before,
    "clerk",
    in_time,
    state => state.rounds.put("new", follow_up_at(:open)),
  ) == (stage is :withdrawn)
}

// ## Ending a round

fn accepts_stage(from: Stage, to: Stage, now: Moment) -> Bool {
  rules_accept(state_at(from), "clerk", now, state => state.rounds.put("r", round_at(to)))
}

test "a round's terms are never edited or removed" {
  var edited = round_at(:open)
  edited.terms.tie_rule = :fewer_seats
  expect not rules_accept(state_at(:open), "clerk", in_time, state => state.rounds.put("r", edited))
  expect not rules_accept(state_at(:open), "clerk", in_time, state => state.rounds.remove("r"))
}

test "a round closes when its time is up, with the picks from its lists, and for good" {
  made_up = Stage.closed([Pick { party: 0, post: chair(0) }])
  expect accepts_stage(:open, :closed([]), closing_time)
  expect not accepts_stage(:open, :closed([]), in_time)
  expect not accepts_stage(:open, made_up, closing_time)
  expect not accepts_stage(made_up, each(:open, :withdrawn, :closed([])), closing_time)
}

test "a follow-up keeps its held posts, up to and at its closing" {
  var before = State {}
  before.rounds.put("f", follow_up_at(:open))
  for (round, is_kept) in [
    (follow_up_at(:closed([first_pick])), true),
    (follow_up_at(:closed([])), false),
    (Round { ..follow_up_at(:open), held: [] }, false),
  ] {
    expect rules_accept(before, "", closing_time, state => state.rounds.put("f", round)) == is_kept
  }
}

// A scene's clock can't reach such a time.
test "a stored round that closes after the year 9999 can still close, and be followed" {
  far = Round { ..round_at(:open), closes_at: year_10000 + 1h }
  closed = Round { ..far, stage: :closed([]) }
  var before = State {}
  before.rounds.put("r", far)
  expect rules_accept(before, "", far.closes_at, state => state.rounds.put("r", closed))

  before.rounds.put("r", closed)
  next = Round { ..round_at(:open), follows: "r" }
  expect rules_accept(before, "clerk", in_time, state => state.rounds.put("new", next))
}

test "only staff withdraw a round, before its closing time" {
  (user_id, now) = (each("clerk", "party:r:0", ""), each(in_time, closing_time, closing_time + 1h))
  expect rules_accept(
    state_at(:open),
    user_id,
    now,
    state => state.rounds.put("r", round_at(:withdrawn)),
  ) == (user_id == "clerk" and now == in_time)
}

test "a withdrawal is final" {
  expect accepts_stage(:open, :withdrawn, in_time) and not accepts_stage(:withdrawn, :open, in_time)
}

// ## Keys

const true_entry = KeyEntry { party: 0, clerk: "clerk", issued_at: in_time }

// Whether the rules let a clerk make this edit, once the first party of round "r" has a key.
fn accepts_key_edit(make_edit: fn(edit State)) -> Bool {
  var before = state_at(:open)
  before.keys.put(("r", 0), PartyKey { hash: "ab" })
  before.key_entries.put(("r", 0), true_entry)
  rules_accept(before, "clerk", in_time, make_edit)
}

fn accepts_new_key(entries: [(EntryRef, KeyEntry)]) -> Bool {
  accepts_key_edit(state => {
    state.keys.put(("r", 0), PartyKey { hash: "cd" })
    for (place, entry) in entries { state.key_entries.put(place, entry) }
  })
}

test "only staff issue keys" {
  user_id = each("clerk", "party:r:0", "")
  expect rules_accept(state_at(:open), user_id, in_time, state => {
    state.keys.put(("r", 0), PartyKey { hash: "ab" })
    state.key_entries.put(("r", 0), KeyEntry { ..true_entry, clerk: user_id })
  }) == (user_id == "clerk")
}

test "each key has exactly one entry, which is the next in its round" {
  expect accepts_new_key([(("r", 1), true_entry)])
  expect not accepts_new_key([])
  expect not accepts_new_key([(("r", 1), true_entry), (("r", 2), true_entry)])
  expect not accepts_new_key([((each("r", "s"), each(-1, 0, 2)), true_entry)])
}

test "a key's entry has its party, its clerk and its time" {
  untrue = each(
    KeyEntry { ..true_entry, party: 1 },
    KeyEntry { ..true_entry, clerk: "another" },
    KeyEntry { ..true_entry, issued_at: closing_time },
  )
  expect not accepts_new_key([(("r", 1), untrue)])
}

test "an entry is never made up, edited or removed" {
  expect not accepts_key_edit(state => state.key_entries.put(("r", 1), true_entry))
  expect not accepts_key_edit(state => state.key_entries.remove(("r", 0)))
  edited = KeyEntry { ..true_entry, clerk: "another" }
  expect not accepts_new_key([(("r", 0), edited), (("r", 1), true_entry)])
}

// ## Lists

fn accepts_list(stage: Stage, user_id: Str, now: Moment) -> Bool {
  rules_accept(
    state_at(stage),
    user_id,
    now,
    state => state.lists.put(("r", 0), SealedList([], now, 1)),
  )
}

test "only its party changes a list" {
  expect accepts_list(:open, "party:r:0", in_time)
  expect not accepts_list(:open, each("party:r:1", "party:s:0", "clerk", ""), in_time)
}

test "a list changes only while its round is open" {
  expect not accepts_list(:open, "party:r:0", closing_time)
  expect not accepts_list(:withdrawn, "party:r:0", in_time)
}

test "each change to a list shows on its receipt" {
  var before = state_at(:open)
  before.lists.put(("r", 0), SealedList([], Moment.epoch(), 1))

  (sealed_at, revision) = (each(Moment.epoch(), in_time, closing_time), each(0, 2, 3))
  expect rules_accept(before, "party:r:0", in_time, state => {
    state.lists.put(("r", 0), SealedList([], sealed_at, revision))
  }) == (sealed_at == in_time and revision == 2)

  same_revision = SealedList([], in_time, 1)
  expect not rules_accept(
    before,
    "party:r:0",
    in_time,
    state => state.lists.put(("r", 0), same_revision),
  )
  expect not rules_accept(before, "party:r:0", in_time, state => state.lists.remove(("r", 0)))
}
