// These tests break each rule in `State.rules` on purpose. The routes never do, so nothing else
// would notice if a rule were weakened.
import time
import ./samples { chair, sample_terms }
import ./terms { Office }

const closing_time = Moment.epoch() + 1h
const in_time = closing_time - 1ms

fn round_at(stage: Stage) -> Round {
  Round { title: "Spring", closes_at: closing_time, terms: sample_terms([6, 4], 2), stage }
}

// Whether the rules let `user_id` make this edit.
fn allows(before: State, user_id: Str, now: Moment, make_edit: fn(edit State)) -> Bool {
  role = match user_id {
    "clerk" => access.staff_role
    "" => access.no_caller_role
    else => access.party_role
  }

  var after = copy before, tx = saved_state.fake_tx(user_id, now, role)
  make_edit(edit after)
  saved_state.run_rules(before, after, edit tx)
  tx.broken_rule is none
}

// The same, for a State whose round "r" is at this stage.
fn is_allowed(stage: Stage, user_id: Str, now: Moment, make_edit: fn(edit State)) -> Bool {
  var before = State {}
  before.rounds.put("r", round_at(stage))
  allows(before, user_id, now, make_edit)
}

fn may_move(from: Stage, to: Stage, now: Moment) -> Bool {
  is_allowed(from, "clerk", now, state => state.rounds.put("r", round_at(to)))
}

fn may_open(round: Round, user_id: Str, now: Moment) -> Bool {
  is_allowed(:open, user_id, now, state => state.rounds.put("new", round))
}

test "only staff open a round" {
  user_id = each("clerk", "party:r:0", "")
  expect may_open(round_at(:open), user_id, in_time) == (user_id == "clerk")
}

test "a round starts out open, so that its tie rule is published beforehand" {
  expect not may_open(round_at(each(:open, :closed([]))), "clerk", closing_time)
  expect not may_open(round_at(:withdrawn), "clerk", in_time)
}

test "a new round has distinct codes" {
  var same_party = round_at(:open), same_committee = round_at(:open)
  same_party.terms.parties[1].code = "p0"
  same_committee.terms.committees[1].code = "c0"
  expect not may_open(same_party, "clerk", in_time)
  expect not may_open(same_committee, "clerk", in_time)
}

test "new terms reserve no office twice" {
  (first, second) = (each(Office.all), each(Office.all))
  var round = round_at(:open)
  round.terms.committees[each(0, 1)].reserved = [first, second]
  expect may_open(round, "clerk", in_time) == (first != second)
}

test "a round can open just when an RFC 3339 reader could read its closing time" (off_by: i32) {
  closes_at = year_10000 + each(-1us, 0us, Duration.from_ms(off_by))
  is_readable = time.parse("{closes_at}") == closes_at
  expect may_open(Round { ..round_at(:open), closes_at }, "clerk", in_time) == is_readable
  expect may_follow(:closed([first_pick]), Round { ..follow_up_at(:open), closes_at })
    == is_readable
}

// A scene's clock can't reach such a time.
test "a stored round that closes after the year 9999 can still close, and be followed" {
  far = Round { ..round_at(:open), closes_at: year_10000 + 1h }
  closed = Round { ..far, stage: :closed([]) }
  var before = State {}
  before.rounds.put("r", far)
  expect allows(before, "", far.closes_at, state => state.rounds.put("r", closed))

  before.rounds.put("r", closed)
  next = Round { ..round_at(:open), follows: "r" }
  expect allows(before, "clerk", in_time, state => state.rounds.put("new", next))
}

test "a round's terms are never edited or removed" {
  var edited = round_at(:open)
  edited.terms.tie_rule = :fewer_seats
  expect not is_allowed(:open, "clerk", in_time, state => state.rounds.put("r", edited))
  expect not is_allowed(:open, "clerk", in_time, state => state.rounds.remove("r"))
}

test "a withdrawal is final" {
  expect may_move(:open, :withdrawn, in_time) and not may_move(:withdrawn, :open, in_time)
}

test "only staff withdraw a round, before its closing time" {
  (user_id, now) = (each("clerk", "party:r:0", ""), each(in_time, closing_time, closing_time + 1h))
  expect is_allowed(:open, user_id, now, state => state.rounds.put("r", round_at(:withdrawn)))
    == (user_id == "clerk" and now == in_time)
}

const true_entry = KeyEntry { party: 0, clerk: "clerk", issued_at: in_time }

test "only staff issue keys" {
  user_id = each("clerk", "party:r:0", "")
  expect is_allowed(:open, user_id, in_time, state => {
    state.keys.put(("r", 0), PartyKey { hash: "ab" })
    state.key_entries.put(("r", 0), KeyEntry { ..true_entry, clerk: user_id })
  }) == (user_id == "clerk")
}

// Whether the rules let a clerk make this edit, once the first party of round "r" has a key.
fn may_edit_keys(make_edit: fn(edit State)) -> Bool {
  var before = State {}
  before.rounds.put("r", round_at(:open))
  before.keys.put(("r", 0), PartyKey { hash: "ab" })
  before.key_entries.put(("r", 0), true_entry)
  allows(before, "clerk", in_time, make_edit)
}

fn may_replace_key(entries: [(EntryRef, KeyEntry)]) -> Bool {
  may_edit_keys(state => {
    state.keys.put(("r", 0), PartyKey { hash: "cd" })
    for (place, entry) in entries { state.key_entries.put(place, entry) }
  })
}

test "each key has exactly one entry, which is the next in its round" {
  expect may_replace_key([(("r", 1), true_entry)])
  expect not may_replace_key([])
  expect not may_replace_key([(("r", 1), true_entry), (("r", 2), true_entry)])
  expect not may_replace_key([((each("r", "s"), each(-1, 0, 2)), true_entry)])
}

test "a key's entry has its party, its clerk and its time" {
  untrue = each(
    KeyEntry { ..true_entry, party: 1 },
    KeyEntry { ..true_entry, clerk: "another" },
    KeyEntry { ..true_entry, issued_at: closing_time },
  )
  expect not may_replace_key([(("r", 1), untrue)])
}

test "an entry is never made up, edited or removed" {
  expect not may_edit_keys(state => state.key_entries.put(("r", 1), true_entry))
  expect not may_edit_keys(state => state.key_entries.remove(("r", 0)))
  edited = KeyEntry { ..true_entry, clerk: "another" }
  expect not may_replace_key([(("r", 0), edited), (("r", 1), true_entry)])
}

fn may_seal(stage: Stage, user_id: Str, now: Moment) -> Bool {
  is_allowed(stage, user_id, now, state => state.lists.put(("r", 0), SealedList([], now, 1)))
}

test "only its party changes a list" {
  expect may_seal(:open, "party:r:0", in_time)
  expect not may_seal(:open, each("party:r:1", "party:s:0", "clerk", ""), in_time)
}

test "a list changes only while its round is open" {
  expect not may_seal(:open, "party:r:0", closing_time)
  expect not may_seal(:withdrawn, "party:r:0", in_time)
}

test "each change to a list shows on its receipt" {
  var before = State {}
  before.rounds.put("r", round_at(:open))
  before.lists.put(("r", 0), SealedList([], Moment.epoch(), 1))

  (sealed_at, revision) = (each(Moment.epoch(), in_time, closing_time), each(0, 2, 3))
  expect allows(before, "party:r:0", in_time, state => {
    state.lists.put(("r", 0), SealedList([], sealed_at, revision))
  }) == (sealed_at == in_time and revision == 2)

  same_revision = SealedList([], in_time, 1)
  expect not allows(before, "party:r:0", in_time, state => state.lists.put(("r", 0), same_revision))
  expect not allows(before, "party:r:0", in_time, state => state.lists.remove(("r", 0)))
}

test "a round closes when its time is up, with the picks from its lists, and for good" {
  made_up = Stage.closed([Pick { party: 0, post: chair(0) }])
  expect may_move(:open, :closed([]), closing_time)
  expect not may_move(:open, :closed([]), in_time)
  expect not may_move(:open, made_up, closing_time)
  expect not may_move(made_up, each(:open, :withdrawn, :closed([])), closing_time)
}

// Round "r" has closed with this pick.
const first_pick = Pick { party: 1, post: chair(0) }

fn follow_up_at(stage: Stage) -> Round {
  Round { ..round_at(stage), follows: "r", held: [first_pick] }
}

fn may_follow(stage: Stage, round: Round) -> Bool {
  is_allowed(stage, "clerk", in_time, state => state.rounds.put("new", round))
}

test "only a closed round is followed" {
  nothing_held = Round { ..follow_up_at(:open), held: [] }
  expect may_follow(:closed([first_pick]), nothing_held)
  expect not may_follow(each(:open, :withdrawn), nothing_held)
  expect not may_follow(:closed([first_pick]), Round { ..nothing_held, follows: "unknown" })
}

test "a post is held only in a follow-up, and only by the party that had it" {
  closed = Stage.closed([first_pick])
  expect may_follow(closed, follow_up_at(:open))
  expect not may_follow(closed, Round { ..follow_up_at(:open), follows: none })
  other = each(Pick { ..first_pick, party: 0 }, Pick { ..first_pick, post: chair(1) })
  expect not may_follow(closed, Round { ..follow_up_at(:open), held: [other] })
}

test "a follow-up's terms differ only in their seats and sides" {
  var round = follow_up_at(:open)
  change = each(0..8)
  match change {
    0 => round.terms.parties[0].seats = 0
    1 => round.terms.parties[1].governing = true
    2 => round.terms.parties[0].governing = false
    3 => round.terms.parties[1].name = "Renamed"
    4 => round.terms.parties[1].code = "renamed"
    5 => round.terms.committees[0].reserved = [:deputy]
    6 => round.terms.tie_rule = :fewer_seats
    else => round.terms = sample_terms([6, 4, 1], 2)
  }

  expect may_follow(:closed([first_pick]), round) == (change <= 2)
}

test "no party takes a reserved post with it into the government" {
  picks = [first_pick, Pick { party: 1, post: chair(1) }]
  (joins, keeps_reserved) = (each(false, true), each(false, true))
  var round = follow_up_at(:open)
  round.terms.parties[1].governing = joins
  if keeps_reserved { round.held = copy picks }
  expect may_follow(:closed(copy picks), round) == not (joins and keeps_reserved)
}

test "a round is followed again only once its follow-up is withdrawn" {
  stage = each(Stage.open, :withdrawn, :closed([first_pick]))
  var before = State {}
  before.rounds.put("r", round_at(:closed([first_pick])))
  before.rounds.put("first", follow_up_at(stage))
  expect allows(before, "clerk", in_time, state => state.rounds.put("new", follow_up_at(:open)))
    == (stage is :withdrawn)
}

test "a follow-up keeps its held posts, up to and at its closing" {
  var before = State {}
  before.rounds.put("f", follow_up_at(:open))
  for (round, is_kept) in [
    (follow_up_at(:closed([first_pick])), true),
    (follow_up_at(:closed([])), false),
    (Round { ..follow_up_at(:open), held: [] }, false),
  ] {
    expect allows(before, "", closing_time, state => state.rounds.put("f", round)) == is_kept
  }
}
