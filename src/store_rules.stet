// The test behind each rule in `State.rules`, in the same order. Each looks only at the rows that a
// change adds, edits or removes.
part of state

// ## Opening a round, even a follow-up

// Whether each round that the change adds passes the test.
fn all_new_rounds(before: State, after: State, passes: fn(Round) -> Bool) -> Bool {
  after.rounds.all_changes(before.rounds, (_, old_round, new_round) => {
    round = new_round else return true
    old_round is not none or passes(round)
  })
}

fn staff_open_sound_rounds(before: State, after: State, tx: Tx) -> Bool {
  all_new_rounds(before, after, round => {
    access.is_by_staff(tx)
      and round.stage is :open
      and tx.now < round.closes_at
      and round.terms.has_distinct_codes()
  })
}

fn new_rounds_close_by_9999(before: State, after: State) -> Bool {
  all_new_rounds(before, after, round => round.closes_at < year_10000)
}

// A follow-up is let off, since it has to take the earlier round's committees as they are.
fn new_terms_reserve_offices_once(before: State, after: State) -> Bool {
  all_new_rounds(before, after, round => {
    round.follows is not none
      or not round.terms.committees.any(committee => committee.repeats_an_office())
  })
}

// ## Following a round

fn follow_ups_carry_on_closed_rounds(before: State, after: State) -> Bool {
  all_new_rounds(before, after, round => {
    id = round.follows else return round.held.is_empty()
    before.rounds.get(id) is some(earlier)
      and earlier.stage is :closed(picks)
      and round.terms.is_same_but_for_seats_and_sides(earlier.terms)
      and round.held.all(pick => picks.has(pick))
  })
}

// Those that governed already have no reserved post to hold.
fn joining_parties_hold_nothing_reserved(before: State, after: State) -> Bool {
  all_new_rounds(before, after, round => {
    earlier = before.rounds.get(round.follows else return true) else return false
    round.held.all(pick => {
      has_joined = round.terms.governs(pick.party) and not earlier.terms.governs(pick.party)
      not (has_joined and round.terms.is_reserved(pick.post))
    })
  })
}

fn rounds_are_followed_once(before: State, after: State) -> Bool {
  all_new_rounds(before, after, round => {
    id = round.follows else return true
    after.rounds.count_by(it => it.follows, id) <= 1
  })
}

// ## Ending a round

// A stored round is never removed, and all that can change is the stage of one that's open.
fn rounds_change_only_by_ending(before: State, after: State) -> Bool {
  after.rounds.all_changes(before.rounds, (_, old_round, new_round) => {
    was = old_round else return true
    round = new_round else return false
    Round { ..round, stage: was.stage } == was and (was.stage is :open or round.stage == was.stage)
  })
}

fn rounds_close_from_their_lists(before: State, after: State, tx: Tx) -> Bool {
  after.rounds.all_changes(before.rounds, (id, old_round, new_round) => {
    round = new_round else return true
    :closed(picks) = round.stage else return true
    old_round == new_round
      or (tx.now >= round.closes_at
        and picks
          == allocation.allocate(round.terms, round.held, before.unseal_lists(id, round.terms)))
  })
}

fn staff_withdraw_rounds_in_time(before: State, after: State, tx: Tx) -> Bool {
  after.rounds.all_changes(before.rounds, (_, old_round, new_round) => {
    round = new_round else return true
    round.stage is not :withdrawn
      or old_round == new_round
      or (access.is_by_staff(tx) and tx.now < round.closes_at)
  })
}

// ## Keys

fn staff_issue_keys(before: State, after: State, tx: Tx) -> Bool {
  after.keys.all_changes(before.keys, (_, _, _) => access.is_by_staff(tx))
}

fn new_keys_have_true_entries(before: State, after: State, tx: Tx) -> Bool {
  after.keys.all_changes(before.keys, ((id, party), _, _) => {
    next = before.next_key_entry(id)
    not before.key_entries.has(next)
      and after.key_entries.get(next) == KeyEntry { party, clerk: tx.user_id, issued_at: tx.now }
  })
}

fn entries_are_only_for_new_keys(before: State, after: State) -> Bool {
  after.key_entries.all_changes(before.key_entries, ((id, at), old_entry, new_entry) => {
    entry = new_entry else return false
    old_entry is none
      and (id, at) == before.next_key_entry(id)
      and after.keys.get((id, entry.party)) != before.keys.get((id, entry.party))
  })
}

// ## Lists

fn parties_seal_own_lists(before: State, after: State, tx: Tx) -> Bool {
  after.lists.all_changes(before.lists, ((id, party), _, _) => access.may_seal(tx, id, party))
}

fn lists_are_sealed_in_time(before: State, after: State, tx: Tx) -> Bool {
  after.lists.all_changes(before.lists, ((id, _), _, _) => {
    before.rounds.get(id) is some(round) and round.stage is :open and tx.now < round.closes_at
  })
}

fn receipts_show_each_sealing(before: State, after: State, tx: Tx) -> Bool {
  after.lists.all_changes(before.lists, (_, old_list, new_list) => {
    list = new_list else return false
    list.sealed_at == tx.now and i128(list.revision) == i128(old_list?.revision else 0) + 1
  })
}
