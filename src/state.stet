// The stored data, and the rules that every change to it has to keep.
import error
import server/saved_state { Tx }
import server/store
import ./access
import ./allocation
import ./board { Pick }
import ./sealed_list { SealedList }
import ./terms { Name, Terms }
import ./wishes { Wish }

// A closed round's picks begin with its held posts, so they are the whole picture.
pub type Stage = open | withdrawn | closed(List<Pick>)

// RFC 3339 has four digits for the year, so other programs can't read this time or a later one.
pub const year_10000 = Moment.from_seconds(253_402_300_800)

// One sharing out of posts, as after an election.
pub data Round {
  title: Name,
  closes_at: Moment,
  terms: Terms,
  stage: Stage = :open,
  follows: Text? = none,  // The earlier round's id, if this is a follow-up.
  held: List<Pick> = [],  // The posts that parties keep from that round.
}

pub fn Round.is_open_at(self, now: Moment) -> Bool { @stage is :open and now < @closes_at }

// Fails with 409 unless the round has closed.
pub fn Round.picks(self) -> List<Pick> {
  :closed(picks) = @stage else fail error.conflict("The round hasn't closed.", code: "not_closed")
  picks
}

pub data RoundIndexes { closes: store.Due, follows: store.Index<Text> }

RoundIndexes is store.Indexes<Text, Round> {
  fn add_keys(edit self, _id: Text, round: Round) {
    if round.stage is :open { @closes.add(round.closes_at) }
    if round.stage is not :withdrawn and round.follows is some(id) { @follows.add_unique(id) }
  }
}

// A round's id, and a party's position in its terms.
pub type PartyRef = (Text, Int)

pub data PartyKey { hash: Text }
pub data KeyIndexes { hash: store.Index<Text> }

KeyIndexes is store.Indexes<PartyRef, PartyKey> {
  fn add_keys(edit self, _party: PartyRef, key: PartyKey) { @hash.add_unique(key.hash) }
}

// The record of a key's issue. `clerk` is the name of the staff token.
pub data KeyEntry { party: Size, clerk: Text, issued_at: Moment }

// A round's id, and how many entries it had before this one. The clock can't disturb that order.
pub type EntryRef = (Text, Int)

pub type State {
  pub rounds: store.Table<Text, Round, store.InMemory, RoundIndexes> = store.Table(),
  pub keys: store.Table<PartyRef, PartyKey, store.InMemory, KeyIndexes> = store.Table(),
  pub lists: store.Table<PartyRef, SealedList> = store.Table(),
  pub key_entries: store.Table<EntryRef, KeyEntry> = store.Table(),
}

pub State is store.Tables

pub const database = saved_state.Database<State>.new()

pub spec fn State.is_followed_by(self, id: Str, other: Str) -> Bool {
  @rounds.row(other) is some(round) and round.follows == id and round.stage is not :withdrawn
}

// Returns the id of the round's follow-up, unless that's withdrawn.
pub fn State.follow_up_of(self, id: Str) -> Text? {
  claim every other: Text { (result == other) == @is_followed_by(id, other) }

  (found, _) = try @rounds.find(it => it.follows, id)
  found
}

pub fn State.next_key_entry(self, id: Str) -> EntryRef { (id, @key_entries.count_under(id)) }

// Each party's wishes, in the order of the terms. A party that sealed no list has none.
pub fn State.unseal_lists(self, id: Str, terms: Terms) -> List<List<Wish>> {
  claim result.size == terms.parties.size
  claim every party, unsealed in result {
    if @lists.row((id, party)) is some(list) {
      unsealed == list.unseal()
    } else {
      unsealed.is_empty()
    }
  }

  List.filled_by(
    terms.parties.size,
    party => @lists.read((id, party), list => list.unseal()) else [],
  )
}

// What's true of every round, however long its chain of follow-ups.
spec fn State.is_valid(self) -> Bool {
  every id: Text {
    if @rounds.row(id) is some(round) {
      allocation.is_lawful(round.terms, round.held)
        and if round.stage is :closed(picks) { allocation.is_lawful(round.terms, picks) }
    }
  }
}

pub proof fn new_state_is_valid() { claim State {}.is_valid() }

pub State is saved_state.Stored {
  // A key may be replaced while a request that used it is still running.
  fn check_caller(self, user: saved_state.AppUser, _now: Moment) {
    hash = user.key_hash else return
    if @keys.find(it => it.hash, hash) is none { fail error.new(401, code: "key_replaced") }
  }

  fn rules(before: State, after: State, edit tx: Tx) {
    // A new table won't compile until it's listed here.
    State { rounds, keys, lists, key_entries } = after

    opens_soundly = rounds.all_changes(before.rounds, (_, old_round, new_round) => {
      round = new_round else return true
      old_round is not none
        or (access.is_by_staff(tx)
          and round.stage is :open
          and tx.now < round.closes_at
          and round.terms.has_distinct_codes())
    })

    kept_opening = tx.keeps_rule(
      "only staff open a round, before its closing time and with distinct codes",
      opens_soundly,
    )
    proved require kept_opening

    is_readable = rounds.all_changes(before.rounds, (_, old_round, new_round) => {
      round = new_round else return true
      old_round is not none or round.closes_at < year_10000
    })

    kept_readable = tx.keeps_rule("a new round closes before the year 10000", is_readable)
    proved require kept_readable

    // A follow-up has to take the earlier round's committees as they are.
    reserves_once = rounds.all_changes(before.rounds, (_, old_round, new_round) => {
      round = new_round else return true
      old_round is not none
        or round.follows is not none
        or not round.terms.committees.any(committee => committee.repeats_an_office())
    })

    kept_offices = tx.keeps_rule("new terms reserve no office twice", reserves_once)
    proved require kept_offices

    carries_on = rounds.all_changes(before.rounds, (_, old_round, new_round) => {
      round = new_round else return true
      if old_round is not none { return true }
      id = round.follows else return round.held.is_empty()
      before.rounds.get(id) is some(earlier)
        and earlier.stage is :closed(picks)
        and round.terms.is_same_but_for_seats_and_sides(earlier.terms)
        and round.held.all(pick => picks.has(pick))
    })

    kept_carrying_on = tx.keeps_rule(
      "a follow-up has a closed round's terms, and posts are held only by their holders there",
      carries_on,
    )
    proved require kept_carrying_on

    // Those that governed already have no reserved post to hold.
    joins_lawfully = rounds.all_changes(before.rounds, (_, old_round, new_round) => {
      round = new_round else return true
      if old_round is not none { return true }
      earlier = before.rounds.get(round.follows else return true) else return false
      round.held.all(pick => {
        has_joined = round.terms.governs(pick.party) and not earlier.terms.governs(pick.party)
        not (has_joined and round.terms.is_reserved(pick.post))
      })
    })

    kept_reserved =
      tx.keeps_rule("no party takes a reserved post with it into the government", joins_lawfully)
    proved require kept_reserved

    is_only_follow_up = rounds.all_changes(before.rounds, (_, old_round, new_round) => {
      id = new_round?.follows else return true
      old_round is not none or rounds.count_by(it => it.follows, id) <= 1
    })

    kept_single =
      tx.keeps_rule("a round has one follow-up that isn't withdrawn, at most", is_only_follow_up)
    proved require kept_single

    is_fixed = rounds.all_changes(before.rounds, (_, old_round, new_round) => {
      was = old_round else return true
      round = new_round else return false
      Round { ..round, stage: was.stage } == was
        and (was.stage is :open or round.stage == was.stage)
    })

    kept_fixed = tx.keeps_rule("what has been published never changes", is_fixed)
    proved require kept_fixed

    closes_by_rules = rounds.all_changes(before.rounds, (id, old_round, new_round) => {
      round = new_round else return true
      :closed(picks) = round.stage else return true
      old_round == new_round
        or (tx.now >= round.closes_at
          and picks
            == allocation.allocate(round.terms, round.held, before.unseal_lists(id, round.terms)))
    })

    kept_closing = tx.keeps_rule(
      "a round closes when its time is up, with the picks from its lists",
      closes_by_rules,
    )
    proved require kept_closing

    withdrawn_in_time = rounds.all_changes(before.rounds, (_, old_round, new_round) => {
      round = new_round else return true
      round.stage is not :withdrawn
        or old_round == new_round
        or (access.is_by_staff(tx) and tx.now < round.closes_at)
    })

    kept_withdrawal =
      tx.keeps_rule("only staff withdraw a round, before its closing time", withdrawn_in_time)
    proved require kept_withdrawal

    by_staff = keys.all_changes(before.keys, (_, _, _) => access.is_by_staff(tx))
    kept_by_staff = tx.keeps_rule("only staff issue keys", by_staff)
    proved require kept_by_staff

    is_recorded = keys.all_changes(before.keys, ((id, party), _, _) => {
      next = before.next_key_entry(id)
      not before.key_entries.has(next)
        and key_entries.get(next) == KeyEntry { party, clerk: tx.user_id, issued_at: tx.now }
    })

    kept_recorded = tx.keeps_rule("each key is saved with a true entry", is_recorded)
    proved require kept_recorded

    is_only_for_keys = key_entries.all_changes(
      before.key_entries,
      ((id, at), old_entry, new_entry) => {
        entry = new_entry else return false
        old_entry is none
          and (id, at) == before.next_key_entry(id)
          and keys.get((id, entry.party)) != before.keys.get((id, entry.party))
      },
    )

    kept_entries =
      tx.keeps_rule("an entry is added only for a new key, and never changes", is_only_for_keys)
    proved require kept_entries

    by_own_party =
      lists.all_changes(before.lists, ((id, party), _, _) => access.may_seal(tx, id, party))
    kept_own = tx.keeps_rule("only its party changes a list", by_own_party)
    proved require kept_own

    in_time = lists.all_changes(before.lists, ((id, _), _, _) => {
      before.rounds.get(id) is some(round) and round.stage is :open and tx.now < round.closes_at
    })

    kept_in_time = tx.keeps_rule("a list changes only while its round is open", in_time)
    proved require kept_in_time

    is_stamped = lists.all_changes(before.lists, (_, old_list, new_list) => {
      list = new_list else return false
      list.sealed_at == tx.now and i128(list.revision) == i128(old_list?.revision else 0) + 1
    })

    kept_stamped = tx.keeps_rule("each change to a list shows on its receipt", is_stamped)
    proved require kept_stamped

    if not tx.skips_proof {
      proved require if before.is_valid() { after.is_valid() }
    }
  }
}
