// The stored data, and the rules that every change to it has to keep.
part store_rules

import error
import server/saved_state { Tx }
import server/store
import ./access
import ./allocation
import ./board { Pick }
import ./sealed_list { SealedList }
import ./terms { Name, Terms }
import ./wishes { Wish }

// A closed round's picks begin with its held posts, so they are the whole picture.
pub type Stage = open | withdrawn | closed(List<Pick>)

// RFC 3339 has four digits for the year, so other programs can't read this time or a later one.
pub const year_10000 = Moment.from_seconds(253_402_300_800)

// One sharing out of posts, as after an election.
pub data Round {
  title: Name,
  closes_at: Moment,
  terms: Terms,
  stage: Stage = :open,
  follows: Text? = none,  // The earlier round's id, if this is a follow-up.
  held: List<Pick> = [],  // The posts that parties keep from that round.
}

pub fn Round.is_open_at(self, now: Moment) -> Bool { @stage is :open and now < @closes_at }

// Fails with 409 unless the round has closed.
pub fn Round.picks(self) -> List<Pick> {
  :closed(picks) = @stage else fail error.conflict("The round hasn't closed.", code: "not_closed")
  picks
}

pub data RoundIndexes { closes: store.Due, follows: store.Index<Text> }

RoundIndexes is store.Indexes<Text, Round> {
  fn add_keys(edit self, _id: Text, round: Round) {
    if round.stage is :open { @closes.add(round.closes_at) }
    if round.stage is not :withdrawn and round.follows is some(id) { @follows.add_unique(id) }
  }
}

// A round's id, and a party's position in its terms.
pub type PartyRef = (Text, Int)

pub data PartyKey { hash: Text }
pub data KeyIndexes { hash: store.Index<Text> }

KeyIndexes is store.Indexes<PartyRef, PartyKey> {
  fn add_keys(edit self, _party: PartyRef, key: PartyKey) { @hash.add_unique(key.hash) }
}

// The record of a key's issue. `clerk` is the name of the staff token.
pub data KeyEntry { party: Size, clerk: Text, issued_at: Moment }

// A round's id, and how many entries it had before this one. The clock can't disturb that order.
pub type EntryRef = (Text, Int)

pub type State {
  pub rounds: store.Table<Text, Round, store.InMemory, RoundIndexes> = store.Table(),
  pub keys: store.Table<PartyRef, PartyKey, store.InMemory, KeyIndexes> = store.Table(),
  pub lists: store.Table<PartyRef, SealedList> = store.Table(),
  pub key_entries: store.Table<EntryRef, KeyEntry> = store.Table(),
}

pub State is store.Tables

pub const database = saved_state.Database<State>.new()

pub spec fn State.is_followed_by(self, id: Str, other: Str) -> Bool {
  @rounds.row(other) is some(round) and round.follows == id and round.stage is not :withdrawn
}

// Returns the id of the round's follow-up, unless that's withdrawn.
pub fn State.follow_up_of(self, id: Str) -> Text? {
  claim every other: Text { (result == other) == @is_followed_by(id, other) }

  (found, _) = try @rounds.find(it => it.follows, id)
  found
}

pub fn State.next_key_entry(self, id: Str) -> EntryRef { (id, @key_entries.count_under(id)) }

// Each party's wishes, in the order of the terms. A party that sealed no list has none.
pub fn State.unseal_lists(self, id: Str, terms: Terms) -> List<List<Wish>> {
  claim result.size == terms.parties.size
  claim every party, unsealed in result {
    if @lists.row((id, party)) is some(list) {
      unsealed == list.unseal()
    } else {
      unsealed.is_empty()
    }
  }

  List.filled_by(
    terms.parties.size,
    party => @lists.read((id, party), list => list.unseal()) else [],
  )
}

// What's true of every round, however long its chain of follow-ups.
spec fn State.is_valid(self) -> Bool {
  every id: Text {
    if @rounds.row(id) is some(round) {
      allocation.is_lawful(round.terms, round.held)
        and if round.stage is :closed(picks) { allocation.is_lawful(round.terms, picks) }
    }
  }
}

pub proof fn new_state_is_valid() { claim State {}.is_valid() }

pub State is saved_state.Stored {
  // A key may be replaced while a request that used it is still running.
  fn check_caller(self, user: saved_state.AppUser, _now: Moment) {
    hash = user.key_hash else return
    if @keys.find(it => it.hash, hash) is none { fail error.new(401, code: "key_replaced") }
  }

  // Each rule is checked as a change is made, and its `proved require` asks for a proof that no
  // route or job can break it. store_rules.stet has the test behind each one.
  fn rules(before: State, after: State, edit tx: Tx) {
    // A new table won't compile until it's listed here.
    State { rounds: _, keys: _, lists: _, key_entries: _ } = after

    // ## Opening a round, even a follow-up
    kept_opening = tx.keeps_rule(
      "only staff open a round, before its closing time and with distinct codes",
      staff_open_sound_rounds(before, after, tx),
    )
    proved require kept_opening

    kept_year_limit = tx.keeps_rule(
      "a new round closes before the year 10000",
      new_rounds_close_by_9999(before, after),
    )
    proved require kept_year_limit

    kept_offices = tx.keeps_rule(
      "new terms reserve no office twice",
      new_terms_reserve_offices_once(before, after),
    )
    proved require kept_offices

    // ## Following a round
    kept_carrying_on = tx.keeps_rule(
      "a follow-up has a closed round's terms, and posts are held only by their holders there",
      follow_ups_carry_on_closed_rounds(before, after),
    )
    proved require kept_carrying_on

    kept_reserved_posts = tx.keeps_rule(
      "no party takes a reserved post with it into the government",
      joining_parties_hold_nothing_reserved(before, after),
    )
    proved require kept_reserved_posts

    kept_one_follow_up = tx.keeps_rule(
      "a round has one follow-up that isn't withdrawn, at most",
      rounds_are_followed_once(before, after),
    )
    proved require kept_one_follow_up

    // ## Ending a round
    kept_published_rounds = tx.keeps_rule(
      "what has been published never changes",
      rounds_change_only_by_ending(before, after),
    )
    proved require kept_published_rounds

    kept_closing = tx.keeps_rule(
      "a round closes when its time is up, with the picks from its lists",
      rounds_close_from_their_lists(before, after, tx),
    )
    proved require kept_closing

    kept_withdrawal = tx.keeps_rule(
      "only staff withdraw a round, before its closing time",
      staff_withdraw_rounds_in_time(before, after, tx),
    )
    proved require kept_withdrawal

    // ## Keys
    kept_keys_by_staff = tx.keeps_rule("only staff issue keys", staff_issue_keys(before, after, tx))
    proved require kept_keys_by_staff

    kept_keys_recorded = tx.keeps_rule(
      "each key is saved with a true entry",
      new_keys_have_true_entries(before, after, tx),
    )
    proved require kept_keys_recorded

    kept_entries = tx.keeps_rule(
      "an entry is added only for a new key, and never changes",
      entries_are_only_for_new_keys(before, after),
    )
    proved require kept_entries

    // ## Lists
    kept_own_lists =
      tx.keeps_rule("only its party changes a list", parties_seal_own_lists(before, after, tx))
    proved require kept_own_lists

    kept_lists_in_time = tx.keeps_rule(
      "a list changes only while its round is open",
      lists_are_sealed_in_time(before, after, tx),
    )
    proved require kept_lists_in_time

    kept_receipts = tx.keeps_rule(
      "each change to a list shows on its receipt",
      receipts_show_each_sealing(before, after, tx),
    )
    proved require kept_receipts

    if not tx.skips_proof {
      proved require if before.is_valid() { after.is_valid() }
    }
  }
}
