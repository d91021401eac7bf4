// The routes for wish lists.
import error
import json { Json }
import server/http { Anyone, Request, Response, SignedIn }
import server/rules
import server/saved_state { Tx }
import server/verbs { Verbs }
import ./access
import ./closing_time
import ./refusals
import ./sealed_list { SealedList }
import ./state { database, State }
import ./terms { Terms }
import ./written_list { NewList, WrittenList }

pub fn add_routes(edit router: http.Router<Text>) {
  router.write("PUT /rounds/:id/parties/:code/list", seal)
  router.read("GET /rounds/:id/parties/:code/list", show)
  router.read("GET /rounds/:id/receipts", list_receipts)
}

// Receipts are public, so a party can see if someone else has used its key.
pub data Receipt is Json { party: Text, sealed_at: Moment, revision: Int }

fn receipt(code: Str, list: SealedList) -> Receipt {
  Receipt { party: code, sealed_at: list.sealed_at, revision: list.revision }
}

fn seal(caller: SignedIn<Text>, request: Request, id: Str, code: Str, new: NewList) -> Response {
  // Staff have seen the party's key. If a repeat were recognized, they could test guesses at its
  // list without changing the receipt.
  database.write(request, rules.caller(caller).ignore_idempotency_key(), (state, tx) => {
    http.json_of(200, store_list(edit state, tx, id, code, new))
  })
}

pub fn store_list(edit state: State, tx: Tx, id: Str, code: Str, new: NewList) -> Receipt {
  // A party's own list is always accepted, if it's in time, names only what the round has, and
  // replaces the current revision.
  claim succeeds
    == ((old state).rounds.row(id) is some(round)
      and round.stage is :open
      and tx.now < round.closes_at
      and new.written().fits(round.terms)
      and round.terms.find_party(code) is some(party)
      and access.may_seal(tx, id, party)
      and new.replaces == ((old state).lists.row((id, party))?.revision else 0))

  claim if fails { identical(state, old state) }

  // What's stored is what the party wrote, and the receipt is the stored list's.
  claim if succeeds {
    state.rounds.row(id) is some(round)
      and round.terms.find_party(code) is some(party)
      and state.lists.differs_only_at((old state).lists, (id, party))
      and state.lists.row((id, party)) is some(list)
      and new.written().means(round.terms, list.unseal())
      and result == Receipt { party: code, sealed_at: tx.now, revision: list.revision }
  }

  round = error.found(state.rounds.get(id))
  party = error.found(round.terms.find_party(code))
  if not access.may_seal(tx, id, party) {
    fail error.forbidden("Only a party may seal its list.", code: "not_your_list")
  }

  closing_time.check_open(round, tx.now)
  wishes = new.written().resolve(round.terms)

  // This refusal comes last, and tells only what the public receipt does.
  current = state.lists.get((id, party))?.revision else 0
  if new.replaces != current { fail refusals.stale_revision(current) }

  list = SealedList(wishes, tx.now, current + 1)
  state.lists.put((id, party), list)
  receipt(code, list)
}

fn show(caller: SignedIn<Text>, request: Request, id: Str, code: Str) -> WrittenList {
  database.read(request, state => list_for(state, caller, id, code))
}

pub fn list_for(state: State, caller: SignedIn<Text>, id: Str, code: Str) -> WrittenList {
  // What's shown is the stored list of the party that was asked for.
  claim if succeeds {
    state.rounds.row(id) is some(round)
      and round.terms.find_party(code) is some(party)
      and state.lists.row((id, party)) is some(list)
      and result.means(round.terms, list.unseal())
  }

  terms = error.found(state.rounds.get(id)).terms
  WrittenList(terms, access.read_list(state, caller, id, error.found(terms.find_party(code))))
}

pub data Receipts is Json { receipts: List<Receipt> }

fn list_receipts(_: Anyone, request: Request, id: Str) -> Receipts {
  database.read(request, state => receipts_of(state, id))
}

// Returns none if the party has sealed no list.
spec fn receipt_owed(state: State, id: Str, terms: Terms, party: Int) -> Receipt? {
  code = try terms.parties.get(party)?.code
  list = try state.lists.row((id, party))
  Receipt { party: code, sealed_at: list.sealed_at, revision: list.revision }
}

pub fn receipts_of(state: State, id: Str) -> Receipts {
  claim succeeds == state.rounds.has(id)

  // Each stored list has a receipt, with its party, its time and its revision.
  claim if succeeds and state.rounds.row(id)?.terms is some(terms) {
    result.receipts == range_list(0, terms.parties.size)
      .filter_map(party => receipt_owed(state, id, terms, party))
  }

  terms = error.found(state.rounds.get(id)).terms
  var receipts = List<Receipt>()
  for at, party in terms.parties {
    if state.lists.read((id, at), list => receipt(party.code, list)) is some(found) {
      receipts.push(found)
    }
  }

  Receipts { receipts }
}
