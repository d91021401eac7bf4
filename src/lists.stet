// The routes for wish lists.
import error
import json { Json }
import server/http { Anyone, Request, Response, SignedIn }
import server/saved_state { Tx }
import server/verbs { Verbs }
import ./access
import ./rounds
import ./sealed_list { SealedList }
import ./state { database, State }
import ./written_list { WrittenList }

pub fn add_routes(edit router: http.Router<Text>) {
  router.write("PUT /rounds/:id/parties/:code/list", seal)
  router.read("GET /rounds/:id/parties/:code/list", show)
  router.read("GET /rounds/:id/receipts", list_receipts)
}

// Receipts are public, so a party can see if someone else has used its key.
data Receipt is Json { party: Text, sealed_at: Moment, revision: Int }

fn receipt(code: Str, list: SealedList) -> Receipt {
  Receipt { party: code, sealed_at: list.sealed_at, revision: list.revision }
}

fn seal(
  caller: SignedIn<Text>,
  request: Request,
  id: Str,
  code: Str,
  written: WrittenList,
) -> Response {
  database.write(request, caller, (state, tx) => {
    http.json_of(200, store_list(edit state, tx, id, code, written))
  })
}

fn store_list(edit state: State, tx: Tx, id: Str, code: Str, written: WrittenList) -> Receipt {
  // A party's own list is always accepted, if it's in time and names only what the round has.
  claim succeeds
    == ((old state).rounds.row(id) is some(round)
      and round.stage is :open
      and tx.now < round.closes_at
      and written.fits(round.terms)
      and round.terms.find_party(code) is some(party)
      and access.may_seal(tx, id, party))

  // What's stored is what the party wrote, and the receipt is the stored list's.
  claim if succeeds {
    state.rounds.row(id) is some(round)
      and round.terms.find_party(code) is some(party)
      and state.lists.differs_only_at((old state).lists, (id, party))
      and state.lists.row((id, party)) is some(list)
      and written.means(round.terms, list.unseal())
      and result == Receipt { party: code, sealed_at: tx.now, revision: list.revision }
  }

  round = error.found(state.rounds.get(id))
  party = error.found(round.terms.find_party(code))
  if not access.may_seal(tx, id, party) {
    fail error.forbidden("Only a party may seal its list.", code: "not_your_list")
  }

  rounds.check_open(round, tx.now)

  earlier = state.lists.get((id, party))?.revision else 0
  list = SealedList(written.resolve(round.terms), tx.now, earlier + 1)
  state.lists.put((id, party), list)
  receipt(code, list)
}

fn show(caller: SignedIn<Text>, request: Request, id: Str, code: Str) -> WrittenList {
  database.read(request, state => {
    terms = error.found(state.rounds.get(id)).terms
    WrittenList(terms, access.read_list(state, caller, id, error.found(terms.find_party(code))))
  })
}

data Receipts is Json { receipts: List<Receipt> }

fn list_receipts(_: Anyone, request: Request, id: Str) -> Receipts {
  database.read(request, state => {
    var receipts = List<Receipt>()
    for at, party in error.found(state.rounds.get(id)).terms.parties {
      if state.lists.read((id, at), list => receipt(party.code, list)) is some(found) {
        receipts.push(found)
      }
    }

    Receipts { receipts }
  })
}
