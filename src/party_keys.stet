// The routes by which staff give a party its key, and see which keys have been issued.
import codec
import error
import json { Json }
import server/auth
import server/http { Request, Response, Staff }
import server/verbs { Verbs }
import ./access
import ./state { database, KeyEntry, PartyKey, State }

pub fn add_routes(edit router: http.Router<Text>) {
  // The audit line names the party, so that a disputed list can be traced to a replaced key.
  router.with(http.Options { logged_params: ["code"] }, group => {
    group.write("POST /rounds/:id/parties/:code/key", issue)
  })

  router.stream("GET /rounds/:id/keys", show_record)
}

// Any earlier key of the party's stops working.
fn issue(caller: Staff<Text>, request: Request, id: Str, code: Str) -> Response {
  key = auth.new_token()
  database.write(request, caller, (state, tx) => {
    access.check_staff(tx)
    party = error.found(state.rounds.get(id)?.terms.find_party(code))
    stored = PartyKey { hash: codec.hex(key.hash) }

    // `State.rules` allows an entry only if the key has changed. A random key never repeats in
    // practice, but the proof of that rule can't know it without this test.
    if state.keys.get((id, party)) == stored {
      panic("a random key isn't the one that it replaces")
    }

    state.keys.put((id, party), stored)
    entry = KeyEntry { party, clerk: tx.user_id, issued_at: tx.now }
    state.key_entries.insert(state.next_key_entry(id), entry)
    http.empty(201).with_token("key", key)
  })
}

pub data ShownEntry is Json { party: Text, clerk: Text, issued_at: Moment }

// This is streamed, or a clerk could hide an entry by issuing more keys than one reply can hold.
fn show_record(_: Staff<Text>, edit out: http.Stream, id: Str) {
  _ = error.found(database.state().rounds.get(id))
  out.send_with(http.json(200, ""), to => {
    to.add(`{"keys":[`)
    var at = 0
    while entry_at(database.state(), id, at) is some(entry) {
      if at > 0 { to.add(",") }
      to.add(json.encode(entry))
      at += 1
    }

    to.add("]}")
  })
}

// Returns none past the end of the round's record.
pub fn entry_at(state: State, id: Str, at: Int) -> ShownEntry? {
  // What's shown is the stored entry, and nothing else.
  claim if state.key_entries.row((id, at)) is some(entry) {
    state.rounds.row(id)?.terms.parties.get(entry.party) is some(party)
      and result == ShownEntry { party: party.code, clerk: entry.clerk, issued_at: entry.issued_at }
  } else {
    result is none
  }

  entry = try state.key_entries.get((id, at))
  party = state.rounds.read(id, round => round.terms.parties[entry.party].code)
    else panic("a key is issued only in a stored round")
  ShownEntry { party, clerk: entry.clerk, issued_at: entry.issued_at }
}
