// The route by which staff give a party its key.
import codec
import error
import server/auth
import server/http { Request, Response, Staff }
import server/verbs { Verbs }
import ./access
import ./state { database, PartyKey }

pub fn add_routes(edit router: http.Router<Text>) {
  // The audit line names the party, so that a disputed list can be traced to a replaced key.
  router.with(http.Options { logged_params: ["code"] }, group => {
    group.write("POST /rounds/:id/parties/:code/key", issue)
  })
}

// Any earlier key of the party's stops working.
fn issue(caller: Staff<Text>, request: Request, id: Str, code: Str) -> Response {
  key = auth.new_token()
  database.write(request, caller, (state, tx) => {
    access.check_staff(tx)
    party = error.found(state.rounds.get(id)?.terms.find_party(code))
    state.keys.put((id, party), PartyKey { hash: codec.hex(key.hash) })
    http.empty(201).with_token("key", key)
  })
}
