// Who is calling, and what they may do.
import codec
import server/auth
import server/config
import server/http
import server/saved_state { Tx }
import ./state { database }

const party_role = 0
pub const staff_role = 1

fn party_user_id(round_id: Str, party: Int) -> Text { "party:{round_id}:{party}" }

// Staff have tokens from a setting, and each party has a key for one round.
pub fn sign_in(staff: config.Tokens, request: http.SignInRequest) -> auth.SignIn<Text> {
  if auth.verify_token(request.bearer(), staff) is some(proof) {
    return auth.by_proof(proof, staff_role)
  }

  auth.by_hash(request.bearer(), hash => {
    ((round_id, party), _) =
      database.state().keys.find(it => it.hash, codec.hex(hash)) else return :unknown
    :found(party_user_id(round_id, party), party_role)
  })
}

pub fn may_seal(tx: Tx, round_id: Str, party: Int) -> Bool {
  tx.role == party_role and tx.user_id == party_user_id(round_id, party)
}
