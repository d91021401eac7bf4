// Who is calling, and what they may do.
import codec
import error
import server/auth
import server/config
import server/http { SignedIn, Staff }
import server/saved_state { Tx }
import ./state { database, State }
import ./wishes { Wish }

// The library gives a job or a public route this role, and an empty user id.
pub const no_caller_role = 0

// It's safe for a party to have the same role, since that role allows nothing by itself. A party is
// known by its user id, which is never empty. `each_caller_keeps_to_its_role` proves that a call
// with no caller can't pass for one.
pub const party_role = 0

pub const staff_role = 1

pub fn party_user_id(round_id: Str, party: Int) -> Text { "party:{round_id}:{party}" }

// A key signs in one party of one round, and can't be taken for another's.
pub proof fn parties_have_distinct_ids(round_id: Str, party: Size, other_id: Str, other: Size) {
  claim if party_user_id(round_id, party) == party_user_id(other_id, other) {
    round_id == other_id and party == other
  }
}

// Staff have tokens from a setting, and each party has a key for one round.
pub fn sign_in(staff: config.Tokens, request: http.SignInRequest) -> auth.SignIn<Text> {
  if auth.verify_token(request.bearer(), staff) is some(proof) {
    return auth.by_proof(proof, staff_role)
  }

  auth.by_hash(request.bearer(), hash => {
    ((round_id, party), _) =
      database.state().keys.find(it => it.hash, codec.hex(hash)) else return :unknown
    :found(party_user_id(round_id, party), party_role)
  })
}

pub fn is_by_staff(tx: Tx) -> Bool { tx.role == staff_role }

// A staff route has already tested its caller, but the proofs of `State.rules` can't see that.
pub fn check_staff(tx: Tx) {
  if not is_by_staff(tx) { fail error.forbidden() }
}

pub fn may_seal(tx: Tx, round_id: Str, party: Int) -> Bool {
  tx.role == party_role and tx.user_id == party_user_id(round_id, party)
}

// `State.rules` asks the same two functions as the routes do, so it can't catch a slip in either.
pub proof fn each_caller_keeps_to_its_role(
  tx: Tx,
  own_round: Str,
  own_party: Size,
  round_id: Str,
  party: Size,
) {
  // A party can't act as staff, or for a rival, or in another round.
  claim if tx.role == party_role and tx.user_id == party_user_id(own_round, own_party) {
    not is_by_staff(tx)
      and may_seal(tx, round_id, party) == (round_id == own_round and party == own_party)
  }

  // A staff token seals no list, whatever name it has.
  claim if tx.role == staff_role { is_by_staff(tx) and not may_seal(tx, round_id, party) }

  // A job or a public route, which has no caller, can do neither.
  claim if tx.role == no_caller_role and tx.user_id == "" {
    not is_by_staff(tx) and not may_seal(tx, round_id, party)
  }
}

// Before closing, not even its own party can read a list, since staff can issue themselves its key.
pub fn read_list(state: State, caller: SignedIn<Text>, round_id: Str, party: Int) -> List<Wish> {
  claim if succeeds { state.rounds.row(round_id)?.stage is some(:closed(_)) }
  claim if succeeds {
    caller.role == staff_role or caller.id == party_user_id(round_id, party)
  }

  if caller.role != staff_role and caller.id != party_user_id(round_id, party) {
    fail error.forbidden("Only its party and staff may read a list.", code: "not_your_list")
  }

  check_closed(state, round_id)
  error.found(state.lists.get((round_id, party))).unseal()
}

pub fn read_all_lists(state: State, _: Staff<Text>, round_id: Str) -> List<List<Wish>> {
  claim if succeeds { state.rounds.row(round_id)?.stage is some(:closed(_)) }

  check_closed(state, round_id)
  state.unseal_lists(round_id, error.found(state.rounds.get(round_id)).terms)
}

fn check_closed(state: State, round_id: Str) { _ = error.found(state.rounds.get(round_id)).picks() }
