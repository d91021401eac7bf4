// Proves that no reply depends on wishes that its caller may not read. Each function makes a reply,
// changes a list's wishes, and makes the reply again. Nothing calls them. Add one for each new GET.
import error
import server/http { SignedIn, Staff }
import server/saved_state { Tx }
import ./access
import ./lists
import ./party_keys
import ./results { Move }
import ./round_view { Paging }
import ./sealed_list { SealedList }
import ./state { State }
import ./wishes { Wish }
import ./written_list { NewList }

// Other wishes that a party might have sealed.
pub data Secret { round_id: Text, party: Size, wishes: List<Wish> }

// The receipt is public, so it stays as it was.
fn Secret.swap_into(self, edit state: State) {
  list = state.lists.get((@round_id, @party)) else return
  state.lists.put((@round_id, @party), SealedList(@wishes, list.sealed_at, list.revision))
}

fn Secret.has_closed(self, state: State) -> Bool {
  state.rounds.get(@round_id)?.stage is some(:closed(_))
}

// A refusal can give a secret away too.
type Outcome<T> = replied(T) | refused(error.Error)

fn outcome<T>(reply: fn() -> T fails error.Error) -> Outcome<T> {
  :replied(reply() catch refusal { return :refused(refusal) })
}

inline fn hides<T: Owned>(
  edit state: State,
  secret: Secret,
  reply: fn(State) -> T fails error.Error,
) -> ProofOnly<Bool> fails nothing {
  before = outcome(() => reply(state))
  secret.swap_into(edit state)
  after = outcome(() => reply(state))
  proof_only(identical(before, after))
}

pub fn page_hides(edit state: State, secret: Secret, paging: Paging) -> ProofOnly<Bool> {
  claim result

  hides(edit state, secret, stored => round_view.page_of(stored, paging))
}

pub fn round_hides(edit state: State, secret: Secret, id: Str) -> ProofOnly<Bool> {
  claim result

  hides(edit state, secret, stored => round_view.view_of(stored, id))
}

pub fn receipts_hide(edit state: State, secret: Secret, id: Str) -> ProofOnly<Bool> {
  claim result

  hides(edit state, secret, stored => lists.receipts_of(stored, id))
}

pub fn key_entry_hides(edit state: State, secret: Secret, id: Str, at: Int) -> ProofOnly<Bool> {
  claim result

  hides(edit state, secret, stored => party_keys.entry_at(stored, id, at))
}

// The saved picks came from the lists, but the report tells no more than they do.
pub fn report_hides(edit state: State, secret: Secret, id: Str) -> ProofOnly<Bool> {
  claim result

  hides(edit state, secret, stored => results.report_of(stored, id))
}

// Only staff and its own party learn of a list, and only once its round has closed.
pub fn list_hides(
  edit state: State,
  secret: Secret,
  caller: SignedIn<Text>,
  id: Str,
  code: Str,
) -> ProofOnly<Bool> {
  claim result

  is_own = caller.id == access.party_user_id(secret.round_id, secret.party)
  if secret.has_closed(state) and (is_own or caller.role == access.staff_role) {
    return proof_only(true)
  }

  hides(edit state, secret, stored => lists.list_for(stored, caller, id, code))
}

// A what-if tells staff nothing of a round that's open or withdrawn.
pub fn what_if_hides(
  edit state: State,
  secret: Secret,
  caller: Staff<Text>,
  id: Str,
  move: Move,
) -> ProofOnly<Bool> {
  claim result

  if secret.has_closed(state) { return proof_only(true) }
  hides(edit state, secret, stored => results.effect_of(stored, caller, id, move))
}

// Sealing tells nothing of the list that it replaces, so nobody can test a guess with a party's
// key.
pub fn sealing_hides(
  edit state: State,
  secret: Secret,
  tx: Tx,
  id: Str,
  code: Str,
  new: NewList,
) -> ProofOnly<Bool> {
  claim result

  hides(edit state, secret, stored => {
    var draft = copy stored

    // allow(lost-edit): only the reply is compared.
    lists.store_list(edit draft, tx, id, code, new)
  })
}
