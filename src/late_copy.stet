// Proves that a late copy of a sealed list can't undo what the party sent next. Nothing calls this.
import server/saved_state { Tx }
import ./lists { store_list }
import ./state { State }
import ./written_list { NewList }

// If `first` is sealed, it's refused when it comes again, whatever became of `next`.
pub fn late_copy_is_refused(
  edit state: State,
  txs: [Tx; 3],
  id: Str,
  code: Str,
  first: NewList,
  next: NewList,
) -> Bool {
  claim result

  _ = store_list(edit state, txs[0], id, code, first) catch _ { return true }
  _ = store_list(edit state, txs[1], id, code, next) catch _ {}
  _ = store_list(edit state, txs[2], id, code, first) catch _ { return true }
  false
}
