// A stored wish list. Its wishes are private, and main.stet says who may unseal them.
import server/store
import ./wishes { Wish }

// `revision` counts the lists that the party has sealed in this round.
pub type SealedList {
  wishes: List<Wish>,
  pub readonly sealed_at: Moment,
  pub readonly revision: Int,
}

pub SealedList is store.Row
pub SealedList is Equal

pub fn SealedList.new(take wishes: List<Wish>, sealed_at: Moment, revision: Int) -> SealedList {
  SealedList { wishes, sealed_at, revision }
}

pub fn SealedList.unseal(self) -> List<Wish> { @wishes }
