// The indexes that were built at startup, for the manuals that haven't been revised since. They're
// kept outside the store because that refuses every change if it starts on a full disk, and
// mechanics still have to be able to search then.
must only panic explicitly  // A panic in a shared value would end the whole server.

import ./fleet { Name }
import ./revisions { Revision }

// A model and one of its manuals.
pub type ManualKey = (Name, Name)

pub shared port Restored = Indexes { get, forget }

pub data Indexes { revisions: Map<ManualKey, Frozen<Revision>> = Map() }

pub fn Indexes.get(self, key: ManualKey) -> Frozen<Revision>? {
  claim identical(result, @revisions.get(key))

  @revisions.get(key)
}

pub fn Indexes.forget(edit self, key: ManualKey) {
  claim every other: ManualKey {
    other == key or identical(@revisions.get(other), (old @revisions).get(other))
  }

  _ = @revisions.swap_remove(key)
}
