import server/saved_state { Tx }

// Who did something, and when.
pub data Signature { user_id: Text, at: Moment }

pub fn Signature.of(tx: Tx) -> Signature {
  // The rules and the code both call this, so only this claim would notice a mistake in it.
  claim result.user_id == tx.user_id and result.at == tx.now

  Signature { user_id: tx.user_id, at: tx.now }
}
