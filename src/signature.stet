import server/saved_state { Tx }

// Who did something, and when.
pub data Signature { user_id: Text, at: Moment }

pub fn Signature.of(tx: Tx) -> Signature { Signature { user_id: tx.user_id, at: tx.now } }
