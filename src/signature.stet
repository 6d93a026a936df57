// Who did something, and when.
import server/backend { Tx }

pub data Signature { by: Text, at: Moment }

// The signature of whoever is making this change.
pub fn sign(tx: Tx) -> Signature { Signature { by: tx.user_id, at: tx.now } }
