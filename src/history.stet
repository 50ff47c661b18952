// What has happened to a post. Both sides can read this, and nobody can rewrite it.
import ../share/content { Content, Remark }
import ../share/wait { Wait }
import ./signature { Signature }

// Why a wait was made longer.
pub type Cause = rule_changed | agency_asked | no_reviewer_left

pub type Event =
  | sent(content: Content, wait: Wait)
  | edited(content: Content, wait: Wait)
  | approved(version: Int)
  | objected(reason: Remark, version: Int)
  | lengthened(wait: Wait, cause: Cause)
  | commented(Remark)
  | published
  | withdrawn

pub data Entry { event: Event, signed: Signature }

// A post's screen loads all of its history, and a client needs that screen to object. So once there
// are this many entries, the post takes no more comments, edits or approvals. Without those, every
// other event can only happen so many times.
pub const max_entries = 300
