// What has happened to a post. Both sides can read this, and nobody can rewrite it.
import ../share/content { Content, Remark }
import ../share/wait { Wait }
import ./signature { Signature }

pub type Event =
  | sent(content: Content, wait: Wait)  // a version, whether it's the first or an edit
  | approved(version: Int)
  | objected(reason: Remark, version: Int)
  | published
  | withdrawn

pub data Entry { event: Event, signed: Signature }
