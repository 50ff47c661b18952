// A mail about a post or a client, as it's saved until it has gone.
import json { Json }

// What a notice asks of a reviewer about a version of a post: a yes, or else an objection if they
// don't want silence to approve it. The queue goes by this, and never by the notice's words.
pub type Ask = nothing | yes(version: Int) | silence(version: Int)

// The mail links to the screen at /SECTION/ID.
pub data Notice { subject: Text, text: Text, section: Text, id: Text, asks: Ask = :nothing }

pub Notice is Json {
  is_saved = true
  version = 2

  fn upgrade(take old: NoticeV1) -> Notice {
    asks = old.asks()
    Notice { subject: old.subject, text: old.text, section: old.section, id: old.id, asks }
  }
}

// ## Notices that earlier releases queued

data NoticeV1 { subject: Text, text: Text, section: Text, id: Text, silent_version: Int? = none }

pub NoticeV1 is Json

// Only its words showed that a notice asked for a yes, and to which version. These are the words of
// those releases, so they stay as they are if today's notices are reworded.
fn NoticeV1.asks(self) -> Ask {
  if @silent_version is some(version) { return :silence(version) }
  if not @subject.starts_with("Needs your yes: ") { return :nothing }

  // Each had a line such as "Tip for Instagram on 2027-03-10, version 2:", ahead of the post's
  // text.
  after_plan = @text.cut_text(", version ").1 else return :nothing
  version = after_plan.cut(':').0.to_int() else return :nothing
  :yes(version)
}
