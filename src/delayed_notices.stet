// A notice may wait in the queue while its post moves on, so each is judged as it goes.
import ./access
import ./notice { Notice }
import ./notifications { yes_heading, yes_notice }
import ./state { PostRow, State }

// What to send for a notice that may have been delayed, or none if there's nothing left to ask.
pub fn as_it_goes(db: State, recipient_id: Str, notice: Notice, now: Moment) -> Notice? {
  if not asks_for_answer(notice) { return notice }
  row = try access.post_for_mail(db, recipient_id, notice.id)
  if row.post.stage is not :open { return none }
  if not row.post.objections.is_empty() { return yes_notice(row) }

  needs_yes = row.post.wait_at(now) is :needs_yes
  is_counting_or_cleared = not needs_yes or row.post.approval is not none
  if is_counting_or_cleared and not is_for_latest_version(notice, row) { return none }
  if needs_yes and notice.silent_version is not none { yes_notice(row) } else { notice }
}

// These two go by the words of a notice that asks for a yes, since nothing else is saved with one.
fn asks_for_answer(notice: Notice) -> Bool {
  notice.silent_version is not none or notice.subject.starts_with("{yes_heading}: ")
}

fn is_for_latest_version(notice: Notice, row: PostRow) -> Bool {
  if notice.silent_version is some(version) {
    version == row.post.version
  } else {
    notice == yes_notice(row)
  }
}
