// A notice may wait in the queue while its post moves on, so each is judged as it goes.
import ./access
import ./notice { Notice }
import ./notifications { yes_notice }
import ./state { State }

// What to send for this notice, or none if it's dropped. The steps follow the rule in NOTES.md.
pub fn as_it_goes(db: State, recipient_id: Str, notice: Notice, now: Moment) -> Notice? {
  :yes(version) | :silence(version) = notice.asks else return notice
  row = try access.post_for_mail(db, recipient_id, notice.id)
  post = row.post

  // It's dropped if the post is closed, or if a newer version is counting down or cleared.
  is_counting_or_cleared = post.deadline(now) is not none or post.clearance(now) is not none
  if post.stage is not :open or (version != post.version and is_counting_or_cleared) { return none }

  // It asks for a yes to the latest version if there's an objection, or if it promised silence and
  // the post has come to need a yes.
  is_promise_broken = notice.asks is :silence(_) and post.wait_at(now) is :needs_yes
  if not post.objections.is_empty() or is_promise_broken { return yes_notice(row) }

  notice
}
