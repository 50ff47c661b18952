// A post that has been sent to its client, and each step that it can take. These functions don't
// know who is asking, which is for access.stet to check.
import calls
import ../share/content { Content, Remark }
import ../share/wait { Days, Wait, longer }
import ./signature { Signature }

// `version` is the one that the reviewer was looking at.
pub data Objection { id: Text, reason: Remark, version: Int, raised: Signature }

// How many of one reviewer's objections may stand against a post. They're all on its card.
pub const max_objections_each = 10

// How long the relay has to take a version's notice.
pub const time_to_tell = 12h

// Why a post needs a yes, though nobody asked for one.
pub type Reason = nobody_told | repeats_objected_text | repeats_objected_picture

pub type Stage = open | published(Signature) | withdrawn(Signature)

// Nothing is saved when a wait runs out, or the time to tell the client. `clearance` and `wait_at`
// work that out from the time, so it doesn't depend on a job having run.
pub data Post {
  content: Content,
  wait: Wait,       // This is the post's own, so a shorter rule of the client's doesn't reach it.
  sent: Signature,  // of this version, whose wait began then
  version: Int = 1,
  approval: Signature? = none,
  objections: List<Objection> = [],  // those that still stand
  stage: Stage = :open,

  // Whether the relay took this version's notice in time, for at least one reviewer. The default is
  // for versions that were saved before this was recorded.
  is_told: Bool = true,
  why_yes: Reason? = none,
}

// Whether this version was still counting down when the time to tell the client ran out.
pub fn Post.has_missed_notice(self, now: Moment) -> Bool {
  @wait is :silence(_)
    and @approval is none
    and @objections.is_empty()
    and not @is_told
    and now >= @sent.at + time_to_tell
}

pub fn Post.wait_at(self, now: Moment) -> Wait {
  if @has_missed_notice(now) { :needs_yes } else { @wait }
}

pub fn Post.why_yes_at(self, now: Moment) -> Reason? {
  if @has_missed_notice(now) { :nobody_told } else { @why_yes }
}

// An answer or an edit would hide that a notice was missed, so each step writes that down first.
fn Post.begin_step(edit self, now: Moment) {
  @check_open()
  if @has_missed_notice(now) { (@wait, @why_yes) = (:needs_yes, :nobody_told) }
}

// The grounds on which a post may be published, and from when.
pub type Clearance = yes(Signature) | silence(days: Days, ended: Moment)

pub fn Post.clearance(self, now: Moment) -> Clearance? {
  claim (result is not none)
    == (@objections.is_empty()
      and (@approval is not none
        or (@is_told and @wait is :silence(days) and now >= @sent.at + 24h * days)))

  // A yes counts from when it was given. Only without one are the grounds silence.
  claim if result is some(:yes(signed)) { @approval == signed }
  claim if result is some(:silence(days, ended)) {
    @approval is none and @wait == :silence(days) and ended == @sent.at + 24h * days
  }

  if not @objections.is_empty() { return none }
  if @approval is some(signed) { return :yes(signed) }
  :silence(days) = @wait_at(now) else return none
  end = try @wait.end_from(@sent.at)
  if end <= now { :silence(days, end) } else { none }
}

// When silence will clear this post, or none if it isn't counting down.
pub fn Post.deadline(self, now: Moment) -> Moment? {
  if @stage is not :open or @approval is not none or not @objections.is_empty() { return none }
  end = try @wait_at(now).end_from(@sent.at)
  if now < end { end } else { none }
}

// Whether a notice of `version` that the relay takes now is the one that this post is waiting for.
pub fn Post.awaits_notice(self, version: Int, now: Moment) -> Bool {
  @stage is :open and not @is_told and version == @version and now < @sent.at + time_to_tell
}

pub fn Post.check_open(self) {
  match @stage {
    :open => {}
    :published(_) => fail calls.invalid("This post has already been published.")
    :withdrawn(_) => fail calls.invalid("The agency has withdrawn this post.")
  }
}

// ## The agency's steps

// `policy` is what the client now asks for the new content's kind.
pub fn Post.revise(edit self, content: Content, policy: Wait, signed: Signature) {
  @begin_step(signed.at)
  @content = content
  @version += 1
  @approval = none
  @sent = signed
  @is_told = false
  @wait = longer(@wait, policy)
}

pub fn Post.publish(edit self, signed: Signature) {
  claim succeeds == (old @stage is :open and (old self).clearance(signed.at) is not none)

  @check_open()
  if not @objections.is_empty() {
    fail calls.invalid("The client has objected to this post, so it can't be published.")
  }

  if @clearance(signed.at) is none {
    fail calls.invalid(match @wait_at(signed.at) {
      :needs_yes => "This post needs the client's yes before it can be published."
      :silence(_) => "This post's waiting period hasn't ended, and the client hasn't said yes."
    })
  }

  @stage = :published(signed)
}

pub fn Post.withdraw(edit self, signed: Signature) {
  @begin_step(signed.at)
  @stage = :withdrawn(signed)
}

// ## The client's steps

pub fn Post.approve(edit self, signed: Signature) {
  @begin_step(signed.at)
  if @approval is not none { fail calls.invalid("This post has already been approved.") }
  @approval = signed
  @objections = []
}

pub fn Post.object(edit self, objection: Objection) {
  // Neither a yes nor the end of the wait takes away the client's right to object.
  claim succeeds == (old @stage is :open and (old self).has_room_for(objection.raised.user_id))
  claim if old @stage is :open { @is_never_cleared() }

  @begin_step(objection.raised.at)
  if not @has_room_for(objection.raised.user_id) {
    fail calls.invalid("Your objections already stop this post. To say more, add a comment.")
  }

  @approval = none
  @objections.push(objection)
}

// It's opaque, since the proofs of the rules get lost in its `every`.
spec fn Post.is_never_cleared(self) -> Bool {
  opaque

  every now: Moment { @clearance(now) is none }
}

fn Post.has_room_for(self, user_id: Str) -> Bool {
  @objections.count(it => it.raised.user_id == user_id) < max_objections_each
}

// ## What must never happen to a client

// Whatever the agency changes, and whatever the rules say by then, an edit never gets a post
// cleared at a time when it otherwise wouldn't have been, if each notice goes as soon as it can.
pub fn an_edit_is_no_shortcut(
  post: Post,
  content: Content,
  policy: Wait,
  signed: Signature,
  now: Moment,
) -> Bool fails nothing {
  claim result

  if signed.at < post.sent.at { return true }
  var edited = copy post
  edited.revise(content, policy, signed) catch _ { return true }
  edited.is_told = true
  unedited = Post { ..post, is_told: post.is_told or signed.at < post.sent.at + 12h }
  edited.clearance(now) is none or unedited.clearance(now) is not none
}

// A client who is shown a deadline has until then. If they were told, it clears just then.
pub proof fn the_deadline_is_true(post: Post, now: Moment, later: Moment) {
  claim if post.deadline(now) is some(end) {
    (post.clearance(later) is none) == (later < end or not post.is_told)
  }
}
