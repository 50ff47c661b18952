// The mail that tells one side what the other has done. Each is queued in the change that causes
// it, so no clock starts without one.
import error
import json { Json }
import smtp
import zone
import server/backend { User }
import server/jobs
import server/mail
import server/members { Member }
import server/saved_state { Tx }
import ../share/content { Kind }
import ../share/picture { pictures_text }
import ../share/wait { Wait, wait_text }
import ./access
import ./account { name_of }
import ./mail_settings
import ./post { Objection }
import ./reviewers
import ./roles { Role }
import ./state { database, PostRow, State }

// The mail links to the screen at /SECTION/ID. If it says that silence will clear a post,
// `silent_version` is the version that it's about.
data Notice { subject: Text, text: Text, section: Text, id: Text, silent_version: Int? = none }

data Letter { recipient_id: Text, notice: Notice }

Notice is Json { is_saved = true }
Letter is Json { is_saved = true }

data Outbox {}

Outbox is jobs.Queue {
  name = "notices"
  Value = Letter
}

pub fn version_sent(db: State, edit tx: Tx, row: PostRow) {
  tell_client(db, edit tx, row.client_id, version_notice(row, tx.now))
}

fn version_notice(row: PostRow, now: Moment) -> Notice {
  deadline = row.post.deadline(now) else return yes_notice(row)
  when = zone.format("%a %-d %b at %H:%M UTC", deadline)
  text = "Unless you object by {when}, this counts as approved.\n\n{quoted(row)}"
  Notice { ..about(row, "Approved unless you object", text), silent_version: row.post.version }
}

const yes_heading = "Needs your yes"

fn yes_notice(row: PostRow) -> Notice {
  about(row, yes_heading, "This won't be published unless you approve it.\n\n{quoted(row)}")
}

fn quoted(row: PostRow) -> Text {
  content = row.post.content
  plan = "{content.kind.label} for {content.channel.label} on {content.day}"
  words = "{plan}, version {row.post.version}:\n\n{content.body}"
  if content.pictures.is_empty() { return words }
  "{words}\n\nThis version has {pictures_text(content.pictures.size)}, which the link below shows."
}

pub fn objections_lifted(db: State, edit tx: Tx, row: PostRow, lifted: [Objection]) {
  text = "{who(db, tx)} has approved this post, which lifts your objection.\n\n{quoted(row)}"
  for id in reviewers.active(db, tx, row.client_id) {
    if lifted.any(it => it.raised.user_id == id) {
      tell(edit tx, id, about(row, "Objection lifted", text))
    }
  }
}

// Only a shorter rule is news, since a longer one lets nothing go ahead sooner.
pub fn rule_changed(db: State, edit tx: Tx, client_id: Str, kind: Kind, was: Wait, chosen: Wait) {
  for id in reviewers.active(db, tx, client_id) {
    if chosen.is_at_least(was) { continue }
    rule = "{db.client_name(client_id)}'s rule for {kind.plural.lower_ascii()}"
    change = "Old rule: {wait_text(was)}\nNew rule: {wait_text(chosen)}"
    text = "{who(db, tx)} has shortened {rule}.\n\n{change}"
    tell(edit tx, id, about_client(client_id, "A shorter wait: {kind.plural}", text))
  }
}

// It's only news if the post was resting on silence, and not on an answer.
pub fn yes_asked(db: State, edit tx: Tx, row: PostRow) {
  if row.post.approval is none and row.post.objections.is_empty() {
    tell_client(db, edit tx, row.client_id, yes_notice(row))
  }
}

// The reviewer who is making this change. Two people can have the same name.
fn who(db: State, tx: Tx) -> Text {
  email = tx.members.get(tx.user_id)?.name else panic("a reviewer's account is never removed")
  "{name_of(db, tx.user_id)} ({email})"
}

pub fn objected(db: State, edit tx: Tx, row: PostRow, reason: Str) {
  text = "Don't publish this post. {name_of(db, tx.user_id)} has objected:\n\n{reason}"
  tell(edit tx, row.post.sent.user_id, about(row, "Objection", text))
}

pub fn commented(db: State, edit tx: Tx, row: PostRow, comment: Str) {
  notice = about(row, "Comment", "{name_of(db, tx.user_id)} wrote:\n\n{comment}")
  tell(edit tx, row.post.sent.user_id, notice)
  tell_client(db, edit tx, row.client_id, notice)
}

pub fn reviewer_invited(db: State, edit tx: Tx, client_id: Str, email: Str) {
  text = "{name_of(db, tx.user_id)} has invited {email} to approve posts and set the rules for {db.client_name(client_id)}."
  tell_client(db, edit tx, client_id, about_client(client_id, "A new reviewer", text))
}

// A disabled reviewer gets no mail, so this tells them what they may have missed.
pub fn reviewer_enabled(db: State, edit tx: Tx, user: User, client_id: Str, reviewer_id: Str) {
  emails = db.reviewer_ids(client_id).filter_map(id => tx.members.get(id)?.name).join("\n")
  text = "{name_of(db, tx.user_id)} has enabled your account again. These are all who have been invited to review for {db.client_name(client_id)}:\n\n{emails}"
  tell(edit tx, reviewer_id, about_client(client_id, "You can review again", text))
  for id in db.open_post_ids(client_id) {
    row = access.post(db, user, id, :read)
    if row.post.deadline(tx.now) is not none {
      tell(edit tx, reviewer_id, version_notice(row, tx.now))
    }
  }
}

fn about_client(client_id: Str, subject: Str, text: Str) -> Notice {
  Notice { subject, text, section: "clients", id: client_id }
}

fn about(row: PostRow, heading: Str, text: Str) -> Notice {
  Notice { subject: "{heading}: {row.post.content.title}", text, section: "posts", id: row.id }
}

fn tell_client(db: State, edit tx: Tx, client_id: Str, notice: Notice) {
  for id in reviewers.active(db, tx, client_id) { tell(edit tx, id, notice) }
}

// Nobody is told of what they did themselves.
fn tell(edit tx: Tx, recipient_id: Str, notice: Notice) {
  if recipient_id != tx.user_id {
    Outbox {}.add(edit tx, recipient_id, Letter { recipient_id, notice })
  }
}

// Sends the queued mail until the server stops. A clock may be running, and a relay's refusal may
// only be a sending limit or a full mailbox, so this never gives up.
pub fn send_all() {
  Outbox {}.run(database, :one_peer, send, record_sent, jobs.Options { give_up: :not_ever })
}

// Returns whether the relay took the notice as it was written. If this fails, it's called again
// later.
fn send(job: jobs.Job<Letter>) -> Bool {
  claim if succeeds and result { jobs.require_sent returned _ }

  // No mail says that silence will approve a version that's objected to, replaced or withdrawn.
  claim before send_mail(_, notice, _) {
    if notice.silent_version is some(version) {
      last access.post_for_mail(_, _, notice.id) returned some(row)
        and row.post.version == version
        and row.post.objections.is_empty()
        and row.post.stage is :open
        and row.post.wait is :silence(_)
    }
  }

  to = readers_for(job.value.recipient_id).map(member => mailbox_of(member))
  if to.is_empty() { return false }

  notice = as_it_goes(database.state(), job.value, Clock.now()) else return false
  is_as_written = notice == job.value.notice

  // A mailbox may hide a second mail with the same key, so a correction has none.
  send_mail(to, notice, if is_as_written { job.idempotency_key } else { "" })
  is_as_written
}

// What to send for a notice that may have been delayed, or none if there's nothing left to ask.
fn as_it_goes(db: State, letter: Letter, now: Moment) -> Notice? {
  notice = letter.notice
  if not notice.asks_for_answer() { return notice }
  row = try access.post_for_mail(db, letter.recipient_id, notice.id)
  if row.post.stage is not :open { return none }
  if not row.post.objections.is_empty() { return yes_notice(row) }

  needs_yes = row.post.wait_at(now) is :needs_yes
  is_counting_or_cleared = not needs_yes or row.post.approval is not none
  if is_counting_or_cleared and not notice.is_for_latest_version(row) { return none }
  if needs_yes and notice.silent_version is not none { yes_notice(row) } else { notice }
}

// These two go by the words of a notice that asks for a yes, since nothing else is saved with one.
fn Notice.asks_for_answer(self) -> Bool {
  @silent_version is not none or @subject.starts_with("{yes_heading}: ")
}

fn Notice.is_for_latest_version(self, row: PostRow) -> Bool {
  if @silent_version is some(version) {
    version == row.post.version
  } else {
    self == yes_notice(row)
  }
}

fn send_mail(take to: List<smtp.Mailbox>, notice: Notice, key: Str) {
  mailer = mail_settings.mailer()
  link: Href = "{mail_settings.site_url()}/{notice.section}/{notice.id}"
  message = smtp.Mail {
    sender: smtp.Mailbox { name: "", address: mailer.sender },
    to,
    subject: notice.subject,
    text: "{notice.text}\n\n{link}\n",
  }

  jobs.require_sent(mail.try_send_smtp(mailer.relay, key, message))
}

fn record_sent(edit db: State, edit tx: Tx, letter: Letter, was_sent: Bool) {
  claim if not was_sent { identical(db, old db) }

  if not was_sent { return }
  version = letter.notice.silent_version else return
  row = access.post_for_mail(db, letter.recipient_id, letter.notice.id) else return
  if row.post.awaits_notice(version, tx.now) { db.mark_told(row) }

  // The time may have run out while the relay was taking the mail.
  if row.post.has_missed_notice(tx.now) { tell(edit tx, letter.recipient_id, yes_notice(row)) }
}

// Mail for someone who has left the agency goes to its admins, since it may be an objection.
fn readers_for(recipient_id: Str) -> List<Member> {
  member = database.members().get(recipient_id) else return []
  if not member.disabled { return [member] }
  if not roles.is_agency(member.role) { return [] }
  everyone = database.members().list().items
  everyone.filter(it => it.role >= Role.admin.rank() and not it.disabled and not it.invited)
}

fn mailbox_of(member: Member) -> smtp.Mailbox {
  address =
    smtp.Address.parse_international(member.name) else fail jobs.give_up(error.other("bad address"))
  smtp.Mailbox { name: "", address }
}
