// Who is told what the other side has done, and in what words. Each notice is queued in the change
// that causes it, so no clock starts without one. outbox.stet sends them.
import zone
import server/backend { User }
import server/saved_state { Tx }
import ../share/content { Kind }
import ../share/picture { pictures_text }
import ../share/wait { Wait, wait_text }
import ./access
import ./account { name_of }
import ./notice { Notice }
import ./outbox { tell }
import ./post { Objection }
import ./reviewers
import ./state { PostRow, State }

pub fn version_sent(db: State, edit tx: Tx, row: PostRow) {
  tell_client(db, edit tx, row.client_id, version_notice(row, tx.now))
}

fn version_notice(row: PostRow, now: Moment) -> Notice {
  deadline = row.post.deadline(now) else return yes_notice(row)
  when = zone.format("%a %-d %b at %H:%M UTC", deadline)
  text = "Unless you object by {when}, this counts as approved.\n\n{quoted(row)}"
  Notice { ..about(row, "Approved unless you object", text), asks: :silence(row.post.version) }
}

pub fn yes_notice(row: PostRow) -> Notice {
  text = "This won't be published unless you approve it.\n\n{quoted(row)}"
  Notice { ..about(row, "Needs your yes", text), asks: :yes(row.post.version) }
}

fn quoted(row: PostRow) -> Text {
  content = row.post.content
  plan = "{content.kind.label} for {content.channel.label} on {content.day}"
  words = "{plan}, version {row.post.version}:\n\n{content.body}"
  if content.pictures.is_empty() { return words }
  "{words}\n\nThis version has {pictures_text(content.pictures.size)}, which the link below shows."
}

pub fn objections_lifted(db: State, edit tx: Tx, row: PostRow, lifted: [Objection]) {
  text = "{who(db, tx)} has approved this post, which lifts your objection.\n\n{quoted(row)}"
  for id in reviewers.active(db, tx, row.client_id) {
    if lifted.any(it => it.raised.user_id == id) {
      tell(edit tx, id, about(row, "Objection lifted", text))
    }
  }
}

// Only a shorter rule is news, since a longer one lets nothing go ahead sooner.
pub fn rule_changed(db: State, edit tx: Tx, client_id: Str, kind: Kind, was: Wait, chosen: Wait) {
  if chosen.is_at_least(was) { return }
  rule = "{db.client_name(client_id)}'s rule for {kind.plural.lower_ascii()}"
  change = "Old rule: {wait_text(was)}\nNew rule: {wait_text(chosen)}"
  text = "{who(db, tx)} has shortened {rule}.\n\n{change}"
  tell_client(
    db,
    edit tx,
    client_id,
    about_client(client_id, "A shorter wait: {kind.plural}", text),
  )
}

// It's only news if the post was resting on silence, and not on an answer.
pub fn yes_asked(db: State, edit tx: Tx, row: PostRow) {
  if row.post.approval is none and row.post.objections.is_empty() {
    tell_client(db, edit tx, row.client_id, yes_notice(row))
  }
}

// The reviewer who is making this change. Two people can have the same name.
fn who(db: State, tx: Tx) -> Text {
  email = tx.members.get(tx.user_id)?.name else panic("a reviewer's account is never removed")
  "{name_of(db, tx.user_id)} ({email})"
}

pub fn objected(db: State, edit tx: Tx, row: PostRow, reason: Str) {
  text = "Don't publish this post. {name_of(db, tx.user_id)} has objected:\n\n{reason}"
  tell(edit tx, row.post.sent.user_id, about(row, "Objection", text))
}

pub fn commented(db: State, edit tx: Tx, row: PostRow, comment: Str) {
  notice = about(row, "Comment", "{name_of(db, tx.user_id)} wrote:\n\n{comment}")
  tell(edit tx, row.post.sent.user_id, notice)
  tell_client(db, edit tx, row.client_id, notice)
}

pub fn reviewer_invited(db: State, edit tx: Tx, client_id: Str, email: Str) {
  text = "{name_of(db, tx.user_id)} has invited {email} to approve posts and set the rules for {db.client_name(client_id)}."
  tell_client(db, edit tx, client_id, about_client(client_id, "A new reviewer", text))
}

// A disabled reviewer gets no mail, so this tells them what they may have missed.
pub fn reviewer_enabled(db: State, edit tx: Tx, user: User, client_id: Str, reviewer_id: Str) {
  emails = db.reviewer_ids(client_id).filter_map(id => tx.members.get(id)?.name).join("\n")
  text = "{name_of(db, tx.user_id)} has enabled your account again. These are all who have been invited to review for {db.client_name(client_id)}:\n\n{emails}"
  tell(edit tx, reviewer_id, about_client(client_id, "You can review again", text))
  for id in db.open_post_ids(client_id) {
    row = access.post(db, user, id, :read)
    if row.post.deadline(tx.now) is not none {
      tell(edit tx, reviewer_id, version_notice(row, tx.now))
    }
  }
}

fn about_client(client_id: Str, subject: Str, text: Str) -> Notice {
  Notice { subject, text, section: "clients", id: client_id }
}

fn about(row: PostRow, heading: Str, text: Str) -> Notice {
  Notice { subject: "{heading}: {row.post.content.title}", text, section: "posts", id: row.id }
}

fn tell_client(db: State, edit tx: Tx, client_id: Str, notice: Notice) {
  for id in reviewers.active(db, tx, client_id) { tell(edit tx, id, notice) }
}
