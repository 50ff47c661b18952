// Sending a post to its client, and editing it afterwards.
import calls { Edit }
import time
import server/backend { Now, Tx, User }
import ../share/content { Content }
import ../share/picture { Picture }
import ./access
import ./cards { Card }
import ./notifications
import ./pictures
import ./post { Post, Reason }
import ./repeats
import ./reviewers
import ./signature { Signature }
import ./state { PostRow, State }

// The editor awaits this, so whoever can't edit the post is told why before they begin.
export query editable(user: User, now: Now, db: State, id: Text) -> Card {
  claim if succeeds { result.id == id and result.is_true(db, now) }

  row = access.post(db, user, id, :act_as_agency)
  row.post.check_open()
  Card.of(db, row, now)
}

// Why a post that the editor is about to send would need a yes, if it repeats one that was objected
// to.
pub data Repeat { reason: Reason? }

// `id` is the post that's being edited, or "" for one that hasn't been sent.
export query check_repeat(
  user: User,
  db: State,
  client_id: Text,
  id: Text,
  text: Text,
  shown: List<Picture>,
) -> Repeat {
  _ = access.client(db, user, client_id, :act_as_agency)
  Repeat { reason: repeats.find(db, user, client_id, id, text, shown) }
}

export mutation send(
  user: User,
  edit db: State,
  edit tx: Tx,
  client_id: Text,
  content: Content,
) -> Text {
  _ = access.client(db, user, client_id, :act_as_agency)
  id = tx.new_id()
  start_post(user, edit db, edit tx, id, client_id, content)
  id
}

pub fn start_post(
  user: User,
  edit db: State,
  edit tx: Tx,
  id: Str,
  client_id: Str,
  content: Content,
) {
  check_day(content.day, tx.now)
  pictures.check_stored(db, content.pictures)
  check_can_be_answered(db, tx, client_id)
  policy = db.wait_for(client_id, content.kind)
  sent = Post { content, wait: policy, sent: Signature.of(tx), is_told: false }
  var row = PostRow { id, client_id, post: sent }
  repeats.hold_if_repeated(db, user, edit row)
  db.add_post(edit tx, row)
  notifications.version_sent(db, edit tx, row)
}

export mutation revise(
  user: User,
  edit db: State,
  edit tx: Tx,
  id: Text,
  change: Edit<Content>,
) -> Content {
  var row = access.post(db, user, id, :act_as_agency)
  content = change.over(row.post.content)

  // Saving the form as it was mustn't cost the post its approval.
  if content == row.post.content { return content }
  if content.day != row.post.content.day { check_day(content.day, tx.now) }
  pictures.check_stored(db, content.pictures)
  check_can_be_answered(db, tx, row.client_id)

  row.post.revise(content, db.wait_for(row.client_id, content.kind), Signature.of(tx))
  repeats.hold_if_repeated(db, user, edit row)
  db.check_history_has_room(row.id)
  db.save(edit tx, row, :edited(content, row.post.wait))
  notifications.version_sent(db, edit tx, row)
  content
}

// The server doesn't know the writer's time zone, so it goes by the one that's furthest behind.
pub fn check_day(day: time.Date, now: Moment) {
  if day < time.date(now - 12h) { fail calls.invalid("That day has passed.", field: "day") }
}

// Silence means nothing if there's nobody who could have spoken.
fn check_can_be_answered(db: State, tx: Tx, client_id: Str) {
  if reviewers.active(db, tx, client_id).is_empty() {
    fail calls.invalid(
      "{db.client_name(client_id)} has no reviewer who can sign in, so nobody could answer."
    )
  }
}
