// Making the wait of a post longer after it has been sent. Nothing makes one shorter.
import server/backend { Tx, User }
import server/private_rows { Private }
import ../share/content { Kind }
import ../share/wait { Wait }
import ./access
import ./history { Cause, Entry }
import ./notifications
import ./post { Post }
import ./signature { Signature }
import ./state { PostRow, State }

// For a post that the agency doesn't want to rest on silence.
export mutation require_yes(user: User, edit db: State, edit tx: Tx, id: Text) {
  var row = access.post(db, user, id, :act_as_agency)
  row.post.check_open()
  if row.post.wait_at(tx.now) is :needs_yes { return }
  row.post.wait = :needs_yes
  db.save(edit tx, row, :lengthened(:needs_yes, :agency_asked))
  notifications.yes_asked(db, edit tx, row)
}

// Lengthens the wait of each of a client's posts that's counting down, and is of one of these
// kinds.
pub fn lengthen_countdowns(
  user: User,
  edit db: State,
  edit tx: Tx,
  client_id: Str,
  kinds: [Kind],
  period: Wait,
  cause: Cause,
) {
  spec entry = Entry { event: :lengthened(period, cause), signed: Signature.of(old tx) }
  claim if succeeds {
    reaches_countdowns(old db, db, client_id, kinds, period, old tx.now)
  }

  claim if succeeds { only_records(old db, db, client_id, entry) }

  ids = db.open_post_ids(client_id)
  for done, id in ids {
    invariant every any_id: Text {
      if ids[..done].has(any_id)
          and is_reached(old db, any_id, client_id, kinds, period, old tx.now) {
        is_lengthened(old db, db, any_id, period)
      } else {
        identical(db.posts.row(any_id), (old db).posts.row(any_id))
      }
    }

    invariant only_records(old db, db, client_id, entry)

    row = access.post(db, user, id, :read)
    prove not ids[..done].has(id)
    prove identical(db.posts.row(id), (old db).posts.row(id))
    if kinds.has(row.post.content.kind) and row.post.deadline(tx.now) is not none {
      lengthen(edit db, edit tx, row, period, cause)
    }
  }
}

fn lengthen(edit db: State, edit tx: Tx, take row: PostRow, period: Wait, cause: Cause) {
  proved require db.has_saved(row)
  claim if succeeds {
    only_records(old db, db, old row.client_id, Entry {
      event: :lengthened(period, cause),
      signed: Signature.of(old tx),
    })
  }

  row.post.check_open()
  if row.post.wait.is_at_least(period) { return }
  row.post.wait = period
  db.save(edit tx, row, :lengthened(period, cause))
}

// ## What the claims above mean

// Each post that a longer period should reach now has it, and every other is as it was.
pub spec fn reaches_countdowns(
  before: State,
  after: State,
  client_id: Str,
  kinds: [Kind],
  period: Wait,
  now: Moment,
) -> Bool {
  every id: Text {
    if is_reached(before, id, client_id, kinds, period, now) {
      is_lengthened(before, after, id, period)
    } else {
      identical(after.posts.row(id), before.posts.row(id))
    }
  }
}

// This doesn't call `Post.deadline` or `is_at_least`, so that a mistake there can't be here too.
spec fn is_reached(
  db: State,
  id: Text,
  client_id: Str,
  kinds: [Kind],
  period: Wait,
  now: Moment,
) -> Bool {
  saved = db.saved_post(id) else return false
  :silence(days) = saved.wait else return false
  db.open_for(id) == client_id
    and kinds.has(saved.content.kind)
    and saved.approval is none
    and saved.objections.is_empty()
    and now < saved.sent.at + if saved.is_told { 24h * days } else { 12h }
    and if period is :silence(new_days) { new_days > days }
}

spec fn is_lengthened(before: State, after: State, id: Text, period: Wait) -> Bool {
  (some(row), some(was)) = (before.posts.row(id), before.saved_post(id)) else return false
  identical(after.posts.row(id), some(Private(row.owner, Post { ..was, wait: period })))
}

// The history has only gained `entry`, under each post that changed. The rules' proofs need this.
spec fn only_records(before: State, after: State, client_id: Str, entry: Entry) -> Bool {
  after.posts.has_same_origin(before.posts)
    and after.history.has_same_origin(before.history)
    and (every id: Text { is_recorded(before, after, id) })
    and (every key: (Text, Text) {
      identical(before.history.row(key), after.history.row(key))
        or (before.history.row(key) is none
          and identical(after.history.row(key), some(Private(client_id, entry)))
          and not identical(before.posts.row(key.0), after.posts.row(key.0)))
    })
}

spec fn is_recorded(before: State, after: State, id: Text) -> Bool {
  added = after.history.count_in(:under(id)) - before.history.count_in(:under(id))
  added > 0 or (added == 0 and identical(before.posts.row(id), after.posts.row(id)))
}
