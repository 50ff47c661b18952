// Making the wait of a post longer after it has been sent. Nothing makes one shorter.
import server/backend { Tx, User }
import server/private_rows { Private }
import ../share/content { Kind }
import ../share/wait { Wait }
import ./access
import ./history { Cause }
import ./post { Post }
import ./signature { Signature }
import ./state { PostRow, State, inside }

// For a post that the agency doesn't want to rest on silence.
export mutation require_yes(user: User, edit db: State, edit tx: Tx, id: Text) {
  lengthen(edit db, edit tx, access.post(db, user, id, :act_as_agency), :needs_yes, :agency_asked)
}

// Lengthens the wait of each of a client's posts that's counting down, and is of one of these
// kinds.
pub fn lengthen_countdowns(
  user: User,
  edit db: State,
  edit tx: Tx,
  client_id: Str,
  kinds: [Kind],
  period: Wait,
  cause: Cause,
) {
  claim if succeeds { only_lengthens(old db, db, client_id, Signature.of(old tx)) }

  for id in db.posts.all_with_key(it => it.open, client_id).keys() {
    invariant only_lengthens(old db, db, client_id, Signature.of(old tx))

    row = access.post(db, user, id, :read)
    if kinds.has(row.post.content.kind) and row.post.deadline(tx.now) is not none {
      lengthen(edit db, edit tx, row, period, cause)
    }
  }
}

fn lengthen(edit db: State, edit tx: Tx, take row: PostRow, period: Wait, cause: Cause) {
  proved require db.has_saved(row)
  claim if succeeds {
    only_lengthens(old db, db, old row.client_id, Signature.of(old tx))
  }

  row.post.check_open()
  if row.post.wait.is_at_least(period) { return }
  row.post.wait = period
  db.save(edit tx, row, :lengthened(period, cause))
}

// ## What the proofs of the rules need to know about the loop above

spec fn only_lengthens(before: State, after: State, client_id: Str, signed: Signature) -> Bool {
  after.posts.has_same_origin(before.posts)
    and after.history.has_same_origin(before.history)
    and (every id: Text {
      is_at_most_lengthened(before.posts.row(id), after.posts.row(id))
    })
    and (every id: Text { is_recorded(before, after, id) })
    and (every key: (Text, Text) {
      identical(before.history.row(key), after.history.row(key))
        or (before.history.row(key) is none
          and inside(after.history.row(key))?.signed == signed
          and after.history.row(key)?.owner == client_id
          and after.posts.row(key.0)?.owner == client_id)
    })
}

spec fn is_at_most_lengthened(old_row: Private<Post>?, new_row: Private<Post>?) -> Bool {
  if identical(old_row, new_row) { return true }
  (some(earlier), some(later)) = (old_row, new_row) else return false
  reader = private_rows.read_as(earlier.owner)
  (some(was), some(saved)) = (earlier.read(reader), later.read(reader)) else return false
  was.stage is :open
    and saved.wait.is_at_least(was.wait)
    and identical(saved, Post { ..was, wait: saved.wait })
}

spec fn is_recorded(before: State, after: State, id: Text) -> Bool {
  added = after.history.count_in(:under(id)) - before.history.count_in(:under(id))
  added > 0 or (added == 0 and identical(before.posts.row(id), after.posts.row(id)))
}
