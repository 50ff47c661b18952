// What a client says about a post.
import calls { Seen }
import server/backend { Tx, User }
import ../share/content { Remark }
import ./access
import ./cards { Stamp }
import ./notifications
import ./post { Objection, Post }
import ./signature { Signature }
import ./state { State }

// A yes is only for the version that was on the screen, and only lifts the objections that were.
export mutation approve(user: User, edit db: State, edit tx: Tx, seen: Seen<Stamp>) {
  spec id = seen.value.id
  claim succeeds
    == (access.reviews_post(old db, user, id)
      and (old db).saved_post(id) is some(was)
      and seen.value.fits(was)
      and was.stage is :open
      and was.approval is none
      and (old db).history.count_under(id) < 300)

  claim if succeeds and (old db).saved_post(id) is some(was) {
    db.has_only_changed(old db, id, Post {
      ..was,
      approval: Signature.of(old tx),
      objections: [],
      wait: was.wait_at(old tx.now),
      why_yes: was.why_yes_at(old tx.now),
    })
  }

  var row = access.post(db, user, seen.value.id, :act_as_client)
  seen.check_unchanged(
    Stamp.of(row),
    "This post has been edited or objected to since you saw it. Please read it again.",
  )
  lifted = copy row.post.objections
  row.post.approve(Signature.of(tx))
  db.check_history_has_room(row.id)
  db.save(edit tx, row, :approved(row.post.version))
  notifications.objections_lifted(db, edit tx, row, lifted)
}

// This takes no Seen. If an objection were refused for being out of date, the post might clear
// before the reviewer noticed.
export mutation object(
  user: User,
  edit db: State,
  edit tx: Tx,
  id: Text,
  version: Int,
  reason: Remark,
) {
  claim succeeds
    == (access.reviews_post(old db, user, id)
      and (old db).saved_post(id) is some(was)
      and was.stage is :open
      and 1 <= version <= was.version
      and was.objections.count(it => it.raised.user_id == old tx.user_id) < 10)

  claim if succeeds {
    db.saved_post(id) is some(saved) and any objection in saved.objections {
      objection.reason == reason and objection.version == version
    }
  }

  var row = access.post(db, user, id, :act_as_client)
  if not (1 <= version <= row.post.version) { fail calls.invalid("This post has no such version.") }
  row.post.object(Objection { id: tx.new_id(), reason, version, raised: Signature.of(tx) })
  db.save(edit tx, row, :objected(reason, version))
  notifications.objected(db, edit tx, row, reason)
}
