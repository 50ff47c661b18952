// The two ways in which the agency closes a post. Neither can be undone.
import calls { Seen }
import server/backend { Tx, User }
import ./access
import ./cards { Stamp }
import ./post { Post }
import ./signature { Signature }
import ./state { State }

export mutation mark_published(user: User, edit db: State, edit tx: Tx, seen: Seen<Stamp>) {
  spec id = seen.value.id
  claim succeeds
    == (access.is_agency(user)
      and (old db).saved_post(id) is some(was)
      and seen.value.fits(was)
      and was.stage is :open
      and was.clearance(old tx.now) is not none)

  claim if succeeds and (old db).saved_post(id) is some(was) {
    db.has_only_changed(old db, id, Post { ..was, stage: :published(Signature.of(old tx)) })
  }

  var row = access.post(db, user, seen.value.id, :act_as_agency)

  // This comes first, so that an old screen is told of an objection, and not just of a change.
  row.post.publish(Signature.of(tx))
  seen.check_unchanged(
    Stamp.of(row),
    "This post has been edited since you saw it. Please read it again.",
  )
  db.save(edit tx, row, :published)
}

export mutation withdraw(user: User, edit db: State, edit tx: Tx, seen: Seen<Stamp>) {
  var row = access.post(db, user, seen.value.id, :act_as_agency)
  row.post.withdraw(Signature.of(tx))
  seen.check_unchanged(Stamp.of(row))
  db.save(edit tx, row, :withdrawn)
}
