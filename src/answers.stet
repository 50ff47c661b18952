// What a client says about a post.
import calls { Seen }
import server/backend { Tx, User }
import ../share/content { Remark }
import ./access
import ./cards { Stamp }
import ./notifications
import ./post { Objection, Post }
import ./signature { Signature }
import ./state { PostRow, State }

// A yes is only for the version that was on the screen, and only lifts the objections that were.
export mutation approve(user: User, edit db: State, edit tx: Tx, seen: Seen<Stamp>) {
  spec id = seen.value.id
  claim succeeds
    == (access.reviews_post(old db, user, id)
      and (old db).saved_post(id) is some(was)
      and seen.value.fits(was)
      and was.stage is :open
      and was.approval is none
      and (old db).history.count_under(id) < 300)

  claim if succeeds and (old db).saved_post(id) is some(was) {
    db.has_only_changed(old db, id, Post {
      ..was,
      approval: Signature.of(old tx),
      objections: [],
      wait: was.wait_at(old tx.now),
      why_yes: was.why_yes_at(old tx.now),
    })
  }

  var row = access.post(db, user, seen.value.id, :act_as_client)
  seen.check_unchanged(
    Stamp.of(row),
    "This post has been edited or objected to since you saw it. Please read it again.",
  )
  lifted = copy row.post.objections
  row.post.approve(Signature.of(tx))
  db.check_history_has_room(row.id)
  db.save(edit tx, row, :approved(row.post.version))
  notifications.objections_lifted(db, edit tx, row, lifted)
}

// Why "Approve all" left a post out.
pub type Obstacle = published | withdrawn | objected | edited | already_approved | history_full

// Approves each of these posts that's still as it was shown, and returns what stopped each one, if
// anything did. It takes no Seen, since one post's change mustn't stop the others.
export mutation approve_all(
  user: User,
  edit db: State,
  edit tx: Tx,
  shown: List<Stamp>,
) -> List<Obstacle?> {
  var obstacles = List<Obstacle?>()
  for stamp in shown {
    var row = access.post(db, user, stamp.id, :act_as_client)
    obstacle = obstacle_to(db, row, stamp)
    if obstacle is none {
      row.post.approve(Signature.of(tx))
      db.save(edit tx, row, :approved(row.post.version))
    }

    obstacles.push(obstacle)
  }

  obstacles
}

// An objection stops this even if the stamp has it, since lifting one takes a yes of its own.
fn obstacle_to(db: State, row: PostRow, stamp: Stamp) -> Obstacle? {
  if row.post.stage is :published(_) { return :published }
  if row.post.stage is :withdrawn(_) { return :withdrawn }
  if not row.post.objections.is_empty() { return :objected }
  if row.post.approval is not none { return :already_approved }
  if stamp != Stamp.of(row) { return :edited }
  if db.has_full_history(row.id) { :history_full } else { none }
}

// This takes no Seen. If an objection were refused for being out of date, the post might clear
// before the reviewer noticed.
export mutation object(
  user: User,
  edit db: State,
  edit tx: Tx,
  id: Text,
  version: Int,
  reason: Remark,
) {
  claim succeeds
    == (access.reviews_post(old db, user, id)
      and (old db).saved_post(id) is some(was)
      and was.stage is :open
      and 1 <= version <= was.version
      and was.objections.count(it => it.raised.user_id == old tx.user_id) < 10)

  claim if succeeds {
    db.saved_post(id) is some(saved) and any objection in saved.objections {
      objection.reason == reason and objection.version == version
    }
  }

  var row = access.post(db, user, id, :act_as_client)
  if not (1 <= version <= row.post.version) { fail calls.invalid("This post has no such version.") }
  row.post.object(Objection { id: tx.new_id(), reason, version, raised: Signature.of(tx) })
  db.save(edit tx, row, :objected(reason, version))
  notifications.objected(db, edit tx, row, reason)
}
