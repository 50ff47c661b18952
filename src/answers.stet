// What a client says about a post.
import calls { Seen }
import server/backend { Tx, User }
import server/private_rows { Private }
import ../share/content { Remark }
import ./access
import ./cards { Stamp }
import ./history { Entry }
import ./notifications
import ./post { Objection, Post }
import ./signature { Signature }
import ./state { PostRow, State }

// A yes is only for the version that was on the screen, and only lifts the objections that were.
export mutation approve(user: User, edit db: State, edit tx: Tx, seen: Seen<Stamp>) {
  spec id = seen.value.id
  claim succeeds
    == (access.reviews_post(old db, user, id)
      and (old db).saved_post(id) is some(was)
      and seen.value.fits(was)
      and was.stage is :open
      and was.approval is none
      and (old db).history.count_under(id) < 300)

  claim if succeeds and (old db).saved_post(id) is some(was) {
    db.has_only_changed(old db, id, Post {
      ..was,
      approval: Signature.of(old tx),
      objections: [],
      wait: was.wait_at(old tx.now),
      why_yes: was.why_yes_at(old tx.now),
    })
  }

  var row = access.post(db, user, seen.value.id, :act_as_client)
  seen.check_unchanged(
    Stamp.of(row),
    "This post has been edited or objected to since you saw it. Please read it again.",
  )
  lifted = copy row.post.objections
  row.post.approve(Signature.of(tx))
  db.check_history_has_room(row.id)
  db.save(edit tx, row, :approved(row.post.version))
  notifications.objections_lifted(db, edit tx, row, lifted)
}

// Why "Approve all" left a post out.
pub type Obstacle = published | withdrawn | objected | edited | already_approved | history_full

// Approves each of these posts that's still as it was shown, and returns what stopped each one, if
// anything did. It takes no Seen, since one post's change mustn't stop the others.
export mutation approve_all(
  user: User,
  edit db: State,
  edit tx: Tx,
  shown: List<Stamp>,
) -> List<Obstacle?> {
  spec signed = Signature.of(old tx)
  claim succeeds == every stamp in shown { access.reviews_post(old db, user, stamp.id) }
  claim if succeeds { only_adds_yeses(old db, db, user, signed) }
  claim if succeeds { changes_just(old db, db, shown) }
  claim if succeeds { is_true_reply(old db, shown, result) }

  var obstacles = List<Obstacle?>()
  for done, stamp in shown {
    invariant every earlier in shown[..done] { access.reviews_post(old db, user, earlier.id) }
    invariant only_adds_yeses(old db, db, user, signed)
    invariant changes_just(old db, db, shown[..done])
    invariant is_true_reply(old db, shown[..done], obstacles)

    spec so_far = db
    obstacle = approve_if_ready(user, edit db, edit tx, stamp)
    proof yeses_add_up(old db, so_far, db, user, signed)
    proof readiness_lasts(old db, so_far, user, signed, stamp)
    proof one_more_stamp(old db, so_far, db, shown, done, obstacles, obstacle)
    obstacles.push(obstacle)
  }

  obstacles
}

fn approve_if_ready(user: User, edit db: State, edit tx: Tx, stamp: Stamp) -> Obstacle? {
  spec signed = Signature.of(old tx)
  claim succeeds == access.reviews_post(old db, user, stamp.id)
  claim if succeeds { (result is none) == is_ready(old db, stamp) }
  claim if succeeds { only_adds_yeses(old db, db, user, signed) }
  claim if succeeds {
    every id: Text {
      has_changed(old db, db, id) == (id == stamp.id and result is none)
    }
  }

  var row = access.post(db, user, stamp.id, :act_as_client)
  if obstacle_to(db, row, stamp) is some(obstacle) { return obstacle }
  row.post.approve(Signature.of(tx))
  db.save(edit tx, row, :approved(row.post.version))
  none
}

// An objection stops this even if the stamp has it, since lifting one takes a yes of its own.
fn obstacle_to(db: State, row: PostRow, stamp: Stamp) -> Obstacle? {
  if row.post.stage is :published(_) { return :published }
  if row.post.stage is :withdrawn(_) { return :withdrawn }
  if not row.post.objections.is_empty() { return :objected }
  if row.post.approval is not none { return :already_approved }
  if stamp != Stamp.of(row) { return :edited }
  if db.has_full_history(row.id) { :history_full } else { none }
}

// This takes no Seen. If an objection were refused for being out of date, the post might clear
// before the reviewer noticed.
export mutation object(
  user: User,
  edit db: State,
  edit tx: Tx,
  id: Text,
  version: Int,
  reason: Remark,
) {
  claim succeeds
    == (access.reviews_post(old db, user, id)
      and (old db).saved_post(id) is some(was)
      and was.stage is :open
      and 1 <= version <= was.version
      and was.objections.count(it => it.raised.user_id == old tx.user_id) < 10)

  claim if succeeds {
    db.saved_post(id) is some(saved) and any objection in saved.objections {
      objection.reason == reason and objection.version == version
    }
  }

  var row = access.post(db, user, id, :act_as_client)
  if not (1 <= version <= row.post.version) { fail calls.invalid("This post has no such version.") }
  row.post.object(Objection { id: tx.new_id(), reason, version, raised: Signature.of(tx) })
  db.save(edit tx, row, :objected(reason, version))
  notifications.objected(db, edit tx, row, reason)
}

// ## What the claims on `approve_all` mean

// The post is just as this stamp says, nobody has answered it, and it can still take a yes. This
// and two more are opaque, since the proofs of the rules don't need them.
spec fn is_ready(db: State, stamp: Stamp) -> Bool {
  opaque

  db.saved_post(stamp.id) is some(saved)
    and stamp.fits(saved)
    and saved.stage is :open
    and saved.approval is none
    and saved.objections.is_empty()
    and db.history.count_in(:under(stamp.id)) < 300
}

spec fn is_covered(db: State, shown: [Stamp], id: Text) -> Bool {
  any stamp in shown { stamp.id == id and is_ready(db, stamp) }
}

spec fn has_changed(before: State, after: State, id: Text) -> Bool {
  not identical(after.posts.row(id), before.posts.row(id))
}

// The posts that changed are just those that were shown and were ready.
spec fn changes_just(before: State, after: State, shown: [Stamp]) -> Bool {
  opaque

  every id: Text {
    has_changed(before, after, id) == is_covered(before, shown, id)
  }
}

// The reply has no obstacle for just those stamps that got their post its yes.
spec fn is_true_reply(before: State, shown: [Stamp], reply: [Obstacle?]) -> Bool {
  opaque

  reply.size == shown.size and every i, stamp in shown {
    (reply[i] is none) == (is_ready(before, stamp) and not is_covered(before, shown[..i], stamp.id))
  }
}

// Each post that changed has only gained this yes, and one entry in its history that says so.
spec fn only_adds_yeses(before: State, after: State, user: User, signed: Signature) -> Bool {
  after.posts.has_same_origin(before.posts)
    and after.history.has_same_origin(before.history)
    and (every id: Text {
      if has_changed(before, after, id) { gains_yes(before, after, id, user, signed) }
    })
    and (every id: Text {
      after.history.count_in(:under(id)) - before.history.count_in(:under(id))
        == if has_changed(before, after, id) { 1 } else { 0 }
    })
    and (every key: (Text, Text) {
      identical(before.history.row(key), after.history.row(key))
        or (has_changed(before, after, key.0) and gains_entry(before, after, key, signed))
    })
}

spec fn gains_yes(before: State, after: State, id: Text, user: User, signed: Signature) -> Bool {
  (some(row), some(was)) = (before.posts.row(id), before.saved_post(id)) else return false
  access.reviews_post(before, user, id)
    and was.stage is :open
    and was.approval is none
    and was.objections.is_empty()
    and before.history.count_in(:under(id)) < 300
    and identical(
      after.posts.row(id),
      some(Private(row.owner, Post {
        ..was,
        approval: signed,
        objections: [],
        wait: was.wait_at(signed.at),
        why_yes: was.why_yes_at(signed.at),
      })),
    )
}

spec fn gains_entry(before: State, after: State, key: (Text, Text), signed: Signature) -> Bool {
  (some(row), some(was)) = (before.posts.row(key.0), before.saved_post(key.0)) else return false
  entry = Entry { event: :approved(was.version), signed }
  before.history.row(key) is none
    and identical(after.history.row(key), some(Private(row.owner, entry)))
}

// No post changes in both steps, since one that has a yes can't gain another.
proof fn yeses_add_up(first: State, middle: State, last: State, user: User, signed: Signature) {
  require identical(middle.reviewers, first.reviewers)
  require only_adds_yeses(first, middle, user, signed)
  require only_adds_yeses(middle, last, user, signed)
  claim only_adds_yeses(first, last, user, signed)
  claim every id: Text {
    has_changed(first, last, id)
      == (has_changed(first, middle, id) or has_changed(middle, last, id))
  }

  prove every id: Text {
    if has_changed(first, middle, id) { middle.saved_post(id)?.approval == signed }
  }

  prove every id: Text {
    if has_changed(middle, last, id) { middle.saved_post(id) is some(was) and was.approval is none }
  }

  prove every id: Text {
    not (has_changed(first, middle, id) and has_changed(middle, last, id))
  }
}

// Among such steps, only its own yes stops a post from being ready.
proof fn readiness_lasts(first: State, later: State, user: User, signed: Signature, stamp: Stamp) {
  require only_adds_yeses(first, later, user, signed)
  claim is_ready(later, stamp)
    == (is_ready(first, stamp) and not has_changed(first, later, stamp.id))
}

// One pass of `approve_all`'s loop, which takes the state from `middle` to `last`.
proof fn one_more_stamp(
  first: State,
  middle: State,
  last: State,
  shown: [Stamp],
  done: Int,
  reply: [Obstacle?],
  obstacle: Obstacle?,
) {
  require 0 <= done < shown.size
  require changes_just(first, middle, shown[..done])
  require is_true_reply(first, shown[..done], reply)
  require (obstacle is none)
    == (is_ready(first, shown[done]) and not has_changed(first, middle, shown[done].id))
  require every id: Text {
    has_changed(first, last, id)
      == (has_changed(first, middle, id) or (id == shown[done].id and obstacle is none))
  }

  claim changes_just(first, last, shown[..done + 1])
  claim is_true_reply(first, shown[..done + 1], reply + [obstacle])
}
