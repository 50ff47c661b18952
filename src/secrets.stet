// Proofs that a reply doesn't depend on what its reader mustn't know. Nothing calls these.
import server/backend { Now, User }
import server/private_rows { Private }
import ./access
import ./drafts
import ./post { Post }
import ./posts
import ./roles { Role }
import ./state { State, StoredPicture, Unsent }

// A refusal can give a secret away too.
type Outcome<T, E> = replied(T) | refused(E)

fn outcome<T, E>(ask: fn() -> T fails E) -> Outcome<T, E> {
  :replied(ask() catch failure { return :refused(failure) })
}

// Asking for another client's post is just like asking for one that doesn't exist.
pub fn a_stranger_cant_tell_that_a_post_exists(
  user: User,
  now: Now,
  edit db: State,
  id: Text,
  secret: Private<Post>,
) -> ProofOnly<Bool> fails nothing {
  claim result

  if user.role >= Role.staff.rank() or db.reviewers.get(user.id)?.client_id == secret.owner {
    return proof_only(true)
  }

  db.posts.remove(id)
  without_it = outcome(() => posts.one(user, now, db, id))
  db.posts.put(id, secret)
  with_it = outcome(() => posts.one(user, now, db, id))
  proof_only(identical(without_it, with_it))
}

pub fn a_reviewer_cant_tell_that_a_draft_exists(
  user: User,
  edit db: State,
  id: Text,
  secret: Private<Unsent>,
) -> ProofOnly<Bool> fails nothing {
  claim result

  if user.role >= Role.staff.rank() { return proof_only(true) }
  db.drafts.remove(id)
  without_it = outcome(() => drafts.one(user, db, id))
  db.drafts.put(id, secret)
  with_it = outcome(() => drafts.one(user, db, id))
  proof_only(identical(without_it, with_it))
}

// Asking for a picture that their client wasn't sent is just like asking for one that doesn't
// exist.
pub fn a_reviewer_cant_tell_that_an_unsent_picture_exists(
  user: User,
  edit db: State,
  id: Text,
  secret: StoredPicture,
) -> ProofOnly<Bool> fails nothing {
  claim user.role >= Role.staff.rank() or access.was_sent(old db, user, id) or result

  db.pictures.remove(id)
  without_it = outcome(() => access.picture(db, user, id))
  db.pictures.put(id, secret)
  with_it = outcome(() => access.picture(db, user, id))
  proof_only(identical(without_it, with_it))
}
