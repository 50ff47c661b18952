// A post is a *repeat* if it has a text or a picture from another of its client's posts that has a
// standing objection. It then needs a yes, or the agency could get round any objection.
//
// That's written three times, and kept apart so that one slip can't be in two of them:
// - This file is the code, which finds a repeat and makes it need a yes.
// - repeats_rule.stet is the store's rule, which refuses to save a repeat that doesn't need one.
// - repeats_spec.stet is the specification, which the other two are proved to agree with.
import server/backend { User }
import ../share/picture { Picture }
import ./access
import ./post { Reason }
import ./repeats_spec
import ./state { PostRow, State, VersionKey }

pub fn hold_if_repeated(db: State, user: User, edit row: PostRow) {
  content = copy row.post.content
  if find(db, user, row.client_id, row.id, content.body, content.pictures) is some(reason) {
    row.post.wait = :needs_yes
    row.post.why_yes = reason
  }
}

// What the post `id` would repeat if it had this text and these pictures. The text comes first.
pub fn find(
  db: State,
  user: User,
  client_id: Str,
  id: Str,
  text: Str,
  shown: [Picture],
) -> Reason? {
  claim if succeeds {
    if repeats_spec.repeats_text(db, client_id, id, text) {
      result is some(:repeats_objected_text)
    } else if repeats_spec.repeats_any_picture(db, client_id, id, shown) {
      result is some(:repeats_objected_picture)
    } else {
      result is none
    }
  }

  if finds_objection(db, user, id, db.versions_saying(client_id, text)) {
    return :repeats_objected_text
  }

  if shown.any(it => finds_objection(db, user, id, db.versions_showing(client_id, it.id))) {
    return :repeats_objected_picture
  }

  none
}

// Whether any of these versions belongs to a post, other than `id`, that has a standing objection.
fn finds_objection(db: State, user: User, id: Str, versions: [VersionKey]) -> Bool {
  claim if succeeds {
    result == any key in versions { repeats_spec.is_of_objected_other(db, key, id) }
  }

  versions.any(key => {
    key.0 != id and not access.post(db, user, key.0, :read).post.objections.is_empty()
  })
}
