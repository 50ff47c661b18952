// The specification of a repeat, which never runs. repeats.stet is the code, and repeats_rule.stet
// the store's rule. In each of these, `id` is the post that's being sent or edited.
//
// Three are opaque, since the proofs of the routes get lost in them. The two about pictures stay
// apart for the same reason.
import ../share/picture { Picture }
import ./state { State, VersionKey }

pub spec fn repeats_text(db: State, client_id: Str, id: Str, text: Str) -> Bool {
  opaque

  any key: VersionKey {
    db.is_version_saying(key, client_id, text) and is_of_objected_other(db, key, id)
  }
}

pub spec fn repeats_any_picture(db: State, client_id: Str, id: Str, pictures: [Picture]) -> Bool {
  opaque

  any picture in pictures { repeats_one_picture(db, client_id, id, picture.id) }
}

spec fn repeats_one_picture(db: State, client_id: Str, id: Str, picture_id: Str) -> Bool {
  opaque

  any key: VersionKey {
    db.is_version_showing(key, client_id, picture_id) and is_of_objected_other(db, key, id)
  }
}

// The version belongs to another post, which has a standing objection.
pub spec fn is_of_objected_other(db: State, key: VersionKey, id: Str) -> Bool {
  key.0 != id and db.saved_post(key.0) is some(other) and not other.objections.is_empty()
}
