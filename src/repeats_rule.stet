// The store's rule that a repeat needs a yes, which rules.stet applies to every change. It calls
// nothing in repeats.stet, which is the code. repeats_spec.stet is the specification.
part of state

fn repeated_texts_need_yes(before: State, after: State, tx: Tx) -> Bool {
  repeats_need_yes(before, after, tx, (client_id, id, content) => {
    rule_finds_text(before, client_id, id, content.body)
  })
}

fn repeated_pictures_need_yes(before: State, after: State, tx: Tx) -> Bool {
  repeats_need_yes(before, after, tx, (client_id, id, content) => {
    rule_finds_picture(before, client_id, id, content.pictures)
  })
}

// Each new version that's a repeat needs a yes. Since no wait gets shorter, it goes on needing one.
// `is_repeat` is given the client's id, the post's id and the version's content.
fn repeats_need_yes(
  before: State,
  after: State,
  tx: Tx,
  is_repeat: fn(Str, Str, Content) -> Bool,
) -> Bool {
  // Nobody else can send a version, as `versions_start_afresh` says. This shortens the proofs.
  if not roles.is_agency(tx.role) { return true }

  after.posts.all_changes(before.posts, (id, old_row, new_row) => {
    (some(row), some(saved)) = (new_row, opened(new_row)) else return true
    if opened(old_row) is some(was) and is_same_version(was, saved) { return true }
    saved.wait is :needs_yes or not is_repeat(row.owner, id, saved.content)
  })
}

// These two have loops, so that the proof of a route goes by their claims and doesn't look inside.
// With `any` in place of the loops, it gets lost in how texts are compared.
fn rule_finds_text(db: State, client_id: Str, id: Str, text: Str) -> Bool {
  claim result == repeats_spec.repeats_text(db, client_id, id, text)

  for key in db.versions_saying(client_id, text) {
    if rule_finds_objection(db, key, id) { return true }
  }

  false
}

fn rule_finds_picture(db: State, client_id: Str, id: Str, pictures: [Picture]) -> Bool {
  claim result == repeats_spec.repeats_any_picture(db, client_id, id, pictures)

  for picture in pictures {
    versions = db.versions_showing(client_id, picture.id)
    if versions.any(key => rule_finds_objection(db, key, id)) { return true }
  }

  false
}

// A post's own objections are only lifted by a yes, so this looks for another's.
fn rule_finds_objection(db: State, key: VersionKey, id: Str) -> Bool {
  key.0 != id and opened(db.posts.get(key.0)) is some(other) and not other.objections.is_empty()
}
