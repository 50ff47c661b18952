// These tests break each rule in `State.rules` on purpose. The mutations never do, so nothing else
// would notice if a rule were weakened or removed.
import system { FakeDisk, FakeEnv }
import server/attachments { fake_file }
import ./post { Objection, Stage }
import ./helpers/samples { content_for }

// Sam works for the agency. Ann reviews for Fern, and Tom for Tern.
fn sample_state() -> State {
  var sample = State {}
  sample.reviewers.insert("ann", reviewer_for("fern"))
  sample.reviewers.insert("tom", reviewer_for("tern"))
  sample.policies.insert(("fern", "tip"), Policy { wait: :silence(3), chosen: by("ann") })
  sample
}

const now = Moment.epoch() + 1000h

fn by(user_id: Str) -> Signature { Signature { user_id, at: now } }
fn reviewer_for(client_id: Str) -> Reviewer { Reviewer { client_id, invited: by("sam") } }

// Returns the name of the first rule that `user_id` would break by this edit, or "" if it's
// allowed.
fn broken_rule(user_id: Str, before: State = sample_state(), make_edit: fn(edit State)) -> Text {
  role = if user_id == "sam" { Role.staff } else { Role.reviewer }
  broken_rule_in(saved_state.fake_tx(user_id, now, role.rank()), before, make_edit)
}

fn broken_rule_in(take tx: Tx, before: State, make_edit: fn(edit State)) -> Text {
  var after = copy before
  make_edit(edit after)
  saved_state.run_rules(before, after, edit tx)
  if tx.broken_rule is some(broken) { "{broken.text()}" } else { "" }
}

test "only the agency adds clients and people" {
  rule = "only the agency adds clients and people"
  (user_id, expected) = each(("sam", ""), ("ann", rule))
  expect broken_rule(user_id, db => db.names.put("bo", "Bo")) == expected
  expect broken_rule(user_id, db => db.clients.put("new", Client { name: "New" })) == expected
  expect broken_rule(user_id, db => db.reviewers.put("bo", reviewer_for("fern"))) == expected
  expect broken_rule(user_id, db => db.invitations.put("bo", :sent_by(user_id))) == expected
}

test "an invitation names its own sender" {
  expect broken_rule("sam", db => db.invitations.put("bo", :sent_by("al")))
    == "nobody signs in another's name, or for another time"
}

test "nobody gets in on an invitation that has ended" {
  var invited = sample_state()
  (link, expected) = each<(InvitationLink, Str)>(
    (:sent_by("sam"), ""),
    (:ended, "That invitation has ended. Please ask for a new one."),
  )

  invited.invitations.put("ann", link)
  expect broken_rule("ann", invited, _ => {}) == expected
}

test "a client is never removed" {
  var listed = sample_state()
  listed.clients.insert("fern", Client { name: "Fern" })
  expect broken_rule("sam", listed, db => db.clients.put("fern", Client { name: "Ferns" })) == ""
  expect broken_rule("sam", listed, db => db.clients.remove("fern")) == "a client is never removed"
}

test "a reviewer is never moved or struck off the list" {
  rule = "a reviewer is never moved or struck off the list"
  expect broken_rule("sam", db => db.reviewers.put("tom", reviewer_for("fern"))) == rule
  expect broken_rule("sam", db => db.reviewers.remove("ann")) == rule
}

// Like `broken_rule`, for Sam changing or removing the name of Bo, who has an account.
fn broken_by_renaming(password: members.PasswordHash, is_reviewer: Bool, name: UserName?) -> Text {
  var tx = saved_state.fake_tx("sam", now, Role.staff.rank()), before = sample_state()
  id = members.add_account(edit tx, "bo@example.com", password, database).to_member().id
  before.names.insert(id, "Bo")
  if is_reviewer { before.reviewers.insert(id, reviewer_for("fern")) }
  broken_rule_in(tx, before, db => {
    if name is some(new_name) { db.names.put(id, new_name) } else { db.names.remove(id) }
  })
}

test "nobody is renamed once they've accepted their invitation"
    with Fs, Disk, FileInfo, FileControl = FakeDisk(), Env = FakeEnv {} {
  rule = "nobody is renamed once they've accepted their invitation"
  is_reviewer = each(true, false)
  expect broken_by_renaming(members.no_password(), is_reviewer, "Ann") == ""

  // To accept is to choose a password, and only an open store can hash one.
  with saved_state.Store = database.open(store_options) {
    password = members.hash_password("a-password", database)
    expect broken_by_renaming(password, is_reviewer, "Ann") == rule
    expect broken_by_renaming(password, is_reviewer, none) == rule
  }
}

test "a reviewer's name stays on their answers, even if they have no account" {
  rule = "nobody is renamed once they've accepted their invitation"
  var answered = with_post(Post { ..tip(1h), approval: by("ann") })
  answered.names.insert("ann", "Ann")
  user_id = each("sam", "ann")
  expect broken_rule(user_id, answered, db => db.names.put("ann", "Bo")) == rule
  expect broken_rule(user_id, answered, db => db.names.remove("ann")) == rule
}

test "no account is on both sides" {
  (role, expected) = each((Role.reviewer, ""), (Role.staff, "no account is on both sides"))
  var tx = saved_state.fake_tx("sam", now, Role.admin.rank()), before = sample_state()
  id = members.add_account(edit tx, "bo@example.com", members.no_password(), database)
    .to_member().id
  members.set_role(edit tx, id, role.rank(), members.allowed_by_app(), database)
  was_reviewer = each(true, false)
  if was_reviewer { before.reviewers.insert(id, reviewer_for("fern")) }
  expect broken_rule_in(tx, before, db => db.reviewers.put(id, reviewer_for("fern"))) == expected
}

test "only a client sets its own waiting periods" {
  rule = "only a client sets its own waiting periods"
  (user_id, expected) = each(("ann", ""), ("sam", rule), ("tom", rule))
  one_day = Policy { wait: :silence(1), chosen: by(user_id) }
  expect broken_rule(user_id, db => db.policies.put(("fern", each("tip", "offer")), one_day))
    == expected
}

// ## Posts

test "only the agency changes a draft" {
  draft = Unsent { client_id: "fern", content: content_for("Rye"), written: by("sam") }
  expect broken_rule("sam", db => db.put_draft("1", draft)) == ""
  expect broken_rule("ann", db => db.put_draft("1", draft)) == "only the agency changes a draft"
}

// A tip that Sam sent to Fern this long ago, and which needs three days of silence. Its notice has
// gone, unless it's new.
fn tip(age: Duration) -> Post {
  Post {
    content: content_for("Rye"),
    wait: :silence(3),
    sent: Signature { user_id: "sam", at: now - age },
    is_told: age > 0s,
  }
}

fn with_post(saved: Post?) -> State {
  var sample = sample_state()
  if saved is some(existing) { sample.posts.insert("1", Private("fern", existing)) }
  sample
}

fn add_to_history(
  edit db: State,
  signed: Signature = by("sam"),
  event: Event = :commented("Hello"),
) {
  db.history.insert(("1", "a"), Private("fern", Entry { event, signed }))
}

fn event_for(old_post: Post?, saved: Post) -> Event {
  was = old_post else return :sent(saved.content, saved.wait)
  if saved.stage is :published(_) { return :published }
  if saved.stage is :withdrawn(_) { return :withdrawn }
  if saved.version != was.version { return :edited(saved.content, saved.wait) }
  if saved.wait != was.wait { return :lengthened(saved.wait, :rule_changed) }
  objection = saved.objections.last() else return :approved(saved.version)
  :objected(objection.reason, objection.version)
}

// Like `broken_rule`, for a change from `was` to `saved` that's duly put in the history.
fn broken_by_saving(user_id: Str, was: Post?, saved: Post) -> Text {
  broken_by_recording(user_id, was, saved, event_for(was, saved))
}

fn broken_by_recording(user_id: Str, was: Post?, saved: Post, event: Event) -> Text {
  broken_rule(user_id, with_post(was), db => {
    db.posts.put("1", Private("fern", saved))
    add_to_history(edit db, by(user_id), event)
  })
}

test "each version starts unapproved, with its whole wait ahead" {
  rule = "each version starts unapproved, with its whole wait ahead"
  expect broken_by_saving("sam", none, tip(0s)) == ""
  expect broken_by_saving("sam", none, tip(1ms)) == rule
  expect broken_by_saving("sam", none, Post { ..tip(0s), wait: :silence(2) }) == rule
  expect broken_by_saving("ann", none, Post { ..tip(0s), sent: by("ann") }) == rule

  approved = Post { ..tip(5h), approval: by("ann") }
  edited = Post { ..tip(0s), content: content_for("Spelt"), version: 2 }
  expect broken_by_saving("sam", approved, edited) == ""
  expect broken_by_saving("sam", approved, Post { ..edited, approval: by("ann") }) == rule
  expect broken_by_saving("sam", approved, Post { ..edited, sent: approved.sent }) == rule
  expect broken_by_saving("sam", approved, Post { ..edited, version: 1 }) == rule
  expect broken_by_saving("sam", approved, Post { ..approved, content: edited.content }) == rule
  expect broken_by_saving("sam", approved, Post { ..edited, content: content_for("Rye", :offer) })
    == rule
}

test "every change to a post is in its history, which is never rewritten" {
  expect broken_rule("sam", db => db.posts.put("1", Private("fern", tip(0s))))
    == "every change to a post is in its history"

  var recorded = with_post(tip(0s))
  add_to_history(edit recorded)
  expect broken_rule("sam", recorded, db => db.history.remove(("1", "a")))
    == "the history is never rewritten"
}

// Like `broken_rule`, for a change from `was` to `saved` that adds nothing to the history.
fn broken_by_marking(user_id: Str, was: Post, saved: Post) -> Text {
  broken_rule(user_id, with_post(was), db => db.posts.put("1", Private("fern", saved)))
}

fn untold_tip(age: Duration) -> Post { Post { ..tip(age), is_told: false } }

test "a version only counts as told once its notice has gone, within 12 hours" {
  rule = "a version only counts as told once its notice has gone, within 12 hours"
  expect broken_by_marking("", untold_tip(12h - 1ms), tip(12h - 1ms)) == ""
  expect broken_by_marking(each("sam", "ann"), untold_tip(1h), tip(1h)) == rule
  expect broken_by_marking("", tip(1h), untold_tip(1h)) == rule
  expect broken_by_marking("", untold_tip(1h), Post { ..tip(1h), wait: :silence(4) }) == rule
  expect broken_by_saving("sam", none, Post { ..tip(0s), is_told: true }) == rule
  expect broken_by_saving("sam", tip(1h), Post { ..tip(0s), version: 2, is_told: true }) == rule

  approved = Post { ..untold_tip(12h), approval: by("ann") }
  expect broken_by_marking("", approved, Post { ..approved, is_told: true }) == rule
}

test "each entry in the history says what happened" {
  rule = "each entry in the history says what happened"
  (was, spelt) = (tip(100h), content_for("Spelt"))
  steps: List<(Text, Post, Event)> = [
    ("sam", Post { ..tip(0s), content: spelt, version: 2 }, :edited(spelt, :silence(3))),
    ("ann", Post { ..was, approval: by("ann") }, :approved(1)),
    ("ann", objected_tip(), :objected("No", 1)),
    ("sam", Post { ..was, wait: :needs_yes }, :lengthened(:needs_yes, :agency_asked)),
    ("sam", was, :commented("Hello")),
    ("sam", Post { ..was, stage: :published(by("sam")) }, :published),
    ("sam", Post { ..was, stage: :withdrawn(by("sam")) }, :withdrawn),
  ]

  near_misses: List<Event> = [
    :sent(spelt, :silence(3)),
    :sent(was.content, :silence(4)),
    :edited(was.content, :silence(3)),
    :edited(spelt, :silence(4)),
    :approved(2),
    :objected("Lovely", 1),
    :objected("No", 2),
    :lengthened(:silence(9), :agency_asked),
  ]

  for event in steps.map(step => step.2) + near_misses {
    expect broken_by_recording("sam", none, tip(0s), event) == rule
    for (user_id, saved, truth) in steps {
      expect broken_by_recording(user_id, was, saved, event)
        == if event == truth { "" } else { rule }
    }
  }
}

fn broken_by_commenting(user_id: Str, post_id: Str, owner: Str) -> Text {
  entry = Private(owner, Entry { event: :commented("Hello"), signed: by(user_id) })
  broken_rule(user_id, with_post(tip(1h)), db => db.history.insert((post_id, "a"), entry))
}

test "only the agency and a post's own client add to its history" {
  rule = "only the agency and a post's own client add to its history"
  for user_id in ["sam", "ann"] { expect broken_by_commenting(user_id, "1", "fern") == "" }
  for user_id in ["tom", ""] { expect broken_by_commenting(user_id, "1", "fern") == rule }
  for user_id in ["sam", "tom"] { expect broken_by_commenting(user_id, "1", "tern") == rule }
  expect broken_by_commenting("sam", "no such post", "fern") == rule
}

test "a post's wait never gets shorter" {
  rule = "a post's wait never gets shorter"
  patient = Post { ..tip(1h), wait: each(Wait.silence(4), Wait.needs_yes) }
  expect broken_by_saving("ann", tip(1h), patient) == ""
  expect broken_by_saving(each("ann", "sam"), patient, tip(1h)) == rule
  expect broken_by_saving("sam", patient, Post { ..tip(0s), version: 2 }) == rule
}

test "nothing brings silence back once 12 hours have passed with nobody told" {
  (age, expected) = each((12h - 1ms, ""), (12h, "a post's wait never gets shorter"))
  was = untold_tip(age)
  expect broken_by_marking("", was, tip(age)) == expected
  expect broken_by_saving("sam", was, Post { ..tip(0s), version: 2 }) == expected
  expect broken_by_saving("ann", was, Post { ..was, approval: by("ann") }) == expected
  expect broken_by_saving("ann", was, Post { ..was, objections: objected_tip().objections })
    == expected
}

test "an answer writes down a missed notice, but can't make one up" {
  (age, expected) = each((12h, ""), (12h - 1ms, "each entry in the history says what happened"))
  was = untold_tip(age)
  saved = Post { ..was, approval: by("ann"), wait: :needs_yes, why_yes: :nobody_told }
  expect broken_by_recording("ann", was, saved, :approved(1)) == expected
}

// Like `broken_by_saving`, if Ann asks for five days for this kind in the same change.
fn broken_by_new_rule(kind: Kind, was: Post, saved: Post) -> Text {
  broken_rule("ann", with_post(was), db => {
    db.policies.put(("fern", kind.name), Policy { wait: :silence(5), chosen: by("ann") })
    if saved == was { return }
    db.posts.put("1", Private("fern", saved))
    add_to_history(edit db, by("ann"), event_for(was, saved))
  })
}

test "a client's new rule reaches each post that's counting down" {
  rule = "a client's new rule reaches each post that's counting down"
  nearly = tip(72h - 1ms)
  expect broken_by_new_rule(:tip, nearly, Post { ..nearly, wait: :silence(5) }) == ""
  expect broken_by_new_rule(:tip, nearly, Post { ..nearly, wait: :silence(4) }) == rule
  expect broken_by_new_rule(:tip, nearly, nearly) == rule
  expect broken_by_new_rule(:story, nearly, nearly) == ""
  expect broken_by_new_rule(:tip, tip(72h), tip(72h)) == ""
}

fn objected_tip() -> Post {
  Post {
    ..tip(100h),
    objections: [Objection { id: "o", reason: "No", version: 1, raised: by("ann") }],
  }
}

test "only the client approves, objects or lifts an objection" {
  rule = "only the client approves, objects or lifts an objection"
  (user_id, expected) = each(("ann", ""), ("sam", rule), ("tom", rule))
  expect broken_by_saving(user_id, tip(1h), Post { ..tip(1h), approval: by(user_id) }) == expected
  expect broken_by_saving(user_id, tip(100h), objected_tip()) == expected
  expect broken_by_saving(user_id, objected_tip(), Post { ..tip(100h), approval: by(user_id) })
    == expected
  expect broken_by_saving(each("sam", "tom"), objected_tip(), tip(100h)) == rule
  expect broken_by_saving(user_id, tip(1h), Post { ..tip(1h), approval: by("bo") }) == rule
}

test "only a yes lifts an objection" {
  rule = "only a yes lifts an objection"
  first = objected_tip().objections[0]
  second = Objection { ..first, id: "p", reason: "Still no" }
  twice = Post { ..tip(100h), objections: [first, second] }
  expect broken_by_saving("ann", objected_tip(), twice) == ""
  expect broken_by_saving("ann", twice, Post { ..tip(100h), approval: by("ann") }) == ""
  expect broken_by_saving("ann", twice, tip(100h)) == rule
  expect broken_by_saving("ann", twice, Post { ..twice, objections: [each(first, second)] }) == rule

  reworded = Objection { ..second, reason: "Lovely" }
  expect broken_by_saving("ann", twice, Post { ..twice, objections: [first, reworded] }) == rule
}

test "a text that's been objected to needs a yes" {
  rule = "a text that's been objected to needs a yes"
  (rye, withdrawn) = (content_for("Rye"), Stage.withdrawn(by("sam")))
  (owner, other, said, expected) = each(
    ("fern", objected_tip(), rye, rule),
    ("fern", Post { ..objected_tip(), stage: withdrawn }, rye, rule),
    ("fern", Post { ..objected_tip(), content: content_for("Oats") }, content_for("RYE"), rule),
    ("fern", objected_tip(), content_for("Oats"), ""),
    ("fern", tip(100h), rye, ""),
    ("tern", objected_tip(), rye, ""),
  )

  was = each(none, some(Post { ..tip(1h), content: content_for("Spelt") }))
  var before = with_post(was)
  before.posts.insert("2", Private(owner, other))
  version = each(Event.sent(said, :silence(3)), Event.edited(said, :silence(3)))
  before.history.insert(("2", "a"), Private(owner, Entry { event: version, signed: by("sam") }))
  for period in [Wait.silence(3), Wait.needs_yes] {
    saved = Post { ..tip(0s), wait: period, version: 2 }
    broken = broken_rule("sam", before, db => {
      db.posts.put("1", Private("fern", saved))
      add_to_history(edit db, by("sam"), event_for(was, saved))
    })

    expect broken == if period is :needs_yes { "" } else { expected }
  }
}

test "only an edit or an objection cancels a yes" {
  rule = "only an edit or an objection cancels a yes"
  approved = Post { ..tip(100h), approval: by("ann") }
  expect broken_by_saving("sam", approved, Post { ..tip(0s), version: 2 }) == ""
  expect broken_by_saving("ann", approved, objected_tip()) == ""
  expect broken_by_saving(each("sam", "ann", "tom"), approved, tip(100h)) == rule

  from_bo = Post { ..tip(100h), approval: by("bo") }
  expect broken_by_saving("ann", from_bo, approved) == rule

  // The record would then say that the post went out on silence.
  expect broken_by_saving("sam", approved, Post { ..tip(100h), stage: :published(by("sam")) })
    == rule
}

test "a post with a standing objection is never published" {
  rule = "a post with a standing objection is never published"
  expect broken_by_saving("sam", objected_tip(), Post {
    ..objected_tip(),
    stage: :published(by("sam")),
  }) == rule

  expect broken_by_saving("ann", objected_tip(), Post { ..tip(100h), stage: :published(by("ann")) })
    == rule
}

fn broken_by_publishing(user_id: Str, was: Post) -> Text {
  broken_by_saving(user_id, was, Post { ..was, stage: :published(by(user_id)) })
}

test "only the agency closes a post, and only a cleared one is published" {
  rule = "only the agency closes a post, and only a cleared one is published"
  expect broken_by_publishing("sam", tip(72h)) == ""
  expect broken_by_publishing("sam", Post { ..tip(1h), approval: by("ann") }) == ""
  expect broken_by_publishing("sam", tip(72h - 1ms)) == rule
  expect broken_by_publishing("sam", Post { ..tip(900h), wait: :needs_yes }) == rule
  expect broken_by_publishing("sam", untold_tip(900h)) == rule
  expect broken_by_publishing("ann", tip(72h)) == rule
  expect broken_by_saving("ann", tip(1h), Post { ..tip(1h), stage: :withdrawn(by("ann")) }) == rule

  // Its card would have no grounds to show, and every list with it would panic.
  groundless = Post { ..tip(72h), wait: :needs_yes, stage: :published(by("sam")) }
  expect broken_by_saving("sam", tip(72h), groundless) == rule

  swapped = Post {
    ..tip(0s),
    content: content_for("Spelt"),
    version: 2,
    stage: :published(by("sam")),
  }

  expect broken_by_saving("sam", each(none, some(tip(72h))), swapped) == rule
}

test "a post stays with its client, and a closed one never changes" {
  rule = "a post stays with its client, and a closed one never changes"
  expect broken_by_saving("sam", Post { ..tip(80h), stage: :published(by("sam")) }, tip(80h))
    == rule
  is_moved = each(true, false)
  broken = broken_rule("sam", with_post(tip(1h)), db => {
    if is_moved { db.posts.put("1", Private("tern", tip(1h))) } else { db.posts.remove("1") }
    add_to_history(edit db)
  })

  expect broken == rule
}

// ## Pictures

fn stored_picture(contents: Str) -> StoredPicture {
  StoredPicture {
    saved: SavedFile { file: fake_file(contents), name: "", media_type: "image/png" },
    next_check: none,
  }
}

test "only the agency adds a picture, and its bytes never change" {
  rule = "only the agency adds a picture, and its bytes never change"
  (loaf, bun, id) = (stored_picture("loaf"), stored_picture("bun"), fake_file("loaf").sha256)
  expect broken_rule("sam", db => db.pictures.put(id, loaf)) == ""
  expect broken_rule("ann", db => db.pictures.put(id, loaf)) == rule
  expect broken_rule("sam", db => db.pictures.put(id, bun)) == rule

  var stored = sample_state()
  stored.pictures.insert(id, loaf)
  expect broken_rule("sam", stored, db => db.pictures.put(id, bun)) == rule
}

// The content of a post with one picture, which has these bytes.
fn showing(title: Str, contents: Str) -> Content {
  Content { ..content_for(title), pictures: [Picture { id: fake_file(contents).sha256 }] }
}

test "each picture of a draft or a version is stored" {
  rule = "each picture of a draft or a version is stored"
  (content, id) = (showing("Rye", "loaf"), fake_file("loaf").sha256)
  (was, is_draft) = each<(Post?, Bool)>((none, true), (none, false), (some(tip(1h)), false))
  var db = with_post(was)
  expect broken_rule("sam", db, after => use_content(edit after, was, is_draft, content)) == rule

  db.pictures.insert(id, stored_picture("loaf"))
  expect broken_rule("sam", db, after => use_content(edit after, was, is_draft, content)) == ""
  expect broken_rule("", db, after => after.pictures.remove(id)) == ""

  use_content(edit db, was, is_draft, content)
  expect broken_rule(each("", "sam"), db, after => after.pictures.remove(id)) == rule
}

test "a picture that's been objected to needs a yes" {
  rule = "a picture that's been objected to needs a yes"
  (owner, other, shown, expected) = each(
    ("fern", objected_tip(), "loaf", rule),
    ("fern", Post { ..objected_tip(), stage: :withdrawn(by("sam")) }, "loaf", rule),
    ("fern", objected_tip(), "cake", ""),
    ("fern", tip(100h), "loaf", ""),
    ("tern", objected_tip(), "loaf", ""),
  )

  was = each(none, some(tip(1h)))
  var before = with_post(was)
  for name in ["bun", "loaf"] {
    before.pictures.insert(fake_file(name).sha256, stored_picture(name))
  }

  before.posts.insert("2", Private(owner, other))
  earlier = showing("Oats", shown)
  version = each(Event.sent(earlier, :silence(3)), Event.edited(earlier, :silence(3)))
  before.history.insert(("2", "a"), Private(owner, Entry { event: version, signed: by("sam") }))
  var content = showing("Spelt", "bun")
  content.pictures.append(showing("Spelt", "loaf").pictures)
  for period in [Wait.silence(3), Wait.needs_yes] {
    saved = Post { ..tip(0s), content, wait: period, version: 2 }
    broken = broken_rule("sam", before, db => {
      db.posts.put("1", Private("fern", saved))
      add_to_history(edit db, by("sam"), event_for(was, saved))
    })

    expect broken == if period is :needs_yes { "" } else { expected }
  }
}

fn use_content(edit db: State, was: Post?, is_draft: Bool, content: Content) {
  if is_draft {
    return db.put_draft("1", Unsent { client_id: "fern", content, written: by("sam") })
  }

  saved = Post { ..tip(0s), content, version: 2 }
  db.posts.put("1", Private("fern", saved))
  add_to_history(edit db, by("sam"), event_for(was, saved))
}

// ## Signatures

test "nobody signs in another's name, or for another time" {
  rule = "nobody signs in another's name, or for another time"
  (as_ann, as_sam, expected) = each(
    (by("ann"), by("sam"), ""),
    (by("bo"), by("bo"), rule),
    (
      Signature { user_id: "ann", at: now - 1ms },
      Signature { user_id: "sam", at: now - 1ms },
      rule,
    ),
  )

  objection = Objection { id: "p", reason: "Still no", version: 1, raised: as_ann }
  objected_twice = Post { ..objected_tip(), objections: objected_tip().objections + [objection] }
  expect broken_by_saving("ann", objected_tip(), objected_twice) == expected

  policy = Policy { wait: :silence(1), chosen: as_ann }
  for kind in ["tip", "offer"] {
    expect broken_rule("ann", db => db.policies.put(("fern", kind), policy)) == expected
  }

  invited = Reviewer { client_id: "fern", invited: as_sam }
  expect broken_rule("sam", db => db.reviewers.put("cy", invited)) == expected

  draft = Unsent { client_id: "fern", content: content_for("Rye"), written: as_sam }
  expect broken_rule("sam", db => db.put_draft("1", draft)) == expected
  expect broken_rule("ann", with_post(tip(1h)), db => add_to_history(edit db, as_ann)) == expected
}

test "a client's rule can't be removed, since nobody would have signed for that" {
  expect broken_rule("ann", db => db.policies.remove(("fern", "tip")))
    == "nobody signs in another's name, or for another time"
}

// ## Sizes

test "nobody piles up objections" {
  (earlier, user_id, expected) =
    each((9, "ann", ""), (10, "ann", "nobody piles up objections"), (10, "bo", ""))
  own = objected_tip().objections[0]
  standing = List.filled_by(earlier, i => Objection { ..own, id: "{i}", raised: by(user_id) })
  was = Post { ..tip(100h), objections: standing }
  expect broken_by_saving("ann", was, Post { ..was, objections: standing + [own] }) == expected
}

test "no history grows without end" {
  (was, rule) = (tip(100h), "no history grows without end")
  (user_id, saved, when_full) = each(
    ("sam", was, rule),
    ("sam", Post { ..tip(0s), version: 2 }, rule),
    ("ann", Post { ..was, approval: by("ann") }, rule),
    ("ann", objected_tip(), ""),
  )

  size = each(299, 300)
  var long = with_post(was)
  comment = Entry { event: :commented("Hello"), signed: by("sam") }
  for i in 0..size { long.history.insert(("1", "{i}"), Private("fern", comment)) }
  broken = broken_rule(user_id, long, db => {
    db.posts.put("1", Private("fern", saved))
    add_to_history(
      edit db,
      by(user_id),
      if saved == was { comment.event } else { event_for(was, saved) },
    )
  })

  expect broken == if size == 300 { when_full } else { "" }
}
