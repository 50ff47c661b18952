// These tests break each rule in `State.rules` on purpose. The mutations never do, so nothing else
// would notice if a rule were weakened or removed.

// Sam works for the agency. Ann reviews for Fern, and Tom for Tern.
fn sample_state() -> State {
  var sample = State {}
  sample.reviewers.insert("ann", reviewer_for("fern"))
  sample.reviewers.insert("tom", reviewer_for("tern"))
  sample.policies.insert(("fern", "tip"), Policy { wait: :silence(3), chosen: by("ann") })
  sample
}

const now = Moment.epoch() + 1000h

fn by(user_id: Str) -> Signature { Signature { user_id, at: now } }
fn reviewer_for(client_id: Str) -> Reviewer { Reviewer { client_id, invited: by("sam") } }

// Returns the name of the first rule that `user_id` would break by this edit, or "" if it's
// allowed.
fn broken_rule(user_id: Str, before: State = sample_state(), make_edit: fn(edit State)) -> Text {
  role = if user_id == "sam" { Role.staff } else { Role.reviewer }
  var after = copy before, tx = saved_state.fake_tx(user_id, now, role.rank())
  make_edit(edit after)
  saved_state.run_rules(before, after, edit tx)
  if tx.broken_rule is some(broken) { "{broken.text()}" } else { "" }
}

test "only the agency adds clients and people" {
  rule = "only the agency adds clients and people"
  (user_id, expected) = each(("sam", ""), ("ann", rule))
  expect broken_rule(user_id, db => db.names.put("bo", "Bo")) == expected
  expect broken_rule(user_id, db => db.clients.put("new", Client { name: "New" })) == expected
  expect broken_rule(user_id, db => db.reviewers.put("bo", reviewer_for("fern"))) == expected
}

test "a reviewer is never moved or struck off the list" {
  rule = "a reviewer is never moved or struck off the list"
  expect broken_rule("sam", db => db.reviewers.put("tom", reviewer_for("fern"))) == rule
  expect broken_rule("sam", db => db.reviewers.remove("ann")) == rule
}

test "only a client sets its own waiting periods" {
  rule = "only a client sets its own waiting periods"
  (user_id, expected) = each(("ann", ""), ("sam", rule), ("tom", rule))
  one_day = Policy { wait: :silence(1), chosen: by(user_id) }
  expect broken_rule(user_id, db => db.policies.put(("fern", each("tip", "offer")), one_day))
    == expected
}
