import ./helpers/samples { content_for }

const monday = Moment.epoch() + 96h

fn after(time_passed: Duration) -> Signature {
  Signature { user_id: "someone", at: monday + time_passed }
}

fn sent_with(period: Wait) -> Post {
  Post { content: content_for("Rye"), wait: period, sent: after(0s) }
}

fn too_salty() -> Objection {
  Objection { id: "1", reason: "Too salty", version: 1, raised: after(1h) }
}

test "silence clears a post at the very end of its wait, and not before" {
  post = sent_with(:silence(3))
  end = monday + 72h
  expect post.clearance(end - 1ms) is none and post.deadline(end - 1ms) == end
  later = end + each(0s, 900h)
  expect post.clearance(later) == :silence(3, end) and post.deadline(later) is none
}

test "silence never clears a post that needs a yes" (now: Moment) {
  expect sent_with(:needs_yes).clearance(now) is none
}

test "an edit cancels a yes, and restarts the wait" {
  var post = sent_with(:silence(3))
  post.approve(after(1h))
  expect post.clearance(monday + 1h) == :yes(after(1h))
  post.revise(content_for("Spelt"), :silence(3), after(50h))
  expect post.clearance(monday + 121h) is none and post.deadline(monday + 50h) == monday + 122h
}

test "an edit takes the longer of the post's wait and the client's rule" {
  (policy, expected) = each(
    (Wait.silence(1), Wait.silence(3)),
    (Wait.silence(5), Wait.silence(5)),
    (Wait.needs_yes, Wait.needs_yes),
  )
  var post = sent_with(:silence(3))
  post.revise(content_for("Spelt"), policy, after(1h))
  expect post.wait == expected
}

test "an objection outlasts edits and silence, until the client says yes" {
  var post = sent_with(:silence(1))
  post.object(too_salty())
  post.revise(content_for("Spelt"), :silence(1), after(2h))
  expect post.publish(after(900h)) fails e and e.message.contains("has objected")
  post.approve(after(901h))
  post.publish(after(902h))
  expect post.stage == :published(after(902h))
}

test "a post only awaits the notice of its own version, for 12 hours" {
  var post = sent_with(:silence(3))
  expect not post.awaits_notice(1, monday)
  post.revise(content_for("Spelt"), :silence(3), after(1h))
  expect post.awaits_notice(2, monday + 13h - 1ms)
  expect not post.awaits_notice(2, monday + 13h) and not post.awaits_notice(1, monday + 2h)
  post.withdraw(after(2h))
  expect not post.awaits_notice(2, monday + 2h)
}

test "a post that's published or withdrawn takes no more steps" {
  var post = sent_with(:silence(1))
  if each(true, false) { post.publish(after(24h)) } else { post.withdraw(after(24h)) }
  expect post.object(too_salty()) fails _
  expect post.approve(after(25h)) fails _
  expect post.revise(content_for("Spelt"), :silence(1), after(25h)) fails _
  expect post.publish(after(25h)) fails _
  expect post.withdraw(after(25h)) fails _
}

// ## A model, which does by the hour what a Post works out from the time

type Step = hour_passes | eleven_hours_pass | notice_goes | edited | approved | objected

data Model {
  hours: Int = 0,  // since this version was sent
  is_told: Bool = false,
  needs_yes: Bool = false,
  is_approved: Bool = false,
  is_objected: Bool = false,
}

fn Model.pass_hour(edit self) {
  @hours += 1
  if @hours == 12 and not (@is_told or @is_approved or @is_objected) { @needs_yes = true }
}

test "silence counts just when each version was told or answered in time" (steps: List<Step>) {
  var post = Post { ..sent_with(:silence(1)), is_told: false }, model = Model {}, passed = 0s
  for step in steps {
    match step {
      :hour_passes | :eleven_hours_pass => for _ in 0..if step is :hour_passes { 1 } else { 11 } {
        passed += 1h
        model.pass_hour()
      }
      :notice_goes => {
        if post.awaits_notice(post.version, monday + passed) { post.is_told = true }
        model.is_told = true
      }
      :edited => {
        post.revise(content_for("Spelt"), :silence(1), after(passed))
        model = Model { needs_yes: model.needs_yes, is_objected: model.is_objected }
      }
      :approved => if not model.is_approved {
        post.approve(after(passed))
        (model.is_approved, model.is_objected) = (true, false)
      }
      :objected => if not model.is_objected {
        post.object(Objection { ..too_salty(), raised: after(passed) })
        (model.is_approved, model.is_objected) = (false, true)
      }
    }

    now = monday + passed
    is_waiting = not (model.needs_yes or model.is_approved or model.is_objected)
    expect (post.wait_at(now) is :needs_yes) == model.needs_yes
    expect (post.why_yes_at(now) is some(:nobody_told)) == model.needs_yes
    expect (post.deadline(now) is not none) == (is_waiting and model.hours < 24)
    expect (post.clearance(now) is not none)
      == (model.is_approved or (is_waiting and model.hours >= 24))
  }
}
