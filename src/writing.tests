import calls { Seen }
import server/scenarios { kill, move_clock, start }
import ./answers
import ./drafts
import ./main { play }
import ./publishing
import ./helpers/cast { Cast }
import ./helpers/samples { content_for }

with scenarios

test "silence clears a tip even while the server is down, and never clears an offer" {
  play(() => {
    cast = Cast.with_tips_after(3)
    (tip, offer) = (cast.send("Rye"), cast.send("Half price", :offer))
    deadline = cast.card(tip).written.at + 72h
    expect cast.card(tip).status == :counting_down(deadline)

    kill()
    move_clock(100h)
    start([])
    expect cast.card(tip).status == :cleared(:silence(3, deadline))
    expect cast.card(offer).status is :needs_yes
  })
}

test "a post can't be planned for a day that has passed everywhere" {
  play(() => {
    cast = Cast()
    _ = cast.send("It's still Sunday in Samoa", day: "2027-02-28")
    expect cast.send("Too late", day: "2027-02-27") fails e and e.message == "That day has passed."
  })
}

test "a post isn't sent to a client whose only reviewer hasn't accepted yet" {
  play(() => {
    cast = Cast()
    (agency, tern) = (cast.agency, cast.add_tern())
    agency.send(Server.reviewers.invite(tern, "Tom", "tom@example.com"))
    expect agency.send(Server.writing.send(tern, content_for("Bells"))) fails e
      and e.message == "Tern Cycles has no reviewer who can sign in, so nobody could answer."
  })
}

test "a change to any part of a post cancels its approval and restarts its wait" {
  play(() => {
    cast = Cast.with_tips_after(3)
    (id, original) = (cast.send("Rye"), content_for("Rye"))
    move_clock(80h)
    if each(true, false) { cast.approve(id) }
    cast.revise(id, original)
    expect cast.card(id).status is :cleared(_)

    cast.revise(
      id,
      each(
        Content { ..original, title: "Spelt" },
        Content { ..original, body: "New words" },
        Content { ..original, channel: :blog },
        content_for("Rye", day: "2027-03-11"),
      ),
    )
    move_clock(71h)
    expect cast.publish(id) fails e and e.message.contains("waiting period hasn't ended")
    move_clock(1h)
    cast.publish(id)
  })
}

test "after an edit, an old screen can object, but can't approve, publish or overwrite" {
  play(() => {
    cast = Cast()
    id = cast.send("Rye")
    old_screen = cast.seen(id)
    cast.revise(id, content_for("Spelt"))
    expect cast.reviewer.send(Server.answers.approve(old_screen)) fails e
      and e.code == "changed_elsewhere"
    overwriting = Server.writing.revise(id, Edit.of(content_for("Rye"), content_for("Oats")))
    expect cast.agency.send(overwriting) fails e and e.code == "changed_elsewhere"

    cast.approve(id)
    expect cast.agency.send(Server.publishing.mark_published(old_screen)) fails e
      and e.code == "changed_elsewhere"
    cast.reviewer.send(Server.answers.object(id, 1, "Too salty"))
    expect cast.card(id).status is :objected([objection]) and objection.version == 1
  })
}

test "an old screen can't withdraw a post that's been edited, or delete a draft that's been saved" {
  play(() => {
    (cast, rye, spelt) = (Cast.with_tips_after(3), content_for("Rye"), content_for("Spelt"))
    (id, draft_id) = (cast.send("Rye"), cast.agency.send(Server.drafts.add(cast.client_id, rye)))
    old_screen = cast.seen(id)
    cast.revise(id, spelt)
    _ = cast.agency.send(Server.drafts.save(draft_id, Edit.of(rye, spelt)))

    for request in [
      Server.publishing.withdraw(old_screen),
      Server.drafts.delete(draft_id, Seen.of(rye)),
    ] {
      expect cast.agency.send(request) fails e
        and e.message
          == "That didn't go through, because this has changed since you saw it. Please check it and try again."
    }

    expect cast.card(id).status is :counting_down(_)
    expect cast.agency.send(Server.drafts.one(draft_id)).content == spelt
  })
}

test "a post that's overdue can be edited, but not moved to another day that has passed" {
  play(() => {
    cast = Cast()
    id = cast.send("Rye", day: "2027-03-01")
    move_clock(120h)
    cast.revise(id, content_for("Spelt", day: "2027-03-01"))
    expect cast.revise(id, content_for("Spelt", day: "2027-03-02")) fails e and e.field == "day"
  })
}
