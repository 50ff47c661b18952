import tasks
import server/scenarios { move_clock }
import ./answers
import ./cast { Cast }
import ./main { play }
import ./posts

with scenarios

test "a post can't be published until it's cleared, and then only by the agency" {
  play(() => {
    cast = Cast.with_tips_after(3)
    (tip, offer) = (cast.send("Rye"), cast.send("Half price", :offer))
    move_clock(71h + 59m)
    expect cast.publish(tip) fails e and e.message.contains("waiting period hasn't ended")
    move_clock(1m)
    expect cast.ann.send(Server.publishing.mark_published(cast.seen(tip))) fails e
      and e.kind is :forbidden
    expect cast.ann.send(Server.publishing.withdraw(cast.seen(tip))) fails e
      and e.kind is :forbidden
    cast.publish(tip)
    expect cast.card(tip).status is :published(_, :silence(3, _))

    expect cast.publish(offer) fails e and e.message.contains("needs the client's yes")
    cast.approve(offer)
    cast.publish(offer)
    expect cast.card(offer).status is :published(_, :yes(_))
  })
}

test "an objection stops a post that was already cleared, even on an old screen" {
  play(() => {
    cast = Cast.with_tips_after(3)
    id = cast.send("Rye")
    if each(true, false) { cast.approve(id) } else { move_clock(73h) }
    old_screen = cast.seen(id)
    cast.object(id, "Too salty")
    move_clock(100h)
    for seen in [old_screen, cast.seen(id)] {
      expect cast.agency.send(Server.publishing.mark_published(seen)) fails e
        and e.message == "The client has objected to this post, so it can't be published."
    }
  })
}

test "when an objection and a publication race, just one of them succeeds" {
  play(() => {
    cast = Cast()
    id = cast.send("Rye")
    cast.approve(id)
    seen = cast.seen(id)
    (objecting, publishing) = simulate(
      only: [],
      () => tasks.all(
        () => cast.ann.post_call(Server.answers.object(id, 1, "Wait!")),
        () => cast.agency.post_call(Server.publishing.mark_published(seen)),
      ),
    )

    if objecting.status() == 200 {
      expect cast.card(id).status is :objected(_) and publishing.contains("has objected")
    } else {
      expect cast.card(id).status is :published(_, _)
        and objecting.contains("already been published")
    }
  })
}

test "an objection is saved once, even if the server crashes or its disk fails" {
  play(() => {
    cast = Cast()
    id = cast.send("Rye")
    (ann, objecting) =
      (cast.ann.with_header("idempotency-key", "k1"), Server.answers.object(id, 1, "No"))
    _ = simulate(() => ann.post_call(objecting))
    ann.send(objecting)
    expect cast.card(id).status is :objected([_])
    expect cast.agency.send(Server.posts.one(id)).history.size == 2
  })
}
