import tasks
import test_tabs { css }
import server/scenarios { move_clock, wait }
import ./answers
import ./main { play }
import ./posts
import ./helpers/cast { Cast }
import ./helpers/samples { content_for }
import ./helpers/screens { verdict }

with scenarios

test "a post can't be published until it's cleared, and then only by the agency" {
  play(() => {
    cast = Cast.with_tips_after(3)
    (tip, offer) = (cast.send("Rye"), cast.send("Half price", :offer))
    move_clock(71h + 59m)
    expect cast.publish(tip) fails e and e.message.contains("waiting period hasn't ended")
    move_clock(1m)
    expect cast.reviewer.send(Server.publishing.mark_published(cast.seen(tip))) fails e
      and e.kind is :forbidden
    expect cast.reviewer.send(Server.publishing.withdraw(cast.seen(tip))) fails e
      and e.kind is :forbidden
    cast.publish(tip)
    expect cast.card(tip).status is :published(_, :silence(3, _))

    expect cast.publish(offer) fails e and e.message.contains("needs the client's yes")
    cast.approve(offer)
    cast.publish(offer)
    expect cast.card(offer).status is :published(_, :yes(_))
  })
}

test "an objection stops a post that was already cleared, even on an old screen" {
  play(() => {
    cast = Cast.with_tips_after(3)
    id = cast.send("Rye")
    if each(true, false) { cast.approve(id) } else { move_clock(73h) }
    old_screen = cast.seen(id)
    cast.object(id, "Too salty")
    move_clock(100h)
    for seen in [old_screen, cast.seen(id)] {
      expect cast.agency.send(Server.publishing.mark_published(seen)) fails e
        and e.message == "The client has objected to this post, so it can't be published."
    }
  })
}

test "when an objection and a publication race, just one of them succeeds" {
  play(() => {
    cast = Cast()
    id = cast.send("Rye")
    cast.approve(id)
    seen = cast.seen(id)
    (objecting, publishing) = simulate(
      only: [],
      () => tasks.all(
        () => cast.reviewer.post_call(Server.answers.object(id, 1, "Wait!")),
        () => cast.agency.post_call(Server.publishing.mark_published(seen)),
      ),
    )

    if objecting.status() == 200 {
      expect cast.card(id).status is :objected(_) and publishing.contains("has objected")
    } else {
      expect cast.card(id).status is :published(_, _)
        and objecting.contains("already been published")
    }
  })
}

test "an objection is saved once, even if the server crashes or its disk fails" {
  play(() => {
    cast = Cast()
    id = cast.send("Rye")
    (ann, objecting) =
      (cast.reviewer.with_header("idempotency-key", "k1"), Server.answers.object(id, 1, "No"))
    _ = simulate(() => ann.post_call(objecting))
    ann.send(objecting)
    expect cast.card(id).status is :objected([_])
    expect cast.agency.send(Server.posts.one(id)).history.size == 2
  })
}

// ## Through the page

test "the agency copies a cleared post, and marks it published" with test_tabs {
  play(() => {
    cast = Cast()
    id = cast.send("Rye")
    tab = cast.agency.open_tab("/posts/{id}")
    expect tab.texts(css(".words button")) == ["Withdraw"]
    cast.approve(id)
    wait(3s)
    tab.click("Copy text")
    expect tab.copied() == "All about Rye."
    tab.click("Mark published: Rye")
    tab.click("It's published")
    expect verdict(tab)[0] == "Published" and tab.count(css(".words button")) == 0
  })
}

test "an objection that comes while the agency is confirming takes the question away"
    with test_tabs {
  play(() => {
    cast = Cast()
    id = cast.send("Rye")
    cast.approve(id)
    tab = cast.agency.open_tab("/posts/{id}")
    tab.click("Mark published: Rye")
    cast.object(id, "Wait!")
    wait(3s)
    expect not tab.is_visible("It's published") and verdict(tab)[0] == "Objection"
  })
}

test "an objection that overtakes the agency's click stops it, and the page says why"
    with test_tabs {
  play(() => {
    cast = Cast()
    id = cast.send("Rye")
    cast.approve(id)
    tab = cast.agency.open_tab("/posts/{id}")
    tab.click("Mark published: Rye")
    tab.set_network(:late_request(5s))
    tab.click("It's published")
    cast.object(id, "Wait!")
    wait(6s)
    expect tab.has_text(
      css("body"),
      "The client has objected to this post, so it can't be published.",
    )
    expect verdict(tab)[0] == "Objection"
  })
}

test "a click that's overtaken by an edit and a new yes publishes nothing" with test_tabs {
  play(() => {
    cast = Cast()
    id = cast.send("Rye")
    cast.approve(id)
    tab = cast.agency.open_tab("/posts/{id}")
    tab.click("Mark published: Rye")
    tab.set_network(:late_request(5s))
    tab.click("It's published")
    cast.revise(id, content_for("Spelt"))
    cast.approve(id)
    wait(6s)
    expect tab.has_text(css("body"), "has been edited since you saw it")
    expect cast.card(id).status is :cleared(:yes(_))
  })
}

test "the agency asks for a yes, and then withdraws the post" with test_tabs {
  play(() => {
    cast = Cast.with_tips_after(3)
    id = cast.send("Rye")
    tab = cast.agency.open_tab("/posts/{id}")
    tab.click("Ask for a yes")
    tab.click("Wait for a yes")
    expect verdict(tab)[0] == "Needs a yes"
    tab.click("Withdraw")
    tab.click("Withdraw it")
    expect verdict(tab) == ["Withdrawn", "Admin withdrew it on Mon, Mar 1, 9:00 AM."]
    expect cast.approve(id) fails e and e.message == "The agency has withdrawn this post."
  })
}
