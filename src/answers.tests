import calls { Edit }
import tasks
import test_tabs { BrowserTab, css }
import server/scenarios { anonymous, move_clock, wait }
import ./main { play }
import ./posts
import ./writing
import ./helpers/cast { Cast }
import ./helpers/samples { content_for }
import ./helpers/screens { verdict }

with scenarios

test "only the client's own reviewers can answer" {
  play(() => {
    cast = Cast()
    id = cast.send("Rye")
    tom = cast.for_tern().reviewer
    for answer in [Server.answers.approve(cast.seen(id)), Server.answers.object(id, 1, "No")] {
      expect cast.agency.send(answer) fails e and e.message == "Only the client can do that."
      expect tom.send(answer) fails e and e.kind is :not_found
      expect anonymous().send(answer) fails e and e.kind is :signed_out
    }

    expect tom.send(Server.posts.one(id)) fails e and e.kind is :not_found
    expect cast.card(id).status is :needs_yes
  })
}

test "a yes doesn't lift a colleague's objection unless it was on the screen" {
  play(() => {
    cast = Cast()
    (bo, id) = (cast.add_reviewer("Bo"), cast.send("Rye"))
    old_screen = cast.seen(id)
    cast.object(id, "Too salty")
    expect bo.send(Server.answers.approve(old_screen)) fails e and e.code == "changed_elsewhere"
    expect cast.card(id).status is :objected(_)

    bo.send(Server.answers.approve(cast.seen(id)))
    expect cast.card(id).status is :cleared(:yes(by)) and by.name == "Bo"
    expect cast.approve(id) fails e and e.message == "This post has already been approved."
  })
}

test "a yes that races an edit or an objection doesn't cover it" {
  play(() => {
    cast = Cast()
    (bo, id) = (cast.add_reviewer("Bo"), cast.send("Rye"))
    (seen, change) = (cast.seen(id), Edit.of(content_for("Rye"), content_for("Spelt")))
    is_edit = each(true, false)
    (approving, other) = simulate(
      only: [],
      () => tasks.all(
        () => cast.reviewer.post_call(Server.answers.approve(seen)),
        () => if is_edit {
          cast.agency.post_call(Server.writing.revise(id, change))
        } else {
          bo.post_call(Server.answers.object(id, 1, "Wait!"))
        },
      ),
    )

    expect other.status() == 200
    expect approving.status() == 200 or approving.contains("since you saw it")
    status = cast.card(id).status
    expect if is_edit { status is :needs_yes } else { status is :objected([_]) }
  })
}

// ## Through the page

test "a client objects, reads the edit, and then lifts the objection" with test_tabs {
  play(() => {
    cast = Cast()
    id = cast.send("Rye")
    tab = cast.reviewer.open_tab("/posts/{id}")
    expect tab.texts(css(".verdict button")) == ["Approve", "Object"]
    tab.click("Object")
    tab.type("What should change?", " ")
    tab.click("Send objection")
    expect tab.is_visible("Write a few words, up to 1,000 characters.")
    tab.type("What should change?", "Too salty")
    tab.click("Send objection")
    expect verdict(tab) == ["Objection", "It can't be published until Fern Bakery approves it."]
    expect tab.texts(css("blockquote > *")) == ["Too salty", "Ann, Mon, Mar 1, 9:00 AM"]

    cast.revise(id, content_for("Spelt"))
    tab.reload()
    expect tab.has_text(css("blockquote"), "The post has been edited since they read it.")
    tab.click("Approve")
    tab.click("Lift and approve")
    expect verdict(tab)[1] == "Yes from Ann. Cleared since Mon, Mar 1, 9:00 AM."
    expect tab.texts(css(".verdict button")) == ["Object"]
  })
}

fn press_approve(tab: BrowserTab) {
  tab.click("Approve")
  if tab.is_visible("Lift and approve") { tab.click("Lift and approve") }
}

test "Approve is stopped once if the post changes while the client is looking" with test_tabs {
  play(() => {
    cast = Cast.with_tips_after(1)
    id = cast.send("Rye", each(:offer, :tip))
    if each(false, true) { move_clock(25h) }
    if each(false, true) { cast.approve(id) }
    if each(false, true) { cast.object(id, "Too salty") }
    tab = cast.reviewer.open_tab(each("/posts/{id}", "/?post={id}"))
    cast.revise(id, content_for("Spelt"))
    edited = cast.card(id)
    wait(3s)
    press_approve(tab)
    expect tab.has_text(css("body"), "has changed since") and cast.card(id) == edited
    press_approve(tab)
    expect cast.card(id).status is :cleared(:yes(_))
  })
}

test "a yes doesn't lift an objection that comes while the client is confirming" with test_tabs {
  play(() => {
    cast = Cast()
    (bo, id) = (cast.add_reviewer("Bo"), cast.send("Rye"))
    cast.object(id, "Too salty")
    tab = bo.open_tab("/posts/{id}")
    tab.click("Approve")
    expect tab.is_visible("Lift 1 objection?")
    cast.object(id, "Wrong price")
    wait(each(3s, 10m))
    tab.click("Lift and approve")
    expect tab.has_text(css("body"), "has changed since")
    expect cast.card(id).status is :objected([_, _])
  })
}

test "an objection arrives once, whatever the network does" with test_tabs {
  play(() => {
    cast = Cast()
    id = cast.send("Rye")
    tab = cast.reviewer.open_tab("/posts/{id}")
    tab.click("Object")
    tab.type("What should change?", "Too salty")
    tab.set_network(each(:lost_request(1), :lost_reply(1), :repeat(5s)))
    tab.click("Send objection")
    wait(45s)
    expect cast.card(id).status is :objected([_]) and not tab.is_visible("Send objection")
  })
}

test "a press that's meant for Object doesn't approve an edit that has just come" with test_tabs {
  play(() => {
    cast = Cast()
    id = cast.send("Rye")
    cast.approve(id)
    tab = cast.reviewer.open_tab("/posts/{id}")
    cast.revise(id, content_for("Spelt"))
    wait(3s)
    tab.click("Approve")  // It's where Object was.
    expect cast.card(id).status is :needs_yes
  })
}
