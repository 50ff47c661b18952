// No one account can make a screen too large for others to load.
import test_tabs { css }
import server/scenarios { move_clock }
import ./answers
import ./lists
import ./main { play }
import ./posts
import ./helpers/cast { Cast }
import ./helpers/samples { content_for }

with scenarios

test "one reviewer can't swell the agency's calendar with objections" {
  play(() => {
    cast = Cast()
    id = cast.send("Rye")
    for _ in 0..100 {
      _ = cast.reviewer.post_call(Server.answers.object(id, 1, "No".repeat(500)))
    }

    listed = cast.agency.post_call(Server.lists.in_progress())
    expect listed.status() == 200 and listed.body.size < 20_000
    expect cast.card(id).status is :objected(_)
  })
}

test "ten objections from one reviewer don't silence another, or count once they're lifted" {
  play(() => {
    cast = Cast()
    (bo, id) = (cast.add_reviewer("Bo"), cast.send("Rye"))
    for _ in 0..10 { cast.object(id, "No") }
    expect cast.object(id, "No") fails e and e.message.contains("already stop this post")
    bo.send(Server.answers.object(id, 1, "Nor me"))
    cast.approve(id)
    cast.object(id, "On second thoughts")
    expect cast.card(id).status is :objected([_])
  })
}

test "comments can't swell the screen that has the Object button" {
  play(() => {
    cast = Cast.with_tips_after(3)
    id = cast.send("Rye")
    for _ in 0..400 { _ = cast.agency.post_call(Server.posts.comment(id, "Hm")) }
    expect cast.reviewer.send(Server.posts.one(id)).history.size == 300
  })
}

test "a post whose history is full can still be stopped or published" with test_tabs {
  play(() => {
    cast = Cast.with_tips_after(1)
    id = cast.send("Rye")
    for round in 0..100 {
      cast.object(id, "No")
      cast.approve(id)
      if round > 0 { cast.revise(id, content_for("Rye {round}")) }
    }

    expect cast.approve(id) fails e and e.message.contains("history is full")
    expect cast.revise(id, content_for("Oats")) fails e and e.message.contains("history is full")
    move_clock(25h)
    if each(true, false) { return cast.publish(id) }
    tab = cast.reviewer.open_tab("/posts/{id}")
    tab.click("Object")
    tab.type("What should change?", "Too salty")
    tab.click("Send objection")
    expect cast.publish(id) fails e and e.message.contains("has objected")
    cast.withdraw(id)
  })
}

test "however many edits there are, only the latest five are compared unasked" with test_tabs {
  play(() => {
    cast = Cast()
    (id, edits) = (cast.send("Rye"), each(0, 5, 6, 40))
    for round in 0..edits { cast.revise(id, content_for("Oats{round}")) }
    cast.agency.send(Server.posts.comment(id, "Better?"))
    tab = cast.reviewer.open_tab(each("/posts/{id}", "/?post={id}"))
    expect tab.count(css(".timeline div.detail")) == min(edits, 5)
    expect tab.count(css(".timeline button", text: "Show what changed")) == max(edits - 5, 0)
    if edits == 6 {
      tab.click("Show what changed")
      expect tab.texts(css(".timeline del")).last() == "Rye"
    }
  })
}
