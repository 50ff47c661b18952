// No one account can make a screen too large for others to load.
import server/scenarios
import ./answers
import ./cast { Cast, reviewer_for }
import ./lists
import ./main { play }
import ./posts

with scenarios

test "one reviewer can't swell the agency's calendar with objections" {
  play(() => {
    cast = Cast()
    id = cast.send("Rye")
    for _ in 0..100 {
      _ = cast.ann.post_call(Server.answers.object(id, 1, "No".repeat(500)))
    }

    listed = cast.agency.post_call(Server.lists.in_progress())
    expect listed.status() == 200 and listed.body.size < 20_000
    expect cast.card(id).status is :objected(_)
  })
}

test "ten objections from one reviewer don't silence another, or count once they're lifted" {
  play(() => {
    cast = Cast()
    (bo, id) = (reviewer_for(cast.agency, cast.fern, "Bo"), cast.send("Rye"))
    for _ in 0..10 { cast.object(id, "No") }
    expect cast.object(id, "No") fails e and e.message.contains("already stop this post")
    bo.send(Server.answers.object(id, 1, "Nor me"))
    cast.approve(id)
    cast.object(id, "On second thoughts")
    expect cast.card(id).status is :objected([_])
  })
}

test "comments can't swell the screen that has the Object button" {
  play(() => {
    cast = Cast.with_tips_after(3)
    id = cast.send("Rye")
    for _ in 0..400 { _ = cast.agency.post_call(Server.posts.comment(id, "Hm")) }
    expect cast.ann.send(Server.posts.one(id)).history.size == 300
  })
}
