import server/scenarios { anonymous }
import ./cast { Cast, reviewer_for }
import ./clients
import ./main { play }
import ./posts

with scenarios

test "only the client's own reviewers can answer" {
  play(() => {
    cast = Cast()
    id = cast.send("Rye")
    tom = reviewer_for(cast.agency, cast.agency.send(Server.clients.add("Tern Cycles")), "Tom")
    for answer in [Server.answers.approve(cast.seen(id)), Server.answers.object(id, 1, "No")] {
      expect cast.agency.send(answer) fails e and e.message == "Only the client can do that."
      expect tom.send(answer) fails e and e.kind is :not_found
      expect anonymous().send(answer) fails e and e.kind is :signed_out
    }

    expect tom.send(Server.posts.one(id)) fails e and e.kind is :not_found
    expect cast.card(id).status is :needs_yes
  })
}

test "a yes doesn't lift a colleague's objection unless it was on the screen" {
  play(() => {
    cast = Cast()
    (bo, id) = (reviewer_for(cast.agency, cast.fern, "Bo"), cast.send("Rye"))
    old_screen = cast.seen(id)
    cast.object(id, "Too salty")
    expect bo.send(Server.answers.approve(old_screen)) fails e and e.code == "changed_elsewhere"
    expect cast.card(id).status is :objected(_)

    bo.send(Server.answers.approve(cast.seen(id)))
    expect cast.card(id).status is :cleared(:yes(by)) and by.name == "Bo"
    expect cast.approve(id) fails e and e.message == "This post has already been approved."
  })
}
