import calls { Edit }
import tasks
import server/scenarios { move_clock }
import ./lists
import ./main { play }
import ./people
import ./policies
import ./reviewers
import ./writing
import ./helpers/cast { Cast }
import ./helpers/samples { content_for }

with scenarios

test "a shorter period reaches later posts, but not an earlier one, even if it's edited" {
  play(() => {
    cast = Cast.with_tips_after(5)
    (tip, offer) = (cast.send("Rye"), cast.send("Half price", :offer))
    for kind in [Kind.tip, Kind.offer] { cast.set_wait(kind, :silence(1)) }
    later = cast.send("Spelt")
    if each(false, true) {
      cast.revise(tip, content_for("Dark rye"))
      cast.revise(offer, content_for("Half price", :tip))
    }

    move_clock(25h)
    expect cast.card(later).status is :cleared(:silence(1, _))
    expect cast.card(tip).status == :counting_down(cast.card(tip).written.at + 120h)
    expect cast.card(offer).status is :needs_yes
  })
}

test "a longer period reaches only this client's posts of that kind that are counting down" {
  play(() => {
    cast = Cast.with_tips_after(2)
    cast.set_wait(:story, :silence(2))
    tern = cast.for_tern(tips_after: 2)
    cleared = cast.send("Rye")
    move_clock(49h)
    (tip, story, theirs) = (cast.send("Spelt"), cast.send("Dawn", :story), tern.send("Bells"))

    cast.set_wait(:tip, :silence(6))
    expect cast.card(tip).status == :counting_down(cast.card(tip).written.at + 144h)
    cast.set_wait(:tip, :needs_yes)
    expect cast.card(tip).status is :needs_yes
    expect cast.card(cleared).status is :cleared(:silence(2, _))
    for id in [story, theirs] { expect cast.card(id).wait == :silence(2) }
  })
}

test "the agency can make one post need a yes, which no edit undoes" {
  play(() => {
    cast = Cast.with_tips_after(1)
    id = cast.send("Rye")
    expect cast.reviewer.send(Server.waits.require_yes(id)) fails e and e.kind is :forbidden
    cast.agency.send(Server.waits.require_yes(id))
    cast.revise(id, content_for("Dark rye"))
    expect cast.card(id).status is :needs_yes
  })
}

test "the agency can't get silence by disabling all of a client's reviewers" {
  play(() => {
    cast = Cast.with_tips_after(1)
    (_, id) = (cast.add_reviewer("Bo"), cast.send("Rye"))
    cast.set_disabled("Ann", true)
    expect cast.card(id).status is :counting_down(_)
    cast.set_disabled("Bo", true)
    expect cast.card(id).status is :needs_yes
    expect cast.revise(id, content_for("Dark rye")) fails e and e.message.contains("no reviewer")
  })
}

test "an invitation that nobody has accepted doesn't keep silence going" {
  play(() => {
    cast = Cast.with_tips_after(1)
    Cast { agency, client_id: fern, .. } = cast
    (ann_id, cleared) = (cast.reviewer_id("Ann"), cast.send("Rye"))
    move_clock(24h)
    waiting = cast.send("Spelt")
    agency.send(Server.reviewers.invite(fern, "Bo", "bo@example.com"))
    expect agency.send(Server.people.set_disabled(ann_id, true)) fails e and e.kind is :invalid
    for is_disabled in [true, false] {
      agency.send(Server.reviewers.set_disabled(ann_id, is_disabled))
      expect cast.card(waiting).status is :needs_yes
      expect cast.card(cleared).status is :cleared(:silence(1, _))
    }
  })
}

test "a stricter rule reaches a post that's sent at the same time" {
  play(() => {
    Cast { agency, reviewer: ann, client_id: fern } = Cast.with_tips_after(1)
    stricter = Edit.of(Wait.silence(1), :silence(5))
    (changing, sending) = simulate(
      only: [],
      () => tasks.all(
        () => ann.post_call(Server.policies.change(fern, :tip, stricter)),
        () => agency.post_call(Server.writing.send(fern, content_for("Rye"))),
      ),
    )

    expect changing.status() == 200 and sending.status() == 200
    expect ann.send(Server.lists.in_progress()).map(card => card.wait) == [Wait.silence(5)]
  })
}
