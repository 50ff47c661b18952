import server/scenarios { kill, move_clock, start }
import ./cast { Cast }
import ./clients
import ./main { play }
import ./post { content_for }

with scenarios

test "silence clears a tip even while the server is down, and never clears an offer" {
  play(() => {
    cast = Cast.with_tips_after(3)
    (tip, offer) = (cast.send("Rye"), cast.send("Half price", :offer))
    deadline = cast.card(tip).written.at + 72h
    expect cast.card(tip).status == :counting_down(deadline)

    kill()
    move_clock(100h)
    start([])
    expect cast.card(tip).status == :cleared(:silence(3, deadline))
    expect cast.card(offer).status is :needs_yes
  })
}

test "a post can't be planned for a day that has passed everywhere" {
  play(() => {
    cast = Cast()
    _ = cast.send("It's still Sunday in Samoa", day: "2027-02-28")
    expect cast.send("Too late", day: "2027-02-27") fails e and e.message == "That day has passed."
  })
}

test "a post isn't sent to a client whose only reviewer hasn't accepted yet" {
  play(() => {
    Cast { agency, .. } = Cast()
    tern = agency.send(Server.clients.add("Tern Cycles"))
    agency.send(Server.reviewers.invite(tern, "Tom", "tom@example.com"))
    expect agency.send(Server.writing.send(tern, content_for("Bells"))) fails e
      and e.message == "Tern Cycles has no reviewer who can sign in, so nobody could answer."
  })
}
