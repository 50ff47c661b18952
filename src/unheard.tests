// Silence only counts from a client who was told.
import server/scenarios { checkpoint, kill, move_clock, set_peer, start, wait }
import ./cast { Cast }
import ./main { play }
import ./post { content_for }
import ./publishing

with scenarios

test "a tip that nobody was told of needs a yes, which neither late mail nor an edit undoes" {
  play(() => {
    cast = Cast.with_tips_after(3)
    set_peer("smtp", :down)
    id = cast.send("Rye")
    wait(11h + 59m)
    expect cast.card(id).status is :counting_down(_)
    wait(2m)
    expect cast.card(id).status is :needs_yes
    move_clock(84h)
    expect cast.publish(id) fails e and e.message.contains("needs the client's yes")

    since = checkpoint()
    set_peer("smtp", :ok)
    wait(15m)
    mails = since.outgoing_calls("MAIL ann@example.com")
    expect mails.map(it => it.header("subject")) == ["Needs your yes: Rye"]
    expect mails[0].contains("unless you approve it") and not mails[0].contains("you object")

    cast.revise(id, content_for("Spelt"))
    expect cast.card(id).status is :needs_yes
    cast.approve(id)
    cast.publish(id)
  })
}

test "a notice that goes late but in time keeps the deadline, even if the server then stops" {
  play(() => {
    cast = Cast.with_tips_after(3)
    set_peer("smtp", :down)
    id = cast.send("Rye")
    deadline = cast.card(id).written.at + 72h
    wait(11h)
    since = checkpoint()
    set_peer("smtp", :ok)
    wait(13h)
    expect since.outgoing_calls("MAIL ann@example.com").map(it => it.header("subject"))
      == ["Approved unless you object: Rye"]
    expect cast.card(id).status == :counting_down(deadline)

    if each(false, true) {
      kill()
      move_clock(72h)
      start([])
    } else {
      move_clock(48h)
    }

    expect cast.card(id).status == :cleared(:silence(3, deadline))
    cast.publish(id)
  })
}

test "a tip needs a yes if the server stopped before its notice went" {
  play(() => {
    cast = Cast.with_tips_after(3)
    set_peer("smtp", :down)
    id = cast.send("Rye")
    publishing = Server.publishing.mark_published(cast.seen(id))
    kill()
    move_clock(96h)
    since = checkpoint()
    set_peer("smtp", :ok)
    start([])
    expect cast.agency.send(publishing) fails e and e.message.contains("needs the client's yes")
    wait(15m)
    expect since.outgoing_calls("MAIL ann@example.com").map(it => it.header("subject"))
      == ["Needs your yes: Rye"]
    expect cast.publish(id) fails e and e.message.contains("needs the client's yes")
  })
}
