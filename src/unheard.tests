// Silence only counts from a client who was told.
import test_tabs
import server/scenarios { checkpoint, kill, move_clock, set_peer, start, wait }
import ./main { play }
import ./publishing
import ./reviewers
import ./writing
import ./helpers/cast { Cast }
import ./helpers/mailbox { mail_since, subjects }
import ./helpers/samples { content_for }
import ./helpers/screens { verdict }

with scenarios

test "a tip that nobody was told of needs a yes, which neither late mail nor an edit undoes" {
  play(() => {
    cast = Cast.with_tips_after(3)
    set_peer("smtp", :down)
    id = cast.send("Rye")
    wait(11h + 59m)
    expect cast.card(id).status is :counting_down(_)
    wait(2m)
    expect cast.card(id).status is :needs_yes
    move_clock(84h)
    expect cast.publish(id) fails e and e.message.contains("needs the client's yes")

    since = checkpoint()
    set_peer("smtp", :ok)
    wait(15m)
    mails = mail_since(since, to: "ann")
    expect subjects(mails) == ["Needs your yes: Rye"]
    expect mails[0].contains("unless you approve it") and not mails[0].contains("you object")

    cast.revise(id, content_for("Spelt"))
    expect cast.card(id).status is :needs_yes
    cast.approve(id)
    cast.publish(id)
  })
}

test "a notice that goes late but in time keeps the deadline, even if the server then stops" {
  play(() => {
    cast = Cast.with_tips_after(3)
    set_peer("smtp", :down)
    id = cast.send("Rye")
    deadline = cast.card(id).written.at + 72h
    wait(11h)
    since = checkpoint()
    set_peer("smtp", :ok)
    wait(13h)
    expect subjects(mail_since(since, to: "ann")) == ["Approved unless you object: Rye"]
    expect cast.card(id).status == :counting_down(deadline)

    if each(false, true) {
      kill()
      move_clock(72h)
      start([])
    } else {
      move_clock(48h)
    }

    expect cast.card(id).status == :cleared(:silence(3, deadline))
    cast.publish(id)
  })
}

test "a tip needs a yes if the server stopped before its notice went" {
  play(() => {
    cast = Cast.with_tips_after(3)
    set_peer("smtp", :down)
    id = cast.send("Rye")
    publishing = Server.publishing.mark_published(cast.seen(id))
    kill()
    move_clock(96h)
    since = checkpoint()
    set_peer("smtp", :ok)
    start([])
    expect cast.agency.send(publishing) fails e and e.message.contains("needs the client's yes")
    wait(15m)
    expect subjects(mail_since(since, to: "ann")) == ["Needs your yes: Rye"]
    expect cast.publish(id) fails e and e.message.contains("needs the client's yes")
  })
}

test "open screens tell both sides why a tip has come to need a yes" with test_tabs {
  play(() => {
    cast = Cast.with_tips_after(3)
    set_peer("smtp", :down)
    id = cast.send("Rye")
    tabs = [cast.reviewer.open_tab("/posts/{id}"), cast.agency.open_tab("/posts/{id}")]
    wait(11h + 59m)
    for tab in tabs { expect verdict(tab)[0] == "Counting down" }
    wait(2m)
    explained: List<Text> = [
      "Needs a yes",
      "This post waits for a yes from Fern Bakery, however long that takes.",
      "Silence doesn't count, since no reviewer was emailed a version of this post within 12 hours.",
    ]

    for tab in tabs { expect verdict(tab) == explained }
    cast.revise(id, content_for("Spelt"))
    wait(3s)
    for tab in tabs { expect verdict(tab) == explained }
  })
}

test "a notice only counts if the relay takes it" {
  play(() => {
    cast = Cast.with_tips_after(1)
    set_peer("smtp", each(:drop, :stall, :status(451), :status(550)))
    id = cast.send("Rye")
    wait(5m)
    move_clock(24h)
    expect cast.card(id).status is :needs_yes
  })
}

test "one reviewer's notice is enough, and one that's dropped for a disabled reviewer isn't" {
  play(() => {
    cast = Cast.with_tips_after(1)
    Cast { agency, .. } = cast
    _ = cast.add_reviewer("Bo")
    (ann_id, bo_id) = (cast.reviewer_id("Ann"), cast.reviewer_id("Bo"))
    agency.send(Server.reviewers.set_disabled(bo_id, true))
    set_peer("smtp", :down)
    id = cast.send("Rye")
    agency.send(Server.reviewers.set_disabled(bo_id, false))

    // Ann's notice is dropped while Bo's is still failing.
    agency.send(Server.reviewers.set_disabled(ann_id, true))
    wait(15m)
    is_bo_told = each(true, false)
    if is_bo_told { set_peer("smtp", :ok) }
    wait(15m)
    move_clock(24h)
    expect (cast.card(id).status is :cleared(_)) == is_bo_told
  })
}

test "each version needs a notice of its own" {
  play(() => {
    cast = Cast.with_tips_after(1)
    (is_first_told, is_second_told) = (each(true, false), each(true, false))
    set_peer("smtp", if is_first_told { :ok } else { :down })
    id = cast.send("Rye")
    move_clock(11h)
    wait(5s)
    set_peer("smtp", :down)
    cast.revise(id, content_for("Spelt"))
    move_clock(11h)
    if is_second_told { set_peer("smtp", :ok) }
    wait(15m)
    move_clock(13h)
    expect (cast.card(id).status is :cleared(_)) == is_second_told
  })
}

test "a notice that the relay is still taking at 12 hours is put right" {
  play(() => {
    cast = Cast.with_tips_after(3)
    set_peer("smtp", :slow(20s))
    (since, id) = (checkpoint(), cast.send("Rye"))
    move_clock(12h)
    wait(5m)
    expect cast.card(id).status is :needs_yes
    expect subjects(mail_since(since, to: "ann"))
      == ["Approved unless you object: Rye", "Needs your yes: Rye"]
  })
}

test "whatever fails as a notice goes, it's tried again and counts" {
  play(() => {
    cast = Cast.with_tips_after(1)
    agency = cast.agency.with_header("idempotency-key", "k1")
    (since, sending) = (checkpoint(), Server.writing.send(cast.client_id, content_for("Rye")))
    simulate(() => {
      _ = agency.post_call(sending)
      wait(1s)
    })

    id = agency.send(sending)
    wait(30m)
    expect not mail_since(since, to: "ann").is_empty()
    move_clock(24h)
    expect cast.card(id).status is :cleared(:silence(1, _))
  })
}
