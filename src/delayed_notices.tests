// A notice that was delayed is true as it goes.
import server/scenarios { checkpoint, kill, last_as_reply, move_clock, set_peer, start, wait }
import ../share/content { Content, Kind }
import ./answers
import ./cards { Card }
import ./main { play }
import ./posts
import ./waits
import ./helpers/cast { Cast }
import ./helpers/mailbox { mail_since, subjects }
import ./helpers/samples { content_for }

with scenarios

test "a delayed notice of a post that has an objection asks for a yes to its latest version" {
  play(() => {
    cast = Cast.with_tips_after(3)
    bo = cast.add_reviewer("Bo")
    wait(5s)
    set_peer("smtp", :down)
    (rye, oat) = (cast.send("Rye"), cast.send("Oat"))
    for id in [copy rye, oat] { bo.send(Server.answers.object(id, 1, "No")) }
    cast.revise(rye, content_for("Spelt"))
    wait(1h)
    since = checkpoint()
    set_peer("smtp", :ok)
    wait(15m)

    // Each version had a notice of its own.
    for name in ["ann", "bo"] {
      expect subjects(mail_since(since, to: name)).sorted()
        == ["Needs your yes: Oat", "Needs your yes: Spelt", "Needs your yes: Spelt"]
    }

    expect mail_since(since, to: "ann").count(it => it.contains("version 2:")) == 2
    expect subjects(mail_since(since, to: "admin")).sorted() == ["Objection: Oat", "Objection: Rye"]
  })
}

test "a delayed notice of a withdrawn post or a replaced version is dropped" {
  play(() => {
    cast = Cast.with_tips_after(3)
    _ = cast.add_reviewer("Bo")
    wait(5s)
    set_peer("smtp", :down)
    (gone, id) = (cast.send("Gone"), cast.send("First"))
    cast.withdraw(gone)
    wait(30m)
    cast.revise(id, content_for("Second"))
    deadline = cast.card(id).written.at + 72h
    wait(30m)
    since = checkpoint()
    set_peer("smtp", :ok)
    wait(15m)
    for name in ["ann", "bo"] {
      expect subjects(mail_since(since, to: name)) == ["Approved unless you object: Second"]
    }

    expect last_as_reply(mail_since(since, to: "ann"))
      .contains("Unless you object by Thu 4 Mar at 09:30 UTC")
    move_clock(72h)
    expect cast.card(id).status == :cleared(:silence(3, deadline))
  })
}

test "after a restart, a comment still goes, and so does each notice of an offer that's waiting" {
  play(() => {
    cast = Cast.with_tips_after(3)
    _ = cast.add_reviewer("Bo")
    wait(5s)
    set_peer("smtp", :down)
    (gone, sale) = (cast.send("Gone", :offer), cast.send("Sale", :offer))
    cast.agency.send(Server.posts.comment(gone, "Never mind"))
    cast.withdraw(gone)
    cast.revise(sale, Content { ..cast.card(sale).content, title: "Big sale" })

    kill()
    since = checkpoint()
    set_peer("smtp", :ok)
    start([])
    wait(15m)
    for name in ["ann", "bo"] {
      expect subjects(mail_since(since, to: name)).sorted()
        == ["Comment: Gone", "Needs your yes: Big sale", "Needs your yes: Sale"]
    }
  })
}

type Step = revise | object | approve | ask_for_yes | comment | publish | withdraw
type Steps = List<Step> where it.size <= 5

// A notice that was queued while the post had this version. If it has ever been out of date, a try
// during the outage may have dropped it.
data Queued { heading: Text, version: Int, was_out_of_date: Bool = false }

fn queued_for(card: Card) -> Queued {
  is_silent = card.status is :counting_down(_)
  heading = if is_silent { "Approved unless you object" } else { "Needs your yes" }
  Queued { heading, version: card.stamp.version }
}

// The subject that a reviewer should get, if any. Each version's title is its number.
fn expected_subject(queued: Queued, card: Card) -> Text? {
  (as_written, latest) = ("{queued.heading}: {queued.version}", card.stamp.version)
  if queued.heading == "Comment" { return as_written }
  match card.status {
    :withdrawn(_) | :published(_, _) => none
    :counting_down(_) | :cleared(_) if latest > queued.version => none
    :objected(_) => "Needs your yes: {latest}"
    _ if queued.heading != "Needs your yes" and card.wait is :needs_yes =>
      "Needs your yes: {latest}"
    else => as_written
  }
}

test "whatever becomes of a post while mail is down, its notices are true as they go" (
  is_tip: Bool,
  steps: Steps,
) {
  set_time_limit(5m)
  play(() => {
    (cast, kind) = (Cast.with_tips_after(3), if is_tip { Kind.tip } else { Kind.offer })
    _ = cast.add_reviewer("Bo")
    set_peer("smtp", :down)
    id = cast.send("1", kind)
    var queue: List<Queued> = [queued_for(cast.card(id))]
    for step in steps {
      card = cast.card(id)
      if card.status is :withdrawn(_) | :published(_, _) { break }
      match step {
        :revise => {
          cast.revise(id, content_for("{card.stamp.version + 1}", kind))
          queue.push(queued_for(cast.card(id)))
        }
        :object => cast.object(id, "No")
        :approve => if card.status is not :cleared(_) { cast.approve(id) }
        :ask_for_yes => {
          cast.agency.send(Server.waits.require_yes(id))
          if card.status is :counting_down(_) { queue.push(queued_for(cast.card(id))) }
        }
        :comment => {
          cast.agency.send(Server.posts.comment(id, "Hm"))
          queue.push(Queued { heading: "Comment", version: card.stamp.version })
        }
        :publish => if card.status is :cleared(_) { cast.publish(id) }
        :withdraw => cast.withdraw(id)
      }

      for edit queued in queue {
        if expected_subject(queued, cast.card(id)) is none { queued.was_out_of_date = true }
      }
    }

    since = checkpoint()
    set_peer("smtp", :ok)
    wait(2m)
    (card, mailed) = (cast.card(id), subjects(mail_since(since, to: "bo")))
    allowed = queue.filter_map(it => expected_subject(it, card))
    owed = queue.filter(it => not it.was_out_of_date).filter_map(it => expected_subject(it, card))
    for subject in mailed + allowed {
      count = mailed.count(it => it == subject)
      expect owed.count(it => it == subject) <= count <= allowed.count(it => it == subject)
    }
  })
}
