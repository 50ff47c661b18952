import server/scenarios { checkpoint, kill, last_as_reply, move_clock, set_peer, start, wait }
import ./answers
import ./cards { Card }
import ./main { play }
import ./people
import ./posts
import ./waits
import ./writing
import ./helpers/accounts { add_staff }
import ./helpers/cast { Cast }
import ./helpers/mailbox { mail_since, subjects }
import ./helpers/samples { content_for }

with scenarios

test "each of a client's reviewers is told of a post and its deadline, and nobody else is" {
  play(() => {
    cast = Cast.with_tips_after(3)
    _ = cast.add_reviewer("Bo")
    _ = cast.for_tern()
    (since, id) = (checkpoint(), cast.send("Rye"))
    for name in ["ann", "bo"] {
      sent = last_as_reply(mail_since(since, to: name))
      expect sent.header("subject") == "Approved unless you object: Rye"
      expect sent.contains("Unless you object by Thu 4 Mar at 09:00 UTC")
      expect sent.contains("All about Rye.") and sent.contains("https://app.example/posts/{id}")
    }

    expect mail_since(since).size == 2
  })
}

test "each side hears of the other's objections, edits, comments and invitations" {
  play(() => {
    cast = Cast.with_tips_after(3)
    (since, id) = (checkpoint(), cast.send("Rye"))
    cast.object(id, "Too salty")
    expect last_as_reply(mail_since(since, to: "admin")).contains("Too salty")
    cast.revise(id, content_for("Spelt"))
    expect last_as_reply(mail_since(since, to: "ann")).header("subject") == "Needs your yes: Spelt"
    cast.agency.send(Server.posts.comment(id, "Better?"))
    cast.reviewer.send(Server.posts.comment(id, "Much."))
    expect last_as_reply(mail_since(since, to: "ann")).contains("Better?")
      and last_as_reply(mail_since(since, to: "admin")).contains("Much.")
    _ = cast.add_reviewer("Bo")
    expect last_as_reply(mail_since(since, to: "ann")).contains("Admin has invited bo@example.com")
  })
}

test "a notice outlasts an outage and a restart, but doesn't go to someone who has left" {
  play(() => {
    cast = Cast()
    _ = cast.add_reviewer("Bo")
    set_peer("smtp", :down)
    _ = cast.send("Rye")
    cast.set_disabled("Bo", true)
    kill()
    since = checkpoint()
    set_peer("smtp", :ok)
    start([])
    wait(2m)
    expect last_as_reply(mail_since(since, to: "ann")).contains("All about Rye.")
    expect mail_since(since).size == 1
  })
}

test "no title can keep a client from being told" {
  play(() => {
    (cast, since) = (Cast(), checkpoint())
    _ = cast.send(each("Rye\r\nBcc: mal@example.com", "Rye\u{0}\u{7f}", "Rågbröd 🍞"))
    expect last_as_reply(mail_since(since, to: "ann"))
      .header("subject")
      .starts_with("Needs your yes: R")
    expect mail_since(since).size == 1
  })
}

test "a client is told of a post even if mail was down for over three days" {
  play(() => {
    cast = Cast.with_tips_after(30)
    set_peer("smtp", :down)
    _ = cast.send("Rye")
    wait(80h)
    since = checkpoint()
    set_peer("smtp", :ok)
    wait(15m)
    expect mail_since(since, to: "ann").size == 1
  })
}

test "a notice is tried for the whole of the longest wait, however the relay fails" {
  set_time_limit(2m)
  play(() => {
    cast = Cast.with_tips_after(90)
    set_peer("smtp", each(:down, :drop, :stall, :status(451), :status(550), :status(554)))
    _ = cast.send("Rye")
    wait(5m)
    move_clock(24h * 89)
    wait(15m)
    since = checkpoint()
    set_peer("smtp", :ok)
    wait(15m)
    expect mail_since(since, to: "ann").size == 1
  })
}

test "the agency hears of an objection to a post whose writer has left" {
  play(() => {
    (cast, (sam, sam_id)) = (Cast(), add_staff("sam"))
    id = sam.send(Server.writing.send(cast.client_id, content_for("Rye")))
    cast.agency.send(Server.people.set_disabled(sam_id, true))
    since = checkpoint()
    cast.object(id, "Too salty")
    expect last_as_reply(mail_since(since, to: "admin")).contains("Too salty")
  })
}

test "what a client says reaches the writer, or else the admins, and no outsider" {
  play(() => {
    (cast, (sam, sam_id)) = (Cast(), add_staff("sam", each(Role.staff, Role.admin)))
    (_, _, (_, gone_id)) = (add_staff("kim", :admin), add_staff("lee"), add_staff("gone", :admin))
    cast.agency.send(Server.people.set_disabled(gone_id, true))
    cast.agency.send(Server.people.invite("Typo", "typo@example.com", :admin))
    id = sam.send(Server.writing.send(cast.client_id, content_for("Rye")))
    wait(5s)

    leaves = each("never", "first", "before the mail goes")
    set_peer("smtp", :down)
    if leaves == "first" { cast.agency.send(Server.people.set_disabled(sam_id, true)) }
    cast.reviewer.send(each(Server.answers.object(id, 1, "No"), Server.posts.comment(id, "Hm")))
    wait(5s)
    if leaves != "never" { cast.agency.send(Server.people.set_disabled(sam_id, true)) }
    since = checkpoint()
    set_peer("smtp", :ok)
    wait(2m)
    told: List<Text> = if leaves == "never" { ["sam"] } else { ["admin", "kim"] }
    for name in told { expect mail_since(since, to: name).size == 1 }

    expect mail_since(since).size == told.size
  })
}

test "the agency can't add a reviewer unannounced by disabling the others meanwhile" {
  play(() => {
    cast = Cast()
    Cast { agency, .. } = cast
    (ann_id, since) = (cast.reviewer_id("Ann"), checkpoint())
    agency.send(Server.reviewers.set_disabled(ann_id, true))
    _ = cast.add_reviewer("Mal")
    agency.send(Server.reviewers.set_disabled(ann_id, false))
    expect last_as_reply(mail_since(since, to: "ann")).contains("mal@example.com")
  })
}

test "a reviewer hears of each countdown and colleague, whenever they were disabled" {
  play(() => {
    cast = Cast.with_tips_after(3)
    Cast { agency, client_id: fern, .. } = cast
    (_, ann_id) = (cast.add_reviewer("Bo"), cast.reviewer_id("Ann"))
    tern = cast.add_tern()
    agency.send(Server.reviewers.invite(tern, "Tom", "tom@example.com"))
    since = checkpoint()
    if each(false, true) { set_peer("smtp", :down) }

    var news = List<Text>()
    for i, is_disabled in [each(false, true), each(false, true), each(false, true), false] {
      agency.send(Server.reviewers.set_disabled(ann_id, is_disabled))
      agency.send(Server.reviewers.invite(fern, "New", "new{i}@example.com"))
      news += [cast.send("Rye"), "new{i}@example.com"]
      wait(5s)
    }

    set_peer("smtp", :ok)
    wait(5m)
    heard = mail_since(since, to: "ann")
    for item in news { expect heard.any(it => it.contains(item)) }
    expect not heard.any(it => it.contains("tom@example.com"))
  })
}

test "enabling sends nothing to someone who wasn't disabled, or never accepted" {
  play(() => {
    cast = Cast.with_tips_after(3)
    Cast { agency, client_id: fern, .. } = cast
    _ = cast.send("Rye")
    agency.send(Server.reviewers.invite(fern, "Typo", "typo@example.com"))
    cast.set_disabled("Typo", true)
    wait(5s)
    since = checkpoint()
    for name in ["Ann", "Typo"] { cast.set_disabled(name, false) }

    expect mail_since(since).is_empty()
  })
}

// ## Notices that were delayed

test "a delayed notice of a post that has an objection asks for a yes to its latest version" {
  play(() => {
    cast = Cast.with_tips_after(3)
    bo = cast.add_reviewer("Bo")
    wait(5s)
    set_peer("smtp", :down)
    (rye, oat) = (cast.send("Rye"), cast.send("Oat"))
    for id in [copy rye, oat] { bo.send(Server.answers.object(id, 1, "No")) }
    cast.revise(rye, content_for("Spelt"))
    wait(1h)
    since = checkpoint()
    set_peer("smtp", :ok)
    wait(15m)

    // Each version had a notice of its own.
    for name in ["ann", "bo"] {
      expect subjects(mail_since(since, to: name)).sorted()
        == ["Needs your yes: Oat", "Needs your yes: Spelt", "Needs your yes: Spelt"]
    }

    expect mail_since(since, to: "ann").count(it => it.contains("version 2:")) == 2
    expect subjects(mail_since(since, to: "admin")).sorted() == ["Objection: Oat", "Objection: Rye"]
  })
}

test "a delayed notice of a withdrawn post or a replaced version is dropped" {
  play(() => {
    cast = Cast.with_tips_after(3)
    _ = cast.add_reviewer("Bo")
    wait(5s)
    set_peer("smtp", :down)
    (gone, id) = (cast.send("Gone"), cast.send("First"))
    cast.withdraw(gone)
    wait(30m)
    cast.revise(id, content_for("Second"))
    deadline = cast.card(id).written.at + 72h
    wait(30m)
    since = checkpoint()
    set_peer("smtp", :ok)
    wait(15m)
    for name in ["ann", "bo"] {
      expect subjects(mail_since(since, to: name)) == ["Approved unless you object: Second"]
    }

    expect last_as_reply(mail_since(since, to: "ann"))
      .contains("Unless you object by Thu 4 Mar at 09:30 UTC")
    move_clock(72h)
    expect cast.card(id).status == :cleared(:silence(3, deadline))
  })
}

type Step = revise | object | approve | ask_for_yes | comment | publish | withdraw
type Steps = List<Step> where it.size <= 5

// A notice that was queued while the post had this version. If it has ever been out of date, a try
// during the outage may have dropped it.
data Queued { heading: Text, version: Int, was_out_of_date: Bool = false }

fn queued_for(card: Card) -> Queued {
  is_silent = card.status is :counting_down(_)
  heading = if is_silent { "Approved unless you object" } else { "Needs your yes" }
  Queued { heading, version: card.stamp.version }
}

// The subject that a reviewer should get, if any. Each version's title is its number.
fn expected_subject(queued: Queued, card: Card) -> Text? {
  (as_written, latest) = ("{queued.heading}: {queued.version}", card.stamp.version)
  if queued.heading == "Comment" { return as_written }
  match card.status {
    :withdrawn(_) | :published(_, _) => none
    :counting_down(_) | :cleared(_) if latest > queued.version => none
    :objected(_) => "Needs your yes: {latest}"
    _ if queued.heading != "Needs your yes" and card.wait is :needs_yes =>
      "Needs your yes: {latest}"
    else => as_written
  }
}

test "whatever becomes of a post while mail is down, its notices are true as they go" (
  is_tip: Bool,
  steps: Steps,
) {
  set_time_limit(5m)
  play(() => {
    (cast, kind) = (Cast.with_tips_after(3), if is_tip { Kind.tip } else { Kind.offer })
    _ = cast.add_reviewer("Bo")
    set_peer("smtp", :down)
    id = cast.send("1", kind)
    var queue: List<Queued> = [queued_for(cast.card(id))]
    for step in steps {
      card = cast.card(id)
      if card.status is :withdrawn(_) | :published(_, _) { break }
      match step {
        :revise => {
          cast.revise(id, content_for("{card.stamp.version + 1}", kind))
          queue.push(queued_for(cast.card(id)))
        }
        :object => cast.object(id, "No")
        :approve => if card.status is not :cleared(_) { cast.approve(id) }
        :ask_for_yes => {
          cast.agency.send(Server.waits.require_yes(id))
          if card.status is :counting_down(_) { queue.push(queued_for(cast.card(id))) }
        }
        :comment => {
          cast.agency.send(Server.posts.comment(id, "Hm"))
          queue.push(Queued { heading: "Comment", version: card.stamp.version })
        }
        :publish => if card.status is :cleared(_) { cast.publish(id) }
        :withdraw => cast.withdraw(id)
      }

      for edit queued in queue {
        if expected_subject(queued, cast.card(id)) is none { queued.was_out_of_date = true }
      }
    }

    since = checkpoint()
    set_peer("smtp", :ok)
    wait(2m)
    (card, mailed) = (cast.card(id), subjects(mail_since(since, to: "bo")))
    allowed = queue.filter_map(it => expected_subject(it, card))
    owed = queue.filter(it => not it.was_out_of_date).filter_map(it => expected_subject(it, card))
    for subject in mailed + allowed {
      count = mailed.count(it => it == subject)
      expect owed.count(it => it == subject) <= count <= allowed.count(it => it == subject)
    }
  })
}
