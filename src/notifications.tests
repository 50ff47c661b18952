// Who is mailed about what, and what each mail says.
import server/scenarios {
  Checkpoint, TestClient, checkpoint, kill, last_as_reply, move_clock, set_peer, start, wait,
}
import ./answers
import ./main { play }
import ./posts
import ./waits
import ./helpers/cast { Cast }
import ./helpers/mailbox { mail_since, subjects, summaries }
import ./helpers/samples { content_for, file_a }

with scenarios

test "each of a client's reviewers is told of a post and its deadline, and nobody else is" {
  play(() => {
    cast = Cast.with_tips_after(3)
    _ = cast.add_reviewer("Bo")
    _ = cast.for_tern()
    (since, id) = (checkpoint(), cast.send("Rye"))
    for name in ["ann", "bo"] {
      sent = last_as_reply(mail_since(since, to: name))
      expect sent.header("subject") == "Approved unless you object: Rye"
      expect sent.contains("Unless you object by Thu 4 Mar at 09:00 UTC")
      expect sent.contains("All about Rye.") and sent.contains("https://app.example/posts/{id}")
    }

    expect mail_since(since).size == 2
  })
}

test "each side hears of the other's objections, edits, comments and invitations" {
  play(() => {
    cast = Cast.with_tips_after(3)
    (since, id) = (checkpoint(), cast.send("Rye"))
    cast.object(id, "Too salty")
    expect last_as_reply(mail_since(since, to: "admin")).contains("Too salty")
    cast.revise(id, content_for("Spelt"))
    expect last_as_reply(mail_since(since, to: "ann")).header("subject") == "Needs your yes: Spelt"
    cast.agency.send(Server.posts.comment(id, "Better?"))
    cast.reviewer.send(Server.posts.comment(id, "Much."))
    expect last_as_reply(mail_since(since, to: "ann")).contains("Better?")
      and last_as_reply(mail_since(since, to: "admin")).contains("Much.")
    _ = cast.add_reviewer("Bo")
    expect last_as_reply(mail_since(since, to: "ann")).contains("Admin has invited bo@example.com")
  })
}

test "the agency can't add a reviewer unannounced by disabling the others meanwhile" {
  play(() => {
    cast = Cast()
    Cast { agency, .. } = cast
    (ann_id, since) = (cast.reviewer_id("Ann"), checkpoint())
    agency.send(Server.reviewers.set_disabled(ann_id, true))
    _ = cast.add_reviewer("Mal")
    agency.send(Server.reviewers.set_disabled(ann_id, false))
    expect last_as_reply(mail_since(since, to: "ann")).contains("mal@example.com")
  })
}

test "a reviewer hears of each countdown and colleague, whenever they were disabled" {
  play(() => {
    cast = Cast.with_tips_after(3)
    Cast { agency, client_id: fern, .. } = cast
    (_, ann_id) = (cast.add_reviewer("Bo"), cast.reviewer_id("Ann"))
    tern = cast.add_tern()
    agency.send(Server.reviewers.invite(tern, "Tom", "tom@example.com"))
    since = checkpoint()
    if each(false, true) { set_peer("smtp", :down) }

    var news = List<Text>()
    for i, is_disabled in [each(false, true), each(false, true), each(false, true), false] {
      agency.send(Server.reviewers.set_disabled(ann_id, is_disabled))
      agency.send(Server.reviewers.invite(fern, "New", "new{i}@example.com"))
      news += [cast.send("Rye"), "new{i}@example.com"]
      wait(5s)
    }

    set_peer("smtp", :ok)
    wait(5m)
    heard = mail_since(since, to: "ann")
    for item in news { expect heard.any(it => it.contains(item)) }
    expect not heard.any(it => it.contains("tom@example.com"))
  })
}

test "enabling sends nothing to someone who wasn't disabled, or never accepted" {
  play(() => {
    cast = Cast.with_tips_after(3)
    Cast { agency, client_id: fern, .. } = cast
    _ = cast.send("Rye")
    agency.send(Server.reviewers.invite(fern, "Typo", "typo@example.com"))
    cast.set_disabled("Typo", true)
    wait(5s)
    since = checkpoint()
    for name in ["Ann", "Typo"] { cast.set_disabled(name, false) }

    expect mail_since(since).is_empty()
  })
}

test "each mail that quotes a post counts its pictures, if it has any" {
  play(() => {
    cast = Cast.with_tips_after(3)
    bo = cast.add_reviewer("Bo")
    has_one = each(true, false)
    id = cast.send_with("Rye", if has_one { [cast.upload(file_a)] } else { [] })
    since = checkpoint()
    cast.agency.send(Server.waits.require_yes(id))
    cast.object(id, "No")
    bo.send(Server.answers.approve(cast.seen(id)))
    mails = mail_since(since, to: "ann")
    expect subjects(mails) == ["Needs your yes: Rye", "Objection lifted: Rye"]
    for mail in mails {
      expect if has_one {
        mail.contains("has 1 picture, which")
      } else {
        not mail.contains("picture")
      }
    }
  })
}

// ## When someone else changes a reviewer's terms

// Returns a checkpoint once all of the earlier mail has gone.
fn from_now() -> Checkpoint {
  wait(5s)
  checkpoint()
}

test "a reviewer hears when a colleague lifts their objections or shortens a rule" {
  play(() => {
    cast = Cast.with_tips_after(3)
    (bo, id) = (cast.add_reviewer("Bo"), cast.send("Rye"))
    for reason in ["Too salty", "Too dark"] { cast.object(id, reason) }
    bo.send(Server.answers.object(id, 1, "Too dear"))

    var since = from_now()
    bo.send(Server.answers.approve(cast.seen(id)))
    expect summaries(mail_since(since)) == ["ann: Objection lifted: Rye"]
    lifted = mail_since(since)[0]
    expect lifted.contains("Bo (bo@example.com) has approved this post")
    expect lifted.contains("All about Rye.") and lifted.contains("https://app.example/posts/{id}")

    since = from_now()
    cast.set_wait(:offer, :silence(1), by: bo)
    expect summaries(mail_since(since)) == ["ann: A shorter wait: Offers"]
    expect mail_since(since)[0].body.lines()[..4] == [
      "Bo (bo@example.com) has shortened Fern Bakery's rule for offers.",
      "",
      "Old rule: Needs a yes",
      "New rule: 1 day of silence",
    ]

    since = from_now()
    cast.set_wait(:tip, :silence(5), by: bo)
    expect summaries(mail_since(since)).is_empty()
  })
}

test "each reviewer hears once when the agency asks for a yes, unless they've given it" {
  play(() => {
    cast = Cast.with_tips_after(3)
    _ = cast.add_reviewer("Bo")
    (counting, approved) = (cast.send("Rye"), cast.send("Spelt"))
    cast.approve(approved)

    var since = from_now()
    cast.agency.send(Server.waits.require_yes(counting))
    expect summaries(mail_since(since)) == ["ann: Needs your yes: Rye", "bo: Needs your yes: Rye"]

    since = from_now()
    for id in [counting, copy approved] { cast.agency.send(Server.waits.require_yes(id)) }
    expect summaries(mail_since(since)).is_empty()
    expect cast.card(approved).status is :cleared(:yes(_))
  })
}

// ## Every case of a change to the terms

// Ann, Bo and Cy review for Fern, and Typo never accepted. Tom reviews for another client.
data Team { cast: Cast, bo: TestClient, cy: TestClient }

fn Team.new() -> Team {
  cast = Cast.with_tips_after(3)
  Cast { agency, client_id: fern, .. } = cast
  _ = cast.for_tern()
  agency.send(Server.reviewers.invite(fern, "Typo", "typo@example.com"))
  Team { bo: cast.add_reviewer("Bo"), cy: cast.add_reviewer("Cy"), cast }
}

// The mail that `step` causes. It may have to outlast an outage and a restart.
fn mail_from(step: fn()) -> List<Text> {
  var since = from_now()
  is_delayed = each(false, true)
  if is_delayed { set_peer("smtp", :down, optional: true) }
  step()
  if is_delayed {
    wait(5s)
    kill()
    since = checkpoint()
    set_peer("smtp", :ok)
    start([])
    wait(2m)
  }

  summaries(mail_since(since))
}

test "a yes mails each other reviewer whose objection it lifts, if they can sign in" {
  play(() => {
    team = Team()
    (anns, has_cy_objected, is_cy_disabled) = (each(0, 1, 3), each(true, false), each(true, false))
    id = team.cast.send("Rye")
    team.bo.send(Server.answers.object(id, 1, "No"))
    if has_cy_objected { team.cy.send(Server.answers.object(id, 1, "No")) }
    for _ in 0..anns { team.cast.object(id, "No") }
    if is_cy_disabled { team.cast.set_disabled("Cy", true) }

    var told = List<Text>()
    if anns > 0 { told.push("ann: Objection lifted: Rye") }
    if has_cy_objected and not is_cy_disabled { told.push("cy: Objection lifted: Rye") }
    expect mail_from(() => team.bo.send(Server.answers.approve(team.cast.seen(id)))) == told
  })
}

test "a new rule mails each other reviewer who can sign in, just if it's shorter" {
  play(() => {
    team = Team()
    team.cast.set_disabled("Cy", true)
    shortest_first: List<Wait> = [:silence(2), :silence(3), :needs_yes]
    (from, to) = (each(0..3), each(0..3))
    team.cast.set_wait(:story, shortest_first[from])
    told: List<Text> = if to < from { ["ann: A shorter wait: Stories"] } else { [] }
    expect mail_from(() => team.cast.set_wait(:story, shortest_first[to], by: team.bo)) == told
  })
}

type Standing = counting_down | cleared_by_silence | approved | objected | an_offer | never_told

test "asking for a yes mails each reviewer who can sign in, just if the post rested on silence" {
  play(() => {
    team = Team()
    (cast, standing) = (team.cast, each(Standing.all))
    team.cast.set_disabled("Cy", true)
    if standing is :never_told { set_peer("smtp", :down) }
    id = cast.send("Rye", if standing is :an_offer { :offer } else { :tip })
    match standing {
      :counting_down | :an_offer => {}
      :cleared_by_silence => move_clock(72h)
      :approved => cast.approve(id)
      :objected => cast.object(id, "No")
      :never_told => {
        move_clock(12h)
        set_peer("smtp", :ok)
        wait(15m)
      }
    }

    told: List<Text> = if standing is :counting_down | :cleared_by_silence {
      ["ann: Needs your yes: Rye", "bo: Needs your yes: Rye"]
    } else {
      []
    }

    expect mail_from(() => cast.agency.send(Server.waits.require_yes(id))) == told
  })
}
