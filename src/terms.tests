// Reviewers are told when someone else changes their terms.
import server/scenarios { Checkpoint, checkpoint, wait }
import ./answers
import ./cast { Cast, reviewer_for }
import ./main { play }
import ./policies { set_wait }
import ./waits

with scenarios

// Returns a checkpoint once all of the earlier mail has gone.
fn from_now() -> Checkpoint {
  wait(5s)
  checkpoint()
}

// Each mail, as its reader's name and its subject.
fn mail_since(since: Checkpoint) -> List<Text> {
  wait(5s)
  mails = since.outgoing_calls("MAIL")
  mails.map(it => "{it.header("to").cut('@').0.replace("<", "")}: {it.header("subject")}").sorted()
}

test "a reviewer hears when a colleague lifts their objections or shortens a rule" {
  play(() => {
    cast = Cast.with_tips_after(3)
    (bo, id) = (reviewer_for(cast.agency, cast.fern, "Bo"), cast.send("Rye"))
    for reason in ["Too salty", "Too dark"] { cast.object(id, reason) }
    bo.send(Server.answers.object(id, 1, "Too dear"))

    var since = from_now()
    bo.send(Server.answers.approve(cast.seen(id)))
    expect mail_since(since) == ["ann: Objection lifted: Rye"]
    lifted = since.outgoing_calls("MAIL")[0]
    expect lifted.contains("Bo (bo@example.com) has approved this post")
    expect lifted.contains("All about Rye.") and lifted.contains("https://app.example/posts/{id}")

    since = from_now()
    set_wait(bo, cast.fern, :offer, :silence(1))
    expect mail_since(since) == ["ann: A shorter wait: Offers"]
    expect since.outgoing_calls("MAIL")[0].body.lines()[..4] == [
      "Bo (bo@example.com) has shortened Fern Bakery's rule for offers.",
      "",
      "Old rule: Needs a yes",
      "New rule: 1 day of silence",
    ]

    since = from_now()
    set_wait(bo, cast.fern, :tip, :silence(5))
    expect mail_since(since).is_empty()
  })
}

test "each reviewer hears once when the agency asks for a yes, unless they've given it" {
  play(() => {
    cast = Cast.with_tips_after(3)
    _ = reviewer_for(cast.agency, cast.fern, "Bo")
    (waiting, approved) = (cast.send("Rye"), cast.send("Spelt"))
    cast.approve(approved)

    var since = from_now()
    cast.agency.send(Server.waits.require_yes(waiting))
    expect mail_since(since) == ["ann: Needs your yes: Rye", "bo: Needs your yes: Rye"]

    since = from_now()
    for id in [waiting, copy approved] { cast.agency.send(Server.waits.require_yes(id)) }
    expect mail_since(since).is_empty()
    expect cast.card(approved).status is :cleared(:yes(_))
  })
}
