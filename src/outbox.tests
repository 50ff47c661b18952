// The mail queue keeps trying, and finds each notice a reader.
import server/scenarios { checkpoint, kill, last_as_reply, move_clock, set_peer, start, wait }
import ./answers
import ./main { play }
import ./people
import ./posts
import ./roles { Role }
import ./writing
import ./helpers/accounts { add_staff }
import ./helpers/cast { Cast }
import ./helpers/mailbox { mail_since }
import ./helpers/samples { content_for }

with scenarios

test "a notice outlasts an outage and a restart, but doesn't go to someone who has left" {
  play(() => {
    cast = Cast()
    _ = cast.add_reviewer("Bo")
    set_peer("smtp", :down)
    _ = cast.send("Rye")
    cast.set_disabled("Bo", true)
    kill()
    since = checkpoint()
    set_peer("smtp", :ok)
    start([])
    wait(2m)
    expect last_as_reply(mail_since(since, to: "ann")).contains("All about Rye.")
    expect mail_since(since).size == 1
  })
}

test "no title can keep a client from being told" {
  play(() => {
    (cast, since) = (Cast(), checkpoint())
    _ = cast.send(each("Rye\r\nBcc: mal@example.com", "Rye\u{0}\u{7f}", "Rågbröd 🍞"))
    expect last_as_reply(mail_since(since, to: "ann"))
      .header("subject")
      .starts_with("Needs your yes: R")
    expect mail_since(since).size == 1
  })
}

test "a client is told of a post even if mail was down for over three days" {
  play(() => {
    cast = Cast.with_tips_after(30)
    set_peer("smtp", :down)
    _ = cast.send("Rye")
    wait(80h)
    since = checkpoint()
    set_peer("smtp", :ok)
    wait(15m)
    expect mail_since(since, to: "ann").size == 1
  })
}

test "a notice is tried for the whole of the longest wait, however the relay fails" {
  set_time_limit(2m)
  play(() => {
    cast = Cast.with_tips_after(90)
    set_peer("smtp", each(:down, :drop, :stall, :status(451), :status(550), :status(554)))
    _ = cast.send("Rye")
    wait(5m)
    move_clock(24h * 89)
    wait(15m)
    since = checkpoint()
    set_peer("smtp", :ok)
    wait(15m)
    expect mail_since(since, to: "ann").size == 1
  })
}

test "the agency hears of an objection to a post whose writer has left" {
  play(() => {
    (cast, (sam, sam_id)) = (Cast(), add_staff("sam"))
    id = sam.send(Server.writing.send(cast.client_id, content_for("Rye")))
    cast.agency.send(Server.people.set_disabled(sam_id, true))
    since = checkpoint()
    cast.object(id, "Too salty")
    expect last_as_reply(mail_since(since, to: "admin")).contains("Too salty")
  })
}

test "what a client says reaches the writer, or else the admins, and no outsider" {
  play(() => {
    (cast, (sam, sam_id)) = (Cast(), add_staff("sam", each(Role.staff, Role.admin)))
    (_, _, (_, gone_id)) = (add_staff("kim", :admin), add_staff("lee"), add_staff("gone", :admin))
    cast.agency.send(Server.people.set_disabled(gone_id, true))
    cast.agency.send(Server.people.invite("Typo", "typo@example.com", :admin))
    id = sam.send(Server.writing.send(cast.client_id, content_for("Rye")))
    wait(5s)

    leaves = each("never", "first", "before the mail goes")
    set_peer("smtp", :down)
    if leaves == "first" { cast.agency.send(Server.people.set_disabled(sam_id, true)) }
    cast.reviewer.send(each(Server.answers.object(id, 1, "No"), Server.posts.comment(id, "Hm")))
    wait(5s)
    if leaves != "never" { cast.agency.send(Server.people.set_disabled(sam_id, true)) }
    since = checkpoint()
    set_peer("smtp", :ok)
    wait(2m)
    told: List<Text> = if leaves == "never" { ["sam"] } else { ["admin", "kim"] }
    for name in told { expect mail_since(since, to: name).size == 1 }

    expect mail_since(since).size == told.size
  })
}
