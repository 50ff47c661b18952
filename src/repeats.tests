// A text that the client has objected to can't clear on silence as another post.
import calls { Edit }
import server/scenarios { checkpoint, move_clock, wait }
import ../share/content { Body, Content }
import ./cast { Cast, reviewer_for }
import ./clients
import ./drafts
import ./main { play }
import ./policies { set_wait }
import ./post { content_for }
import ./writing

with scenarios

const month: Body = "Rye keeps for a month."
const week: Body = "Rye keeps for a week."

fn tip_saying(body: Body) -> Content { Content { ..content_for("Rye"), body } }

fn send_tip(cast: Cast, body: Body) -> Text {
  id = cast.agency.send(Server.writing.send(cast.fern, tip_saying(body)))
  wait(1s)
  id
}

fn counts_down(cast: Cast, id: Str) -> Bool {
  card = cast.card(id)
  card.status == :counting_down(card.written.at + 72h)
}

test "the text of a withdrawn post that was objected to needs a yes, from that client alone" {
  play(() => {
    cast = Cast.with_tips_after(3)
    Cast { agency, fern, .. } = cast
    first = send_tip(cast, month)
    cast.object(first, "Not true")
    cast.withdraw(first)

    since = checkpoint()
    again = Content { ..tip_saying(" rye keeps  for a MONTH."), title: "Loaves", channel: :blog }
    id = if each(true, false) {
      agency.send(Server.writing.send(fern, again))
    } else {
      draft_id = agency.send(Server.drafts.add(fern, again))
      _ = agency.send(Server.drafts.send(draft_id, Edit.of(again, again)))
      draft_id
    }

    wait(5s)
    expect cast.card(id).status is :needs_yes
    expect since.outgoing_calls("MAIL ann@example.com").map(it => it.header("subject"))
      == ["Needs your yes: Loaves"]
    expect counts_down(cast, send_tip(cast, week))

    tern = agency.send(Server.clients.add("Tern Cycles"))
    other = Cast { ..cast, ann: reviewer_for(agency, tern, "Tom"), fern: tern }
    set_wait(other.ann, tern, :tip, :silence(3))
    expect counts_down(other, send_tip(other, month))

    move_clock(73h)
    expect cast.publish(id) fails e and e.message.contains("needs the client's yes")
  })
}

test "any version of an objected post is caught, and lifting the objection undoes nothing" {
  play(() => {
    cast = Cast.with_tips_after(3)
    (a, b) = (send_tip(cast, month), cast.send("Spelt"))
    cast.object(a, "Not true")
    cast.revise(a, tip_saying(week))
    expect counts_down(cast, b)
    cast.revise(b, tip_saying(month))
    c = send_tip(cast, week)
    for id in [copy b, copy c] { expect cast.card(id).status is :needs_yes }

    cast.approve(a)
    for id in [b, c] { expect cast.card(id).status is :needs_yes }
    for body in [month, week] { expect counts_down(cast, send_tip(cast, body)) }
  })
}
