// A text or a picture that the client has objected to can't clear on silence as another post.
import calls { Edit }
import tasks
import test_tabs { css }
import server/scenarios { checkpoint, move_clock, wait }
import ../share/content { Body, Content }
import ./answers
import ./drafts
import ./lists
import ./main { play }
import ./writing
import ./helpers/cast { Cast }
import ./helpers/mailbox { mail_since, subjects }
import ./helpers/samples { content_for, file_a, file_b, file_c }
import ./helpers/screens { add_pictures, editor_at, forecast, new_tip, verdict }

with scenarios

const month: Body = "Rye keeps for a month."
const week: Body = "Rye keeps for a week."

fn tip_saying(body: Body) -> Content { Content { ..content_for("Rye"), body } }

fn counts_down(cast: Cast, id: Str) -> Bool {
  card = cast.card(id)
  card.status == :counting_down(card.written.at + 72h)
}

test "the text of a withdrawn post that was objected to needs a yes, from that client alone" {
  play(() => {
    cast = Cast.with_tips_after(3)
    Cast { agency, client_id: fern, .. } = cast
    first = cast.send_content(tip_saying(month))
    cast.object(first, "Not true")
    cast.withdraw(first)

    since = checkpoint()
    again = Content { ..tip_saying(" rye keeps  for a MONTH."), title: "Loaves", channel: :blog }
    id = if each(true, false) {
      agency.send(Server.writing.send(fern, again))
    } else {
      draft_id = agency.send(Server.drafts.add(fern, again))
      _ = agency.send(Server.drafts.send(draft_id, Edit.of(again, again)))
      draft_id
    }

    expect cast.card(id).status is :needs_yes
    expect subjects(mail_since(since, to: "ann")) == ["Needs your yes: Loaves"]
    expect counts_down(cast, cast.send_content(tip_saying(week)))

    tern = cast.for_tern(tips_after: 3)
    expect counts_down(tern, tern.send_content(tip_saying(month)))

    move_clock(73h)
    expect cast.publish(id) fails e and e.message.contains("needs the client's yes")
  })
}

test "any version of an objected post is caught, and lifting the objection undoes nothing" {
  play(() => {
    cast = Cast.with_tips_after(3)
    (a, b) = (cast.send_content(tip_saying(month)), cast.send("Spelt"))
    cast.object(a, "Not true")
    cast.revise(a, tip_saying(week))
    expect counts_down(cast, b)
    cast.revise(b, tip_saying(month))
    c = cast.send_content(tip_saying(week))
    for id in [copy b, copy c] { expect cast.card(id).status is :needs_yes }

    cast.approve(a)
    for id in [b, c] { expect cast.card(id).status is :needs_yes }
    for body in [month, week] {
      expect counts_down(cast, cast.send_content(tip_saying(body)))
    }
  })
}

test "a copy that was sent before the objection is only caught once it's edited" with test_tabs {
  play(() => {
    cast = Cast.with_tips_after(3)
    (first, second) = (cast.send_content(tip_saying(month)), cast.send_content(tip_saying(month)))
    cast.object(first, "Not true")
    expect counts_down(cast, second)
    cast.revise(second, Content { ..tip_saying(month), title: "Loaves" })

    // A later text of its own doesn't bring silence back, or take away the reason.
    if each(false, true) { cast.revise(second, tip_saying(week)) }
    for reader in [copy cast.reviewer, copy cast.agency] {
      expect verdict(reader.open_tab("/posts/{second}")) == [
        "Needs a yes",
        "This post waits for a yes from Fern Bakery, however long that takes.",
        "Silence doesn't count, since this post has repeated the text of another that was objected to.",
      ]
    }
  })
}

test "a post doesn't repeat itself, so silence counts again once its objection is lifted" {
  play(() => {
    cast = Cast.with_tips_after(3)
    id = cast.send_content(tip_saying(month))
    cast.object(id, "Wrong title")
    cast.revise(id, Content { ..tip_saying(month), title: "Loaves" })
    cast.approve(id)
    cast.revise(id, tip_saying(month))
    expect counts_down(cast, id)
  })
}

test "a copy that races an objection needs a yes just if it came second" {
  play(() => {
    cast = Cast.with_tips_after(3)
    first = cast.send_content(tip_saying(month))
    (objecting, sending) = simulate(
      only: [],
      () => tasks.all(
        () => cast.reviewer.post_call(Server.answers.object(first, 1, "Not true")),
        () => cast.agency.post_call(Server.writing.send(cast.client_id, tip_saying(month))),
      ),
    )

    expect objecting.status() == 200 and sending.status() == 200
    expect cast.reviewer.send(Server.lists.in_progress()) is [original, second]
      and original.status is :objected([objection])
      and (second.status is :needs_yes) == (objection.id < second.id)
  })
}

test "an objected text needs a yes in Turkish capitals" with test_tabs {
  play(() => {
    cast = Cast.with_tips_after(3)
    for body in ["Büyük indirim", "Sıcak ekmek"] {
      cast.object(cast.send_content(tip_saying(body)), "No")
    }

    repeats = ["BÜYÜK İNDİRİM", "SICAK EKMEK"].map(body => {
      tab = cast.agency.open_tab("/new?client={cast.client_id}")
      tab.type("Text", body)
      expect tab.is_visible("It repeats the text of another post that they've objected to.")
      cast.send_content(tip_saying(body))
    })

    other = cast.send_content(tip_saying("Küçük indirim"))
    move_clock(96h)
    for id in repeats { expect cast.card(id).status is :needs_yes }
    expect cast.card(other).status == :cleared(:silence(3, cast.card(other).written.at + 72h))
  })
}

// ## Pictures

test "any picture of a withdrawn post that was objected to needs a yes, from that client alone"
    with test_tabs {
  play(() => {
    cast = Cast.with_tips_after(3)
    (a, b, c) = (cast.upload(file_a), cast.upload(file_b), cast.upload(file_c))
    first = cast.send_with("Rye", [a])
    cast.object(first, "Not our loaf")
    cast.set_pictures(first, [b])
    cast.withdraw(first)

    again = cast.send_with("Spelt", [c, cast.upload(file_a, "Described afresh")])
    for reader in [copy cast.reviewer, copy cast.agency] {
      expect verdict(reader.open_tab("/posts/{again}")) == [
        "Needs a yes",
        "This post waits for a yes from Fern Bakery, however long that takes.",
        "Silence doesn't count, since this post has repeated a picture from another that was objected to.",
      ]
    }

    with_b = Content { ..content_for("Oats"), pictures: [b] }
    drafted = cast.agency.send(Server.drafts.add(cast.client_id, with_b))
    _ = cast.agency.send(Server.drafts.send(drafted, Edit.of(with_b, with_b)))
    expect cast.card(drafted).status is :needs_yes
    expect counts_down(cast, cast.send_with("Barley", [c]))
    tern = cast.for_tern(tips_after: 3)
    expect counts_down(tern, tern.send_with("Bells", [a]))

    move_clock(73h)
    expect cast.publish(again) fails e and e.message.contains("needs the client's yes")
  })
}

test "an edit that repeats a picture needs a yes, even once the objection is lifted" {
  play(() => {
    cast = Cast.with_tips_after(3)
    a = cast.upload(file_a)
    (first, earlier, edited) =
      (cast.send_with("Rye", [a]), cast.send_with("Oats", [a]), cast.send("Spelt"))
    cast.object(first, "Not our loaf")
    cast.set_pictures(edited, [a])
    cast.set_pictures(first, [a, a])
    cast.approve(first)
    expect cast.card(edited).status is :needs_yes
    cast.set_pictures(edited, [])
    expect cast.card(edited).status is :needs_yes

    // None of these was sent while another post's objection stood.
    cast.set_pictures(first, [a])
    for id in [first, earlier, cast.send_with("Barley", [a])] { expect counts_down(cast, id) }
  })
}

// ## The editor's warning

const clears_on_thursday: List<Text> = [
  "If you send it now, silence clears it on Thu, Mar 4, 9:00 AM.",
]

fn warning_of(repeated: Str) -> List<Text> {
  [
    "This post will need a yes from Fern Bakery.",
    "It repeats {repeated} of another post that they've objected to.",
  ]
}

test "the editor warns of a repeated picture or text, in place of a deadline" with test_tabs {
  play(() => {
    cast = Cast.with_tips_after(3)
    _ = cast.for_tern(tips_after: 3)
    first = cast.send_with("Oats", [cast.upload(file_a)])
    cast.object(first, "Not our loaf")
    cast.set_pictures(first, [cast.upload(file_b)])
    cast.withdraw(first)

    tab = new_tip(cast)
    add_pictures(tab, ["C"])
    expect forecast(tab) == clears_on_thursday
    add_pictures(tab, ["A"])
    expect forecast(tab) == warning_of("a picture")
      and tab.texts(css(".kinds small"))[0] == "Needs a yes"
    tab.type("Client", "For Tern Cycles")
    expect forecast(tab) == clears_on_thursday
    tab.type("Client", "For Fern Bakery")
    tab.click("Save draft")
    expect forecast(tab) == warning_of("a picture")

    for number in [2, 1] { tab.click("Remove picture {number}") }
    expect forecast(tab) == clears_on_thursday
    tab.type("Text", "all about  OATS.")
    expect forecast(tab) == warning_of("the text")
  })
}

test "the editor of a sent post warns of other posts' objections, and not of its own"
    with test_tabs {
  play(() => {
    cast = Cast.with_tips_after(3)
    (first, second) = (cast.send_with("Oats", [cast.upload(file_a)]), cast.send("Rye"))
    cast.object(first, "Not our loaf")
    expect forecast(editor_at(cast, "/posts/{first}/edit"))
      == ["This post will need a yes from Fern Bakery."]

    tab = editor_at(cast, "/posts/{second}/edit")
    expect forecast(tab) == clears_on_thursday
    add_pictures(tab, ["A"])
    expect forecast(tab) == warning_of("a picture")
  })
}

test "the editor forecasts no deadline for a text that it couldn't check" with test_tabs {
  play(() => {
    cast = Cast.with_tips_after(3)
    cast.object(cast.send("Oats"), "Not true")
    tab = new_tip(cast)
    tab.set_network(:offline)
    tab.type("Text", "All about Oats.")
    wait(10s)
    expect forecast(tab).is_empty()
    expect tab.is_visible("Can't check just now whether this repeats a post that was objected to.")
    tab.set_network(:ok)
    wait(30s)
    expect forecast(tab) == warning_of("the text")
  })
}

test "an open editor hears of a new objection or rule" with test_tabs {
  play(() => {
    cast = Cast.with_tips_after(3)
    (first, tab) = (cast.send("Oats"), new_tip(cast))
    tab.type("Text", "All about Oats.")
    expect forecast(tab) == clears_on_thursday
    cast.set_wait(:tip, :silence(4))
    wait(3s)
    expect forecast(tab) == ["If you send it now, silence clears it on Fri, Mar 5, 9:00 AM."]
    cast.object(first, "Not true")
    wait(3s)
    expect forecast(tab) == warning_of("the text")
  })
}

test "if both the text and a picture are repeats, the text is named until it's changed"
    with test_tabs {
  play(() => {
    cast = Cast.with_tips_after(3)
    cast.object(cast.send_with("Oats", [cast.upload(file_a)]), "No")
    tab = new_tip(cast)
    tab.type("Text", "All about Oats.")
    add_pictures(tab, ["A"])
    expect forecast(tab) == warning_of("the text")
    tab.click("Send to Fern Bakery")
    expect verdict(tab)[2]
      == "Silence doesn't count, since this post has repeated the text of another that was objected to."

    tab.click("Edit")
    tab.type("Text", "Other words")
    tab.click("Send new version")
    expect verdict(tab) == [
      "Needs a yes",
      "This post waits for a yes from Fern Bakery, however long that takes.",
      "Silence doesn't count, since this post has repeated a picture from another that was objected to.",
    ]
  })
}
