// Approving a whole group of posts at once.
import calls { Edit }
import random
import tasks
import test_server
import test_tabs { BrowserTab, becomes_true, css }
import server/scenarios { anonymous, checkpoint, move_clock, set_peer, wait }
import ../share/content { Content }
import ../share/picture { Pictures }
import ./answers { Obstacle }
import ./main { play }
import ./posts
import ./writing
import ./helpers/cast { Cast }
import ./helpers/mailbox { mail_since }
import ./helpers/samples { content_for, file_a, file_b }
import ./helpers/screens { addresses, shown, verdict }

with scenarios

fn send_offers(cast: Cast, titles: [Str]) -> List<Text> {
  titles.map(title => cast.send(title, :offer))
}

// Who gave each yes in a post's history.
fn approvers(cast: Cast, id: Str) -> List<Text> {
  history = cast.agency.send(Server.posts.one(id)).history
  history.filter(entry => entry.event is :approved(_)).map(entry => entry.by.name)
}

fn fill_history(cast: Cast, id: Str, size: Int = 300) {
  for _ in cast.agency.send(Server.posts.one(id)).history.size..size {
    cast.agency.send(Server.posts.comment(id, "Hm"))
  }
}

test "only the client's own reviewers approve all, and a stranger's post stops the whole call" {
  play(() => {
    cast = Cast()
    tern = cast.for_tern(tips_after: 3)
    ids = send_offers(tern, ["Bells"]) + send_offers(cast, ["Rye"])
    approving = Server.answers.approve_all(cast.stamps(ids))
    expect cast.agency.send(approving) fails e and e.message == "Only the client can do that."
    expect anonymous().send(approving) fails e and e.kind is :signed_out
    expect tern.reviewer.send(approving) fails e and e.kind is :not_found
    expect cast.reviewer.send(approving) fails e and e.kind is :not_found
    expect ids.all(id => cast.card(id).status is :needs_yes and approvers(cast, id).is_empty())
  })
}

test "a post that can't be approved is left as it was, and the others are approved" {
  play(() => {
    cast = Cast()
    ids = send_offers(cast, ["Rye", "Spelt", "Oats"])
    (stamps, odd) = (cast.stamps(ids), ids[1])
    obstacle = each(0..Obstacle.all.size)
    match Obstacle.all[obstacle] {
      :published => {
        cast.approve(odd)
        cast.publish(odd)
      }
      :withdrawn => cast.withdraw(odd)
      :objected => cast.object(odd, "Too salty")
      :edited => cast.revise(odd, content_for("Barley", :offer))
      :already_approved => cast.approve(odd)
      :history_full => fill_history(cast, odd)
    }

    before = cast.agency.send(Server.posts.one(odd))
    expect cast.reviewer.send(Server.answers.approve_all(stamps))
      == [none, Obstacle.all[obstacle], none]
    expect cast.agency.send(Server.posts.one(odd)) == before
    expect approvers(cast, ids[0]) == ["Ann"] and approvers(cast, ids[2]) == ["Ann"]
  })
}

test "a yes can be a history's 300th entry" {
  play(() => {
    cast = Cast()
    id = cast.send("Rye")
    fill_history(cast, id, 299)
    expect cast.approve_all([id]) == [none] and approvers(cast, id) == ["Ann"]
  })
}

test "approving all lifts no objection, even one that the page sends back" {
  play(() => {
    cast = Cast()
    id = cast.send("Rye")
    cast.object(id, "Too salty")
    if each(false, true) { cast.revise(id, content_for("Spelt")) }
    expect cast.approve_all([id]) == [:objected] and cast.card(id).status is :objected([_])
  })
}

test "a post that's listed twice, or sent again, gets one yes" {
  play(() => {
    cast = Cast()
    id = cast.send("Rye")
    again = Server.answers.approve_all(cast.stamps([id, id]))
    expect cast.reviewer.send(again) == [none, :already_approved]
    expect cast.reviewer.send(again) == [:already_approved, :already_approved]
    cast.object(id, "On second thoughts")
    expect cast.reviewer.send(again) == [:objected, :objected]
    expect approvers(cast, id) == ["Ann"] and cast.approve_all([]).is_empty()
  })
}

test "a tip that silence has just cleared still gets the yes" {
  play(() => {
    cast = Cast.with_tips_after(3)
    id = cast.send("Rye")
    stamps = cast.stamps([id])
    move_clock(73h)
    expect cast.reviewer.send(Server.answers.approve_all(stamps)) == [none]
    expect cast.card(id).status is :cleared(:yes(by)) and by.name == "Ann"
  })
}

test "when two reviewers approve all as the agency edits, no post gets two yeses or a blind one" {
  play(() => {
    cast = Cast()
    (bo, ids) = (cast.add_reviewer("Bo"), send_offers(cast, ["Rye", "Spelt"]))
    approving = Server.answers.approve_all(cast.stamps(ids))
    change = Edit.of(content_for("Spelt", :offer), content_for("Oats", :offer))
    (anns, (bos, _)) = simulate(
      only: [],
      () => tasks.all(
        () => cast.reviewer.send(approving),
        () => tasks.all(
          () => bo.send(approving),
          () => cast.agency.send(Server.writing.revise(ids[1], change)),
        ),
      ),
    )

    for i, id in ids {
      told = [("Ann", anns[i]), ("Bo", bos[i])].filter(it => it.1 is none).map(it => Text(it.0))
      expect approvers(cast, id) == told and told.size <= 1
    }

    expect cast.card(ids[0]).status is :cleared(_) and cast.card(ids[1]).status is :needs_yes
  })
}

test "each yes is saved once, even if the server crashes or its disk fails" {
  set_time_limit(120s)
  play(() => {
    cast = Cast()
    ids = send_offers(cast, ["Rye", "Spelt"])
    ann = cast.reviewer.with_header("idempotency-key", "k1")
    approving = Server.answers.approve_all(cast.stamps(ids))
    _ = simulate(() => ann.post_call(approving))
    expect ann.send(approving) == [none, none]
    expect ids.all(id => approvers(cast, id) == ["Ann"])
  })
}

// ## Through the page

const all_waiting = "Approve all: Waiting for your yes"
const all_counting = "Approve all: Approved unless you object"

fn confirm(tab: BrowserTab, count: Int) {
  expect tab.texts(css("dialog h2")) == ["Approve {count} posts?"]
  tab.click("Approve {count} posts")
}

fn groups(tab: BrowserTab) -> List<Text> { tab.texts(css(".inbox header > *")) }

test "Ann approves the offers that are waiting, and nothing else" with test_tabs {
  play(() => {
    cast = Cast.with_tips_after(3)
    _ = cast.add_reviewer("Bo")
    (offers, tips) =
      (send_offers(cast, ["Rye", "Spelt", "Oats"]), [cast.send("Salt"), cast.send("Yeast")])
    bells = cast.for_tern(tips_after: 3).send("Bells", :offer)
    before = (tips[..] + [copy bells]).map(id => cast.agency.send(Server.posts.one(id)))
    move_clock(1h)
    (tab, since) = (cast.reviewer.open_tab("/"), checkpoint())
    tab.click(all_waiting)
    expect tab.texts(css("dialog li > strong")) == ["Rye", "Spelt", "Oats"]
    confirm(tab, 3)
    expect tab.is_visible("3 posts were approved.") and tab.count(css("dialog")) == 0
    expect groups(tab) == ["Approved unless you object (2)", "Approve all"]
    wait(1m)
    expect mail_since(since).is_empty()

    office = cast.agency.open_tab("/")
    expect office.texts(css(".inbox :is(h3, strong)"))
      == ["Ready to publish (3)", "Rye", "Spelt", "Oats"]
    for id in offers {
      expect cast.agency.send(Server.posts.one(id)).history.size == 2
      office.visit("/posts/{id}")
      expect verdict(office)[1] == "Yes from Ann. Cleared since Mon, Mar 1, 10:00 AM."
    }

    expect (tips[..] + [copy bells]).map(id => cast.agency.send(Server.posts.one(id))) == before
    move_clock(71h)
    for id in tips {
      office.visit("/posts/{id}")
      expect verdict(office)[1] == "3 days of silence. Cleared since Thu, Mar 4, 9:00 AM."
    }

    expect cast.card(bells).status is :needs_yes
  })
}

test "Bo approves the tips that are counting down, and Ann can still object" with test_tabs {
  play(() => {
    cast = Cast.with_tips_after(3)
    bo = cast.add_reviewer("Bo")
    (rye, spelt) = (cast.send("Rye"), cast.send("Spelt"))
    move_clock(24h)
    tab = bo.open_tab("/")
    tab.click(all_counting)
    confirm(tab, 2)
    for id in [copy rye, copy spelt] {
      tab.visit("/posts/{id}")
      expect verdict(tab)[1] == "Yes from Bo. Cleared since Tue, Mar 2, 9:00 AM."
    }

    cast.object(rye, "Too salty")
    move_clock(72h)
    expect cast.publish(rye) fails e and e.message.contains("has objected")
    cast.publish(spelt)
    tab.visit("/record")
    expect tab.texts(css(".title a")) == ["Spelt"] and tab.is_visible("Yes from Bo")
  })
}

test "cancelling changes nothing, and only a reviewer's group of two or more has the button"
    with test_tabs {
  play(() => {
    cast = Cast()
    ids = send_offers(cast, ["Rye", "Spelt"])
    before = ids.map(id => cast.agency.send(Server.posts.one(id)))
    tab = cast.reviewer.open_tab("/")
    tab.click(all_waiting)
    if each(true, false) { tab.click("Cancel") } else { tab.press("escape") }
    expect tab.count(css("dialog")) == 0
    expect ids.map(id => cast.agency.send(Server.posts.one(id))) == before

    tab.click("Rye: Needs a yes")
    tab.click("Approve")
    tab.click("Close")
    expect groups(tab) == ["Waiting for your yes (1)"]
    cast.approve(ids[1])
    expect groups(cast.agency.open_tab("/")) == ["Ready to publish (2)"]

    for id in ids { cast.object(id, "Too salty") }
    expect groups(cast.agency.open_tab("/")) == ["Objections to answer (2)"]
    for i, id in ids { cast.revise(id, content_for("Oats {i}", :offer)) }
    expect groups(cast.reviewer.open_tab("/")) == ["Edited since your objection (2)"]
  })
}

test "a post whose history is full is named, and the others are approved" with test_tabs {
  play(() => {
    cast = Cast()
    ids = send_offers(cast, ["Rye", "Half price", "Oats"])
    fill_history(cast, ids[1])
    tab = cast.reviewer.open_tab("/")
    tab.click(all_waiting)
    confirm(tab, 3)
    wait(1m)
    expect tab.texts(css("dialog :is(h2, li)")) == [
      "2 posts were approved",
      "“Half price” wasn't approved, since its history is full. The agency can send it again.",
    ]

    expect ids.map(id => approvers(cast, id).size) == [1, 0, 1]
    tab.click("“Half price”")
    expect verdict(tab)[0] == "Needs a yes" and tab.count(css("dialog")) == 0
  })
}

// ## Changes, and a bad connection

test "a yes covers only what was asked about, whatever comes while Ann is confirming"
    with test_tabs {
  play(() => {
    cast = Cast()
    bo = cast.add_reviewer("Bo")
    ids = send_offers(cast, ["Rye", "Spelt", "Oats", "Salt", "Yeast", "Bran"])
    tab = cast.reviewer.open_tab("/")
    tab.click(all_waiting)
    if each(false, true) { tab.set_network(:offline) }
    cast.set_pictures(ids[1], [cast.upload(file_a)])
    bo.send(Server.answers.object(ids[2], 1, "Too salty"))
    cast.withdraw(ids[3])
    for id in ids[4..] { bo.send(Server.answers.approve(cast.seen(id))) }
    cast.publish(ids[5])
    late = cast.send("Barley", :offer)
    wait(3s)
    tab.set_network(:ok)
    expect shown(tab, "dialog").is_empty()
    confirm(tab, 6)
    expect tab.texts(css("dialog :is(h2, li)")) == [
      "1 post was approved",
      "“Spelt” wasn't approved, since it was edited after you saw it. Please read it again.",
      "“Oats” wasn't approved, since there's now an objection to it.",
      "“Salt” wasn't approved, since the agency has withdrawn it.",
      "“Yeast” was left out, since it already has a yes.",
      "“Bran” wasn't approved, since it has already been published.",
    ]

    expect ids.map(id => approvers(cast, id).join("")) == ["Ann", "", "", "", "Bo", "Bo"]
    expect cast.card(late).status is :needs_yes and cast.card(ids[2]).status is :objected([_])
  })
}

test "the question shows each version in full, with the latest edit first" with test_tabs {
  play(() => {
    cast = Cast()
    ids = send_offers(cast, ["Rye", "Spelt", "Oats"])
    tab = cast.reviewer.open_tab("/")
    pictures: Pictures = [cast.upload(file_a), cast.upload(file_b)]
    cast.revise(ids[1], Content { ..content_for("Spelt", :offer), body: "Now free." })
    cast.set_pictures(ids[2], pictures)
    wait(3s)
    tab.click(all_waiting)
    expect tab.is_visible("2 have been edited.") and shown(tab, "dialog") == addresses(pictures)
    expect tab.texts(css("dialog li > :is(strong, .warning, p)")) == [
      "Oats", "Version 2, edited Mon, Mar 1, 9:00 AM", "All about Oats.",
      "Spelt", "Version 2, edited Mon, Mar 1, 9:00 AM", "Now free.",
      "Rye", "All about Rye.",
    ]

    confirm(tab, 3)
    expect tab.is_visible("3 posts were approved.")
  })
}

test "the question says if a post repeats one that was objected to" with test_tabs {
  play(() => {
    cast = Cast.with_tips_after(3)
    cast.object(cast.send("Rye"), "Too salty")
    _ = (cast.send("Rye"), cast.send("Spelt", :offer))
    tab = cast.reviewer.open_tab("/")
    tab.click(all_waiting)
    expect tab.texts(css("dialog .warning"))
      == ["It needs a yes, since this post has repeated the text of another that was objected to."]
  })
}

test "on a phone, what a colleague turned down is the first of twenty offers" with test_tabs {
  set_time_limit(120s)
  play(() => {
    cast = Cast()
    (bo, first) = (cast.add_reviewer("Bo"), cast.send("Half price", :offer))
    bo.send(Server.answers.object(first, 1, "We can't afford it"))
    cast.withdraw(first)
    var ids = List.filled_by(19, i => cast.send("Offer {i}", :offer))
    cast.revise(ids[7], content_for("Edited offer", :offer))
    ids.push(cast.send("Half price", :offer))

    tab = cast.reviewer.open_tab("/")
    tab.resize(390, 667)
    tab.click(all_waiting)
    expect tab.texts(css("dialog li > strong"))[..3] == ["Half price", "Edited offer", "Offer 0"]
    expect tab.texts(css("dialog > p strong"))
      == ["1 post repeats one that was objected to.", "1 has been edited."]
    warning = css("dialog li:first-child .warning")
    expect tab.texts(warning)
      == ["It needs a yes, since this post has repeated the text of another that was objected to."]

    (top, list) = (tab.bounding_box(css("dialog > p")), tab.bounding_box(css("dialog ul")))
    box = tab.bounding_box(warning)
    expect top.y >= 0.0 and box.y >= list.y and box.y + box.height <= list.y + list.height
    expect list.y + list.height <= 667.0
    tab.screenshot("approve-all-repeat")
    confirm(tab, 20)
    expect ids.all(id => cast.card(id).status is :cleared(:yes(_)))
  })
}

// Why a post is waiting for a yes.
type Cause = offer | nobody_told | objected_text | objected_picture

data Waiting { cause: Cause, is_edited: Bool }

// A group with a picture needs Chromium, which takes seconds.
type FirstSeeds = u8 where it < 16

fn draw_group(seed: FirstSeeds) -> List<Waiting> {
  var rng = random.new(seed), group = List<Waiting>()
  for _ in 0..2 + rng.below(7) {
    group.push(Waiting {
      cause: Cause.all[rng.below(Cause.all.size)],
      is_edited: rng.below(2) == 0,
    })
  }

  group
}

test "the question counts repeats and edits at its top, and lists them in that order" (
  seed: FirstSeeds,
) with test_tabs {
  set_time_limit(5m)
  play(() => {
    cast = Cast.with_tips_after(3)
    (group, picture) = (draw_group(seed), cast.upload(file_a))
    cast.object(cast.send_with("Half price", [picture]), "No")
    set_peer("smtp", :down)
    var repeats = Set<Text>(), edits = Set<Text>()
    for i, waiting in group {
      var content = content_for("Post {i}", if waiting.cause is :offer { :offer } else { :tip })
      if waiting.cause is :objected_text { content.body = "All about half price." }
      if waiting.cause is :objected_picture { content.pictures = [picture] }
      if waiting.cause is :objected_text | :objected_picture { repeats.add(content.title) }
      id = cast.agency.send(Server.writing.send(cast.client_id, content))
      if waiting.is_edited {
        cast.revise(id, Content { ..content, channel: :blog })
        edits.add(content.title)
      }
    }

    move_clock(13h)
    tab = cast.reviewer.open_tab("/")
    tab.click(all_waiting)
    titles = tab.texts(css("dialog li > strong"))
    expect titles.sorted() == List.filled_by(group.size, i => "Post {i}")
    expect Set.of(titles[..repeats.size]) == repeats
    rest = titles[repeats.size..]
    expect rest[..rest.count(it => edits.has(it))].all(it => edits.has(it))

    var counts = List<Text>()
    if repeats.size == 1 { counts.push("1 post repeats one that was objected to.") }
    if repeats.size > 1 {
      counts.push("{repeats.size} posts repeat ones that were objected to.")
    }

    if edits.size > 0 {
      counts.push("{edits.size.with_noun("has", "have")} been edited.")
    }

    expect tab.texts(css("dialog > p strong")) == counts
    confirm(tab, group.size)
    expect tab.is_visible("{group.size} posts were approved.")
  })
}

fn claims_success(tab: BrowserTab) -> Bool { tab.has_text(css("body"), "were approved") }

test "if the reply is lost, each post gets one yes, whether or not Ann tries again" with test_tabs {
  set_time_limit(120s)
  play(() => {
    cast = Cast()
    ids = send_offers(cast, ["Rye", "Spelt", "Oats"])
    (tab, phone) = (cast.reviewer.open_tab("/"), cast.reviewer.open_tab("/"))
    phone.click(all_waiting)
    tab.click(all_waiting)
    tab.set_network(:lost_reply(test_server.every_time), only: each("/_calls/answers/", "/_calls/"))
    confirm(tab, 3)
    expect ids.all(id => approvers(cast, id) == ["Ann"])
    expect not becomes_true(each(5s, 2m), () => claims_success(tab))

    tab.set_network(:ok)
    wait(1m)
    if each(false, true) {
      confirm(phone, 3)
      expect phone.is_visible("0 posts were approved")
        and phone.is_visible("“Rye” was left out, since it already has a yes.")
    }

    expect ids.all(id => approvers(cast, id) == ["Ann"])
    expect tab.is_visible("Nothing is waiting for you.")
  })
}

test "Ann is told the true count after a hiccup, even on another screen" with test_tabs {
  play(() => {
    cast = Cast()
    ids = send_offers(cast, ["Rye", "Spelt", "Oats"])
    tab = cast.reviewer.open_tab("/")
    tab.click(all_waiting)
    cast.withdraw(ids[2])
    tab.set_network(each(:lost_request(2), :lost_reply(2), :late_request(5s), :repeat(5s)))
    confirm(tab, 3)
    if tab.count(css("dialog")) == 0 and each(false, true) { tab.click("Record") }
    wait(45s)
    expect tab.texts(css("dialog h2")) == ["2 posts were approved"]
    expect ids.map(id => approvers(cast, id).size) == [1, 1, 0]
  })
}

test "after a long outage, Ann is still told which post was left out" with test_tabs {
  play(() => {
    cast = Cast()
    ids = send_offers(cast, ["Rye", "Spelt"])
    tab = cast.reviewer.open_tab("/")
    tab.click(all_waiting)
    cast.withdraw(ids[1])
    tab.set_network(:lost_reply(test_server.every_time), only: "/_calls/")
    confirm(tab, 2)
    wait(2m)
    expect tab.has_text(css("body"), "may not have been saved") and tab.is_disabled(all_waiting)
    tab.set_network(:ok)
    wait(20s)
    expect tab.texts(css("dialog :is(h2, li)"))
      == ["1 post was approved", "“Spelt” wasn't approved, since the agency has withdrawn it."]
  })
}

test "while Ann is offline nothing is approved, and she can try again" with test_tabs {
  play(() => {
    cast = Cast()
    ids = send_offers(cast, ["Rye", "Spelt"])
    tab = cast.reviewer.open_tab("/")
    tab.click(all_waiting)
    tab.set_network(:offline)
    confirm(tab, 2)
    expect not becomes_true(2m, () => claims_success(tab))
    expect tab.is_visible("The server can't be reached. Please try again.")
    tab.set_network(:ok)
    wait(1m)
    expect ids.all(id => approvers(cast, id).is_empty())
    tab.click(all_waiting)
    confirm(tab, 2)
    expect claims_success(tab) and ids.all(id => approvers(cast, id) == ["Ann"])
  })
}

test "sixty offers in three months are approved at once on a phone" with test_tabs {
  set_time_limit(120s)
  play(() => {
    cast = Cast()
    ids = List.filled_by(60, i => {
      title = if i == 0 { "W".repeat(80) } else { "Offer {i}" }
      cast.send(title, :offer, "2027-0{3 + i / 20}-{10 + i % 20}")
    })

    tab = cast.reviewer.open_tab("/")
    tab.resize(390, 800)
    expect not tab.overflows_horizontally(css("html, .inbox"))
    tab.screenshot("approve-all-inbox")
    tab.click(all_waiting)
    expect not tab.overflows_horizontally(css("html, dialog, dialog ul"))
    for part in [css("dialog h2"), css("dialog ul"), "Cancel", "Approve 60 posts"] {
      box = tab.bounding_box(part)
      expect box.x >= 0.0 and box.x + box.width <= 390.0
      expect box.y >= 0.0 and box.y + box.height <= 800.0
    }

    tab.screenshot("approve-all-question")
    confirm(tab, 60)
    expect tab.is_visible("60 posts were approved.")
    expect ids.all(id => cast.card(id).status is :cleared(:yes(_)))
  })
}
