import test_tabs { BrowserTab, becomes_true, css }
import server/scenarios { checkpoint, move_clock, wait }
import ./answers
import ./main { play }
import ./reviewers
import ./helpers/accounts { signed_in }
import ./helpers/cast { Cast }
import ./helpers/mailbox { mail_since, summaries }
import ./helpers/samples { content_for }
import ./helpers/screens { verdict }

with scenarios

fn hours_on_bar(tab: BrowserTab, attribute: Str) -> Int? {
  milliseconds = try tab.attribute(css("progress"), attribute)?.to_int()
  milliseconds / 1h.ms()
}

test "an open screen counts down, and then says that silence has cleared the post" with test_tabs {
  set_time_limit(120s)
  play(() => {
    cast = Cast.with_tips_after(3)
    tab = cast.reviewer.open_tab("/posts/{cast.send("Rye", day: "2027-03-03")}")
    expect tab.is_visible("All about Rye.") and tab.is_visible("Instagram · Wed, Mar 3")
    expect verdict(tab) == [
      "Counting down",
      "Counts as approved from Thu, Mar 4, 9:00 AM, unless Fern Bakery objects.",
      "Silence won't clear it by its planned day.",
    ]

    wait(66h + 30m)
    expect tab.is_visible("5 hours left")
    expect hours_on_bar(tab, "value") == 66 and hours_on_bar(tab, "max") == 72
    wait(6h)
    expect verdict(tab) == [
      "Cleared",
      "3 days of silence. Cleared since Thu, Mar 4, 9:00 AM.",
      "Fern Bakery can still object until it's published.",
      "Its planned day has passed.",
    ]
  })
}

test "both sides see the status beside the title, with the deadline while it's counting down"
    with test_tabs {
  play(() => {
    cast = Cast.with_tips_after(3)
    id = cast.send("Rye")
    tab = each(copy cast.reviewer, copy cast.agency).open_tab(each("/posts/{id}", "/?post={id}"))
    standing = css("h1 + .standing > *")
    expect tab.texts(standing) == ["Counting down", "Counts as approved from Thu, Mar 4, 9:00 AM"]
    cast.object(id, "Too salty")
    expect becomes_true(3s, () => tab.texts(standing) == ["Objection"])
    cast.approve(id)
    expect becomes_true(3s, () => tab.texts(standing) == ["Cleared"])
    cast.publish(id)
    expect becomes_true(3s, () => tab.texts(standing) == ["Published"])
  })
}

test "the history has every step, and shows what an edit changed" with test_tabs {
  play(() => {
    cast = Cast.with_tips_after(3)
    id = cast.send("Rye")
    cast.set_wait(:tip, :silence(4))
    cast.object(id, "Too salty")
    for title in ["Spelt", "Oats"] { cast.revise(id, content_for(title)) }
    move_clock(2h)
    cast.approve(id)
    move_clock(24h)
    cast.publish(id)

    tab = cast.reviewer.open_tab("/posts/{id}")
    expect verdict(tab) == [
      "Published",
      "Admin marked it published on Tue, Mar 2, 11:00 AM.",
      "Yes from Ann. Cleared since Mon, Mar 1, 11:00 AM.",
    ]
    expect tab.texts(css(".timeline .what")) == [
      "Admin marked it published",
      "Ann approved version 3",
      "Admin edited it, and the wait began again (4 days of silence)",
      "Admin edited it, and the wait began again (4 days of silence)",
      "Ann objected to version 1",
      "Ann made the rule for this kind stricter (4 days of silence)",
      "Admin sent it for approval (3 days of silence)",
    ]
    expect tab.is_visible("Too salty")
    expect tab.texts(css(".timeline del")) == ["Spelt", "Spelt", "Rye", "Rye"]
    expect tab.texts(css(".timeline ins")) == ["Oats", "Oats", "Spelt", "Spelt"]
  })
}

test "a comment reaches the other side, and doesn't stop the clock" with test_tabs {
  play(() => {
    cast = Cast.with_tips_after(3)
    id = cast.send("Rye")
    before = cast.card(id)
    (tab, office) = (cast.reviewer.open_tab("/posts/{id}"), cast.agency.open_tab("/posts/{id}"))
    tab.type("Comment", "Which photo goes with it?")
    tab.click("Add comment")
    wait(3s)
    expect office.is_visible("Ann commented") and office.is_visible("Which photo goes with it?")
    expect cast.card(id) == before
  })
}

test "a post that's published or withdrawn still takes comments, and doesn't change" {
  play(() => {
    cast = Cast.with_tips_after(3)
    (_, rye, oat) = (cast.add_reviewer("Bo"), cast.send("Rye"), cast.send("Oat"))
    cast.approve(rye)
    cast.publish(rye)
    cast.withdraw(oat)

    since = checkpoint()
    for (id, entries) in [(rye, 4), (oat, 3)] {
      before = cast.card(id)
      cast.reviewer.send(Server.posts.comment(id, "Thanks"))
      details = cast.agency.send(Server.posts.one(id))
      expect details.card == before and details.history.size == entries
    }

    expect summaries(mail_since(since))
      == ["admin: Comment: Oat", "admin: Comment: Rye", "bo: Comment: Oat", "bo: Comment: Rye"]
  })
}

test "a post is late from the day after its planned one, until it's published" with test_tabs {
  play(() => {
    cast = Cast.with_tips_after(1)
    (yesterday, today) = (cast.send("Rye", day: "2027-03-01"), cast.send("Oats", day: "2027-03-02"))
    move_clock(25h)
    expect cast.reviewer.open_tab("/posts/{today}").count(css(".late")) == 0
    expect cast.reviewer.open_tab("/posts/{yesterday}").is_visible("Its planned day has passed.")
    cast.publish(yesterday)
    expect cast.reviewer.open_tab("/posts/{yesterday}").count(css(".late")) == 0
  })
}

test "a yes from a namesake can't pass for Ann's" with test_tabs {
  play(() => {
    cast = Cast()
    id = cast.send("Rye")
    cast.add_reviewer("other", shown_as: "Ann").send(Server.answers.approve(cast.seen(id)))
    expect cast.reviewer.open_tab("/posts/{id}").has_text(css(".timeline"), "other@example.com")
  })
}

test "all that a reviewer signs shows their address, whatever they're called" with test_tabs {
  play(() => {
    cast = Cast.with_tips_after(3)
    (id, name) = (cast.send("Rye"), each("Ann", "\u{410}nn", "Admin", "Bo"))
    other = cast.add_reviewer("other", shown_as: name)
    cast.set_wait(:tip, :silence(4), by: other)
    cast.set_wait(:story, :silence(4))
    other.send(Server.answers.object(id, 1, "No"))
    cast.object(id, "Never")
    other.send(Server.answers.approve(cast.seen(id)))
    other.send(Server.posts.comment(id, "Lovely"))
    other_id = cast.agency.send(Server.reviewers.list(cast.client_id))[1].id
    cast.agency.send(Server.reviewers.set_disabled(other_id, true))

    tab = (if each(true, false) { cast.reviewer } else { cast.agency }).open_tab("/posts/{id}")
    (anns, theirs) = ("ann@example.com", "other@example.com")
    expect tab.texts(css(".timeline .address")) == [theirs, theirs, anns, theirs, theirs]
    tab.visit("/clients/{cast.client_id}")
    expect tab.texts(css(".chosen .address")) == [theirs, anns]
  })
}

test "a client can see that a post is planned for another year" with test_tabs {
  play(() => {
    cast = Cast()
    tab = cast.reviewer.open_tab("/posts/{cast.send("Rye", day: "2028-03-10")}")
    expect tab.is_visible("Instagram · Fri, Mar 10, 2028")
  })
}

test "each day and time has its year, unless that's this one" with test_tabs {
  play(() => {
    cast = Cast.with_tips_after(3)
    (id, done) = (cast.send("Rye", day: "2028-01-03"), cast.send("Oats"))
    cast.approve(done)
    cast.publish(done)
    expect cast.reviewer.open_tab("/").is_visible("Tip · Mon, Jan 3, 2028")
    expect cast.agency.open_tab("/posts/{id}/edit").is_visible("Instagram · Mon, Jan 3, 2028")

    move_clock(24h * 306)  // to New Year's Day
    tab = signed_in("ann").open_tab("/posts/{id}", browser: "laptop")
    expect tab.is_visible("Instagram · Mon, Jan 3")
    expect verdict(tab)[1] == "3 days of silence. Cleared since Thu, Mar 4, 2027, 9:00 AM."
    tab.visit("/posts/{done}")
    expect tab.is_visible("Instagram · Wed, Mar 10, 2027")
    expect verdict(tab)[1] == "Admin marked it published on Mon, Mar 1, 2027, 9:00 AM."
  })
}
