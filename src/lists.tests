import test_tabs { BrowserTab, css, open_blank_tab }
import server/scenarios { move_clock, wait }
import ./drafts
import ./main { play }
import ./helpers/cast { Cast }
import ./helpers/samples { content_for }
import ./helpers/screens { sign_in_by_form }

with scenarios

// It's Thursday, March 4, at 10. Fern has a post in every phase, and Tern has one that's cleared.
fn busy_month() -> Cast {
  cast = Cast.with_tips_after(3)
  cast.set_wait(:story, :silence(1))
  tern = cast.for_tern()
  tern.approve(tern.send("Bells", day: "2027-03-05"))
  _ = cast.send("Rye", day: "2027-03-03")
  (done, dropped) = (cast.send("Done", day: "2027-03-04"), cast.send("Dropped", day: "2027-03-05"))
  move_clock(73h)

  cast.publish(done)
  cast.withdraw(dropped)
  _ = cast.send("Spelt", day: "2027-03-10")
  _ = cast.send("Dawn", :story, day: "2027-04-04")
  _ = cast.send("Half price", :offer, day: "2027-04-05")
  (salt, oats) = (cast.send("Salt", day: "2027-03-12"), cast.send("Oat", day: "2027-03-12"))
  for id in [salt, copy oats] { cast.object(id, "Not true") }
  cast.revise(oats, content_for("Oats", day: "2027-03-15"))
  _ = cast.agency.send(Server.drafts.add(cast.client_id, content_for("Idea", day: "2027-03-20")))
  cast
}

fn entries_on(tab: BrowserTab, day: Str) -> List<Text> {
  tab.texts(css("li[aria-label='{day}'] .title"))
}

test "the agency's calendar has each post on its day, and narrows to one client" with test_tabs {
  play(() => {
    tab = busy_month().agency.open_tab("/")
    expect tab.is_visible("March 2027") and tab.count(css(".days > li")) == 35
    expect tab.name_of(css("[aria-current=date]")) == "Thu, Mar 4"
    expect tab.texts(css(".entry .title"))
      == ["Rye", "Done", "Bells", "Dropped", "Spelt", "Salt", "Oats", "Idea", "Dawn"]
    expect entries_on(tab, "Fri, Mar 5") == ["Bells", "Dropped"]
    expect entries_on(tab, "Mon, Mar 15") == ["Oats"]
    for label in [
      "Rye: Cleared",
      "Done: Published",
      "Dropped: Withdrawn",
      "Spelt: Counting down",
      "Salt: Objection",
      "Idea: Draft",
    ] {
      expect tab.is_visible(label)
    }

    expect tab.texts(css(".inbox :is(h3, strong, .reason)")) == [
      "Objections to answer (1)", "Salt", "“Not true”",
      "Ready to publish (2)", "Rye", "3 days of silence", "Bells", "Yes from Tom",
    ]

    tab.click("Next month")
    expect tab.texts(css(".entry .title")) == ["Dawn", "Half price"]
    tab.type("Client", "Tern Cycles")
    expect tab.is_visible("Nothing is planned for this month.")
    tab.click("Previous month")
    expect tab.texts(css(".entry .title")) == ["Bells"]
      and tab.texts(css(".inbox strong")) == ["Bells"]
  })
}

test "a client's calendar has only their own sent posts, with the most urgent first"
    with test_tabs {
  play(() => {
    tab = busy_month().reviewer.open_tab("/")
    expect tab.texts(css(".entry .title"))
      == ["Rye", "Done", "Dropped", "Spelt", "Salt", "Oats", "Dawn"]
    expect tab.texts(css(".inbox :is(h3, strong, .reason)")) == [
      "Approved unless you object (2)", "Dawn", "23 hours left", "Spelt", "2 days left",
      "Edited since your objection (1)", "Oats", "“Not true”",
      "Waiting for your yes (1)", "Half price", "Needs a yes",
    ]
    for secret in ["Bells", "Tern Cycles", "All about Idea"] {
      expect not tab.received_text().contains(secret)
    }

    expect not tab.is_visible("New post")
  })
}

test "a client answers from their calendar, and the agency's follows" with test_tabs {
  play(() => {
    cast = Cast.with_tips_after(3)
    _ = (cast.send("Rye"), cast.send("Half price", :offer))
    (tab, office) = (cast.reviewer.open_tab("/"), cast.agency.open_tab("/"))
    tab.click("Half price: Needs a yes")
    tab.click("Approve")
    tab.click("Close")
    tab.click("Rye: Counting down")
    tab.click("Object")
    tab.type("What should change?", "Too salty")
    tab.click("Send objection")
    tab.back()
    expect tab.is_visible("Nothing is waiting for you.") and not tab.is_visible("Close")

    wait(3s)
    expect office.is_visible("Half price: Cleared") and office.is_visible("Rye: Objection")
  })
}

test "the calendar opens on the reader's own month, and gives deadlines in their time"
    with test_tabs {
  play(() => {
    _ = Cast.with_tips_after(3).send("Rye", day: "2027-02-28")
    tab = open_blank_tab()
    tab.set_time_zone("Pacific/Honolulu")
    tab.visit("/")
    sign_in_by_form(tab, "ann", "a-password")
    expect tab.is_visible("February 2027") and entries_on(tab, "Sun, Feb 28") == ["Rye"]
    tab.click("Rye: Counting down")
    expect tab.is_visible("Wed, Mar 3, 11:00 PM")
  })
}

test "the agency's table says what's cleared, on what grounds and from when" with test_tabs {
  play(() => {
    tab = busy_month().agency.open_tab("/posts")
    expect tab.texts(css(".stats > div"))
      == ["Cleared 2", "Counting down 2", "Needs a yes 1", "Objection 2", "Draft 1"]
    expect column(tab, 1, "a")
      == ["Rye", "Bells", "Spelt", "Salt", "Oats", "Idea", "Dawn", "Half price"]
    expect column(tab, 2)[..2] == ["Fern Bakery", "Tern Cycles"]
    expect column(tab, 3, ".late") == ["Mar 3, 2027"]
    expect column(tab, 4)[..4] == ["Cleared", "Cleared", "Counting down", "Objection"]
    expect column(tab, 5)
      == ["3 days of silence", "Yes from Tom", "After 3 days of silence", "After 1 day of silence"]
    expect column(tab, 6) == [
      "Mar 4, 2027, 9:00 AM",
      "Mar 1, 2027, 9:00 AM",
      "Mar 7, 2027, 10:00 AM",
      "Mar 5, 2027, 10:00 AM",
    ]
    expect column(tab, 7) == ["Mark published", "Mark published"]
  })
}

test "a post that's marked published moves to the record, with its grounds" with test_tabs {
  play(() => {
    cast = busy_month()
    tab = cast.agency.open_tab("/posts")
    tab.click("Mark published: Bells")
    tab.click("It's published")
    expect not column(tab, 1, "a").has("Bells")
    tab.click("Record")
    expect column(tab, 1, "a") == ["Dropped", "Bells", "Done"]
    expect column(tab, 5) == ["Yes from Tom", "3 days of silence"]
    expect column(tab, 6) == ["Mar 1, 2027, 9:00 AM", "Mar 4, 2027, 9:00 AM"]
    expect column(tab, 7) == ["Mar 4, 2027, 10:00 AM", "Mar 4, 2027, 10:00 AM"]
    tab.click("2026")
    expect tab.is_visible("Nothing that was planned for this year has been published.")

    theirs = cast.reviewer.open_tab("/record")
    expect column(theirs, 1, "a") == ["Dropped", "Done"]
    theirs.click("Posts")
    expect column(theirs, 1, "a") == ["Rye", "Spelt", "Salt", "Oats", "Dawn", "Half price"]
    expect not theirs.is_visible("Mark published: Rye")
  })
}

test "the record parts two years at New Year, and April's calendar has its outermost days" {
  play(() => {
    cast = Cast()
    for day in ["2027-12-31", "2028-01-01"] {
      id = cast.send(day, day: day)
      cast.approve(id)
      cast.publish(id)
    }

    expect titles(cast.agency.send(Server.lists.record(2027)).cards) == ["2027-12-31"]
    expect titles(cast.agency.send(Server.lists.record(2028)).cards) == ["2028-01-01"]

    for day in ["2027-03-28", "2027-03-29", "2027-05-02", "2027-05-03"] {
      _ = cast.agency.send(Server.drafts.add(cast.client_id, content_for(day, day: day)))
    }

    april = cast.agency.send(Server.lists.calendar(YearMonth { year: 2027, month: 4 }))
    expect titles(april) == ["2027-03-29", "2027-05-02"]
  })
}

// Each day from the end of February 2027 to the start of 2029, so all of a leap year is among them.
fn many_days() -> List<time.Date> {
  time.Date { year: 2027, month: 2, day: 28 }.through(time.Date { year: 2029, month: 1, day: 7 })
}

// A grid is whole weeks, so it has a day just if that week's Monday or Sunday is in its month.
fn is_on_grid(day: time.Date, month: YearMonth) -> Bool {
  [1, 7].any(weekday => day.plus_days(weekday - day.weekday())?.year_month() == month)
}

fn each_month() -> List<YearMonth> {
  many_days().filter(day => day.day == 1).map(day => day.year_month())
}

test "whatever day a post is planned for, it's in just that year's record and those calendars" {
  set_time_limit(2m)
  play(() => {
    (cast, days) = (Cast(), many_days())
    is_published = each(true, false)
    _ = cast.send("Still open", day: "2029-06-15")
    for day in days {
      id = cast.send("{day}", day: "{day}")
      if is_published { cast.approve(id) }
      if is_published { cast.publish(id) } else { cast.withdraw(id) }
    }

    for reader in [copy cast.agency, copy cast.reviewer] {
      for year in [2026, 2027, 2028, 2029, 2030] {
        expect titles(reader.send(Server.lists.record(time.Year(year))).cards)
          == days.filter(day => day.year == year).reversed().map(day => Text("{day}"))
      }

      for month in each_month() {
        expect titles(reader.send(Server.lists.calendar(month)))
          == days.filter(day => is_on_grid(day, month)).map(day => Text("{day}"))
      }
    }
  })
}

test "whatever day a draft is planned for, it's on just the calendars that show that day" {
  set_time_limit(2m)
  play(() => {
    (cast, days) = (Cast(), many_days())
    for day in days {
      _ = cast.agency.send(Server.drafts.add(cast.client_id, content_for("{day}", day: "{day}")))
    }

    for month in each_month() {
      expect titles(cast.agency.send(Server.lists.calendar(month)))
        == days.filter(day => is_on_grid(day, month)).map(day => Text("{day}"))
    }

    // It's March 1, but still February in Samoa.
    current = titles(cast.agency.send(Server.lists.calendar(none)))
    expect current.first() == "2027-02-28" and current.last() == "2027-04-04" and current.size == 36
  })
}

fn titles(cards: [Card]) -> List<Text> { cards.map(card => Text(card.content.title)) }

// The texts in a table's column, counting from 1, without those that are blank.
fn column(tab: BrowserTab, number: Int, inside: Str = "") -> List<Text> {
  tab.texts(css("tbody tr > :nth-child({number}) {inside}")).filter(text => not text.is_empty())
}

test "the calendar labels its posts, explains its colors, and starts a post on a day"
    with test_tabs {
  play(() => {
    tab = busy_month().agency.open_tab("/")
    expect tab.texts(css("li[aria-label='Fri, Mar 5'] small")) == ["Tern Cycles", "Fern Bakery"]
    tab.type("Client", "Tern Cycles")
    expect tab.texts(css(".entry small")) == ["Tip"] and tab.texts(css(".legend li")) == ["Cleared"]

    expect not tab.is_visible("New post on Mar 3, 2027")
    tab.click("New post on Mar 4, 2027")
    expect tab.value("Planned day") == "2027-03-04" and tab.is_visible("Send to Tern Cycles")
  })
}

test "a new objection to an edited post makes it the agency's turn again" with test_tabs {
  play(() => {
    cast = Cast()
    id = cast.send("Rye")
    cast.object(id, "Too salty")
    cast.revise(id, content_for("Spelt"))
    cast.object(id, "Too sweet")
    expect cast.agency.open_tab("/").texts(css(".inbox .reason")) == ["“Too sweet”"]
    expect cast.reviewer.open_tab("/").is_visible("Nothing is waiting for you.")
  })
}

test "the table filters by status, and a draft's row opens the draft" with test_tabs {
  play(() => {
    tab = busy_month().agency.open_tab("/posts")
    tab.click("Filter by Status")
    tab.click("Draft")
    tab.press("escape")
    expect column(tab, 1, "a") == ["Idea"]
    tab.click("Idea")
    expect tab.is_visible("Draft for Fern Bakery")
  })
}
