import test_tabs
import server/scenarios { checkpoint, move_clock }
import ./main { play }
import ./helpers/cast { Cast }
import ./helpers/mailbox { mail_since, summaries }
import ./helpers/samples { content_for }
import ./helpers/screens { errors, verdict }

with scenarios

test "a draft's wait begins when it's sent, under the rule of that day" with test_tabs {
  play(() => {
    cast = Cast.with_tips_after(1)
    tab = cast.agency.open_tab("/new?client={cast.client_id}&day=2027-03-20")
    tab.type("Title", "Rye")
    tab.type("Text", "First try")
    tab.click("Tip")

    // Enter mustn't send a half-written post to the client.
    tab.press_in("Title", "enter")
    expect tab.is_visible("Draft for Fern Bakery")
    tab.type("Text", "Second try")
    tab.click("Save draft")

    cast.set_wait(:tip, :silence(2))
    move_clock(72h)
    colleague = cast.agency.open_tab(tab.address(), browser: "laptop")
    colleague.type("Title", "Dark rye")
    colleague.click("Send to Fern Bakery")
    expect colleague.is_visible("Dark rye") and colleague.is_visible("Second try")
    expect verdict(colleague)[1]
      == "Counts as approved from Sat, Mar 6, 9:00 AM, unless Fern Bakery objects."
  })
}

test "a draft is sent only once, and a client can't read it or delete it" {
  play(() => {
    (Cast { agency, reviewer: ann, client_id: fern }, rye) = (Cast(), content_for("Rye"))
    id = agency.send(Server.drafts.add(fern, rye))
    expect ann.send(Server.drafts.one(id)) fails e and e.kind is :forbidden
    expect ann.send(Server.drafts.delete(id, Seen.of(rye))) fails e and e.kind is :forbidden

    sending = Server.drafts.send(id, Edit.of(rye, rye))
    _ = agency.send(sending)
    expect agency.send(sending) fails e and e.message == "That draft has been sent or deleted."
  })
}

test "the agency deletes a draft" with test_tabs {
  play(() => {
    Cast { agency, client_id: fern, .. } = Cast()
    id = agency.send(Server.drafts.add(fern, content_for("Rye")))
    tab = agency.open_tab("/drafts/{id}")
    tab.click("Delete")
    tab.click("Delete it")
    expect tab.address() == "/"
    expect agency.send(Server.drafts.one(id)) fails e and e.kind is :not_found
  })
}

test "a draft whose day has passed can be saved, but isn't sent until it's planned anew"
    with test_tabs {
  play(() => {
    (cast, rye) = (Cast.with_tips_after(3), content_for("Rye", day: "2027-03-02"))
    id = cast.agency.send(Server.drafts.add(cast.client_id, rye))
    move_clock(96h)
    (since, tab) = (checkpoint(), cast.agency.open_tab("/drafts/{id}"))
    tab.type("Text", "New words")
    tab.click("Save draft")
    expect tab.is_visible("Draft saved.")

    tab.click("Send to Fern Bakery")
    expect errors(tab) == ["That day has passed."] and mail_since(since).is_empty()
    expect cast.agency.send(Server.drafts.one(id)).content == Content { ..rye, body: "New words" }

    tab.type("Planned day", "2027-03-10")
    tab.click("Send to Fern Bakery")
    expect verdict(tab)[1]
      == "Counts as approved from Mon, Mar 8, 9:00 AM, unless Fern Bakery objects."
  })
}

test "Enter saves a draft and doesn't send it, even after a send was refused" with test_tabs {
  play(() => {
    cast = Cast.with_tips_after(3)
    _ = cast.add_reviewer("Bo")
    id = cast.agency.send(Server.drafts.add(cast.client_id, content_for("Rye")))
    (since, tab) = (checkpoint(), cast.agency.open_tab("/drafts/{id}"))
    tab.type("Title", "Spelt")
    tab.press_in("Title", "enter")
    expect cast.agency.send(Server.drafts.one(id)).content.title == "Spelt"
    expect mail_since(since).is_empty()

    for name in ["Ann", "Bo"] { cast.set_disabled(name, true) }
    tab.click("Send to Fern Bakery")
    expect errors(tab) == ["Fern Bakery has no reviewer who can sign in, so nobody could answer."]

    cast.set_disabled("Ann", false)
    tab.type("Title", "Oats")
    tab.press_in("Title", "enter")
    expect cast.agency.send(Server.drafts.one(id)).content.title == "Oats"
    expect summaries(mail_since(since)) == ["ann: You can review again"]
  })
}
