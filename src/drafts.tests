import test_tabs
import server/scenarios { move_clock }
import ./main { play }
import ./helpers/cast { Cast }
import ./helpers/samples { content_for }
import ./helpers/screens { verdict }

with scenarios

test "a draft's wait begins when it's sent, under the rule of that day" with test_tabs {
  play(() => {
    cast = Cast.with_tips_after(1)
    tab = cast.agency.open_tab("/new?client={cast.client_id}&day=2027-03-20")
    tab.type("Title", "Rye")
    tab.type("Text", "First try")
    tab.click("Tip")

    // Enter mustn't send a half-written post to the client.
    tab.press_in("Title", "enter")
    expect tab.is_visible("Draft for Fern Bakery")
    tab.type("Text", "Second try")
    tab.click("Save draft")

    cast.set_wait(:tip, :silence(2))
    move_clock(72h)
    colleague = cast.agency.open_tab(tab.address(), browser: "laptop")
    colleague.type("Title", "Dark rye")
    colleague.click("Send to Fern Bakery")
    expect colleague.is_visible("Dark rye") and colleague.is_visible("Second try")
    expect verdict(colleague)[1]
      == "Counts as approved from Sat, Mar 6, 9:00 AM, unless Fern Bakery objects."
  })
}

test "a draft is sent only once, and a client can't read it or delete it" {
  play(() => {
    (Cast { agency, reviewer: ann, client_id: fern }, rye) = (Cast(), content_for("Rye"))
    id = agency.send(Server.drafts.add(fern, rye))
    expect ann.send(Server.drafts.one(id)) fails e and e.kind is :forbidden
    expect ann.send(Server.drafts.delete(id, Seen.of(rye))) fails e and e.kind is :forbidden

    sending = Server.drafts.send(id, Edit.of(rye, rye))
    _ = agency.send(sending)
    expect agency.send(sending) fails e and e.message == "That draft has been sent or deleted."
  })
}

test "the agency deletes a draft" with test_tabs {
  play(() => {
    Cast { agency, client_id: fern, .. } = Cast()
    id = agency.send(Server.drafts.add(fern, content_for("Rye")))
    tab = agency.open_tab("/drafts/{id}")
    tab.click("Delete")
    tab.click("Delete it")
    expect tab.address() == "/"
    expect agency.send(Server.drafts.one(id)) fails e and e.kind is :not_found
  })
}
