// The form in which the agency writes a post. picture_editor.tests has its pictures, and
// repeats.tests its warning of a repeat.
import test_tabs { css }
import server/scenarios { wait }
import ./clients
import ./drafts
import ./lists
import ./main { play }
import ./helpers/cast { Cast }
import ./helpers/samples { content_for }
import ./helpers/screens { editor_at, errors, forecast, new_tip, verdict }

with scenarios, test_tabs

test "a writer sees when a post will clear, and sends it to the client they chose" {
  play(() => {
    cast = Cast.with_tips_after(3)
    _ = cast.agency.send(Server.clients.add("Acme"))
    tab = cast.agency.open_tab("/new?day=2027-03-03")
    tab.click("Acme")
    tab.type("Title", "Rye")
    tab.type("Client", "For Fern Bakery")
    tab.type("Text", "Café rye")
    expect tab.is_visible("8 characters") and tab.texts(css(".preview p")) == ["Café rye"]
    tab.click("Send to Fern Bakery")
    expect tab.texts(css("fieldset .field-error")) == ["This is required."]
    tab.click("Offer")
    expect forecast(tab) == ["This post will need a yes from Fern Bakery."]
    tab.click("Tip")
    expect forecast(tab) == [
      "If you send it now, silence clears it on Thu, Mar 4, 9:00 AM.",
      "That's after its planned day.",
    ]

    tab.type("Planned day", "2027-02-01")
    tab.click("Send to Fern Bakery")
    expect tab.is_visible("That day has passed.")
    tab.type("Planned day", "2027-03-04")
    expect tab.count(css(".late")) == 0
    tab.click("Send to Fern Bakery")
    expect verdict(tab) == [
      "Counting down",
      "Counts as approved from Thu, Mar 4, 9:00 AM, unless Fern Bakery objects.",
    ]
  })
}

test "the editor offers no kind a shorter wait than the post already has" {
  play(() => {
    cast = Cast.with_tips_after(3)
    cast.set_wait(:story, :silence(1))
    cast.set_wait(:testimonial, :silence(5))
    id = cast.send("Rye")
    cast.approve(id)
    expect cast.reviewer.open_tab(each("/new", "/posts/{id}/edit"))
      .is_visible("Only the agency can do that.")

    tab = cast.agency.open_tab("/posts/{id}")
    tab.click("Edit")
    expect tab.texts(css(".kinds small"))[..4]
      == ["3 days of silence", "3 days of silence", "5 days of silence", "Needs a yes"]
    tab.click("Story")
    tab.click("Send new version")
    expect tab.is_visible("Story · Version 2, by Admin")
    expect verdict(tab)[1]
      == "Counts as approved from Thu, Mar 4, 9:00 AM, unless Fern Bakery objects."
  })
}

test "a title may have 80 characters and a text 2,200, however many bytes they take" {
  play(() => {
    cast = Cast.with_tips_after(3)
    tab = new_tip(cast)
    tab.type("Title", "é".repeat(81))
    tab.type("Text", "é".repeat(2_201))
    tab.click("Send to Fern Bakery")
    expect errors(tab)
      == ["Enter a title of up to 80 characters.", "Write the post, in up to 2,200 characters."]

    for field in ["Title", "Text"] { tab.press_in(field, "backspace") }
    tab.click("Send to Fern Bakery")
    expect cast.reviewer.send(Server.lists.in_progress()) is [sent]
      and sent.content.title == "é".repeat(80)
      and sent.content.body == "é".repeat(2_200)
  })
}

// ## A slow connection

test "one press saves or sends, whatever the editor is still asking the server" {
  set_time_limit(2m)
  play(() => {
    cast = Cast.with_tips_after(3)
    tern = cast.for_tern(tips_after: 3)
    (id, draft_id) =
      (cast.send("Rye"), cast.agency.send(Server.drafts.add(cast.client_id, content_for("Rye"))))
    (editor, button) = each(
      ("sent", "Send new version"),
      ("draft", "Save draft"),
      ("draft", "Send to Fern Bakery"),
      ("new", "Save draft"),
      ("new", "Send to Fern Bakery"),
    )

    tab = match editor {
      "sent" => editor_at(cast, "/posts/{id}")
      "draft" => editor_at(cast, "/posts")
      else => new_tip(tern)
    }

    // The reply that's held is asked for as the editor opens or changes client, or at the last key.
    held = each("policies/list", "check_repeat", "Baked at dawn!")
    tab.set_network(:late_reply(1900ms), only: held)
    match editor {
      "sent" => tab.click("Edit")
      "draft" => tab.click(css("a[href='/drafts/{draft_id}']"))
      else => tab.type("Client", "For Fern Bakery")
    }

    tab.type("Text", "Baked at dawn!")
    tab.click(button)
    expect errors(tab).is_empty()
    wait(5s)
    saved = cast.agency.send(Server.lists.in_progress())
    expect saved.count(it => it.content.body == "Baked at dawn!") == 1
  })
}
