// Scenes run the real main on a simulated network, disk and clock.
import test_tabs { css, open_tab }
import server/scenarios { checkpoint, wait }
import ./helpers/cast { Cast }  // so that stet eval has it
import ./helpers/mailbox { mail_since, mailed_code, subjects }
import ./helpers/screens { sign_in_by_form, verdict }

// Starts the server, with one admin and a mail relay, and runs a scene.
pub fn play(scene: fn()) {
  settings: [Str] = [
    "ADMIN_EMAIL=admin@example.com",
    "ADMIN_PASSWORD=a-password",
    "SMTP={scenarios.mail_relay_address("smtp")}",
    "MAIL_FROM=app@example.com",
    "SITE_URL=https://app.example",
  ]

  scenarios.run(main, settings: settings, scene)
}

test "the example in README.md, from an empty server to a published post"
    with scenarios, test_tabs {
  play(() => {
    (maya, since) = (open_tab("/"), checkpoint())
    sign_in_by_form(maya, "admin", "a-password")
    maya.click("Clients")
    maya.type("Client's name", "Fern Bakery")
    maya.click("Add client")
    maya.click("Fern Bakery")
    maya.type("Their name", "Ann")
    maya.type("Their email", "ann@example.com")
    maya.click("Invite reviewer")

    ann = open_tab("/reset#{mailed_code("ann", since)}", browser: "private")
    ann.type("Password", "fresh-rye-daily")
    ann.click("Set password")
    ann.click("Sign in with it")
    sign_in_by_form(ann, "ann", "fresh-rye-daily")
    ann.click("Your rules")
    ann.type("Rule for Tips", "Silence is a yes after")
    expect ann.value("Days for Tips") == "3"
    ann.click("Save Tips")

    for link in ["Calendar", "New post", "Fern Bakery"] { maya.click(link) }
    maya.type("Title", "Rye")
    maya.type("Text", "Rye keeps for a week.")
    maya.click("Tip")
    maya.type("Planned day", "2027-03-01")
    maya.click("Send to Fern Bakery")
    expect verdict(maya)[0] == "Counting down"
    expect subjects(mail_since(since, to: "ann")).last() == "Approved unless you object: Rye"

    ann.click("Calendar")
    ann.click(css(".inbox button.plain"))
    ann.click("Approve")
    wait(3s)
    expect verdict(maya)[0] == "Cleared"
    for button in ["Mark published: Rye", "It's published", "Record"] { maya.click(button) }
    expect maya.is_visible("Rye") and maya.is_visible("Yes from Ann")
  })
}
