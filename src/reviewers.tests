import test_tabs { css }
import server/scenarios { anonymous, checkpoint }
import ./answers
import ./clients
import ./main { play }
import ./people
import ./posts
import ./reset
import ./helpers/accounts { add_staff }
import ./helpers/cast { Cast }
import ./helpers/mailbox { mailed_code }

with scenarios

test "the agency invites and disables reviewers, and the client sees who they are" with test_tabs {
  play(() => {
    cast = Cast()
    Cast { agency, reviewer: ann, client_id: fern } = cast
    _ = cast.for_tern()
    office = agency.open_tab("/clients/{fern}")
    office.type("Their name", "Bo")
    office.type("Their email", "bo@example.com")
    office.click("Invite reviewer")
    expect office.texts(css(".reviewers .badge")) == ["Invited"]
    office.click("Disable Bo")
    office.click(css("dialog button", text: "Disable"))

    tab = ann.open_tab("/clients/{fern}")
    expect tab.texts(css(".reviewers li small")) == [
      "ann@example.com", "Invited by Admin on Mar 1, 2027",
      "bo@example.com", "Invited by Admin on Mar 1, 2027",
    ]
    expect tab.texts(css(".reviewers .badge")) == ["Disabled"]
    expect not tab.is_visible("Invite reviewer") and not tab.is_visible("Enable Bo")
  })
}

test "a reviewer can't manage people, or see another client's" {
  play(() => {
    cast = Cast()
    (ann, fern, tern) = (cast.reviewer, cast.client_id, cast.add_tern())
    expect ann.send(Server.reviewers.invite(fern, "Bo", "bo@example.com")) fails e
      and e.kind is :forbidden
    expect ann.send(Server.clients.add("Mine")) fails e and e.kind is :forbidden
    expect ann.send(Server.reviewers.list(tern)) fails e and e.kind is :not_found
    expect ann.send(Server.clients.list()).map(client => client.name) == ["Fern Bakery"]
  })
}

test "no account is ever on both sides, or with two clients" {
  play(() => {
    cast = Cast()
    Cast { agency, client_id: fern, .. } = cast
    (_, sam_id) = add_staff("sam")
    expect agency.send(Server.people.set_role(sam_id, :reviewer)) fails e and e.kind is :invalid
    expect agency.send(Server.people.set_role(cast.reviewer_id("Ann"), :staff)) fails e
      and e.kind is :invalid
    expect agency.send(Server.reviewers.invite(fern, "Sam", "sam@example.com")) fails e
      and e.kind is :invalid

    // An invitation that hasn't been accepted can be sent again, but only for the same place.
    agency.send(Server.people.invite("Cy", "cy@example.com", :staff))
    expect agency.send(Server.reviewers.invite(fern, "Cy", "cy@example.com")) fails e
      and e.message == "That address belongs to the agency's team."
    for _ in 0..2 {
      agency.send(Server.reviewers.invite(fern, "Bo", "bo@example.com"))
    }

    expect agency.send(Server.people.invite("Bo", "bo@example.com", :staff)) fails e
      and e.message == "That person reviews for a client, so they can't be on the agency's team."
    tern = cast.add_tern()
    expect agency.send(Server.reviewers.invite(tern, "Bo", "bo@example.com")) fails e
      and e.message == "That address was invited for another client."
  })
}

test "someone who was invited by mistake can't use their link once they're disabled" {
  play(() => {
    (cast, since) = (Cast(), checkpoint())
    cast.agency.send(Server.reviewers.invite(cast.client_id, "Bo", "bo@example.com"))
    code = mailed_code("bo", since)
    cast.set_disabled("Bo", true)
    expect anonymous().send(Server.reset.set_password(code, "a-password")) fails _
  })
}

test "a second invitation can correct a name, but not once it could be on an answer" {
  play(() => {
    cast = Cast()
    Cast { agency, client_id: fern, .. } = cast
    agency.send(Server.reviewers.invite(fern, "Boo", "bo@example.com"))
    (bo, id) = (cast.add_reviewer("Bo"), cast.send("Rye"))
    bo.send(Server.answers.approve(cast.seen(id)))
    if each(false, true) { cast.set_disabled("Bo", true) }

    for email in ["bo@example.com", "Bo@Example.com"] {
      expect agency.send(Server.reviewers.invite(fern, "Ann", email)) fails e and e.code == "taken"
      expect agency.send(Server.people.invite("Ann", email, :staff)) fails e and e.code == "taken"
    }

    details = agency.send(Server.posts.one(id))
    expect details.card.status is :cleared(:yes(by)) and by.name == "Bo"
    expect details.history.map(entry => entry.by.name) == ["Admin", "Bo"]
  })
}
