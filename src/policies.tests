import test_tabs { css }
import server/scenarios
import ./main { play }
import ./helpers/cast { Cast }

with scenarios

test "a client chooses a period for one kind, and the agency can only read it" with test_tabs {
  play(() => {
    Cast { agency, reviewer: ann, client_id: fern } = Cast()
    tab = ann.open_tab("/clients/{fern}")
    tab.type("Rule for Stories", "silence")
    tab.type("Days for Stories", each("0", "91"))
    tab.click("Save Stories")
    expect tab.is_visible("Choose from 1 to 90 days.")
    tab.type("Days for Stories", "4")
    tab.click("Save Stories")
    expect not tab.is_visible("Save Stories")

    office = agency.open_tab("/clients/{fern}")
    yes = "Needs a yes"
    expect office.texts(css(".policies .badge")) == [yes, "4 days of silence", yes, yes, yes, yes]
    expect office.texts(css(".policies .chosen")) == ["Set by Ann on Mar 1, 2027 · ann@example.com"]
    expect not office.is_visible("Rule for Stories")
  })
}

test "neither the agency nor another client can change a client's rule" {
  play(() => {
    cast = Cast()
    tom = cast.for_tern().reviewer
    shortening =
      Server.policies.change(cast.client_id, :offer, Edit.of(Wait.needs_yes, :silence(1)))
    expect cast.agency.send(shortening) fails e and e.message == "Only the client can do that."
    expect tom.send(shortening) fails e and e.kind is :not_found
  })
}

test "an old screen can't undo a colleague's stricter rule" {
  play(() => {
    cast = Cast()
    Cast { reviewer: ann, client_id: fern, .. } = cast
    cast.set_wait(:tip, :silence(3))
    cast.set_wait(:tip, :needs_yes, by: cast.add_reviewer("Bo"))
    stale = Server.policies.change(fern, :tip, Edit.of(Wait.silence(3), :silence(4)))
    expect ann.send(stale) fails e and e.code == "changed_elsewhere"
  })
}
