import test_tabs { css }
import server/scenarios
import ./main { play }
import ./helpers/accounts { signed_in }
import ./helpers/cast { Cast }

with scenarios

test "the agency adds clients, which are listed by name and can't share one" with test_tabs {
  play(() => {
    tab = signed_in("admin").open_tab("/")
    tab.click("Add your first client")
    expect tab.is_visible("No clients yet")
    for name in ["Tern Cycles", "fern Bakery", " TERN cycles"] {
      tab.type("Client's name", name)
      tab.click("Add client")
    }

    expect tab.is_visible("There's already a client with that name.")
    expect tab.texts(css(".client-card h2")) == ["fern Bakery", "Tern Cycles"]
  })
}

test "each client's card counts its own posts that are in progress" with test_tabs {
  play(() => {
    cast = Cast.with_tips_after(3)
    _ = cast.add_tern()
    _ = (cast.send("Rye"), cast.send("Spelt"))
    cast.approve(cast.send("Oats"))
    cast.withdraw(cast.send("Salt"))
    expect cast.agency.open_tab("/clients").texts(css(".client-card :is(h2, p)"))
      == ["Fern Bakery", "Counting down 2", "Cleared 1", "Tern Cycles", "No posts in progress"]
  })
}

test "the agency renames a client, but not to another's name" with test_tabs {
  play(() => {
    cast = Cast()
    _ = cast.add_tern()
    tab = cast.agency.open_tab("/clients/{cast.client_id}")
    tab.click("Rename")
    tab.type("Client's name", "tern cycles")
    tab.click("Save")
    expect tab.is_visible("There's already a client with that name.")
    tab.type("Client's name", "FERN Bakery")
    tab.click("Save")
    expect tab.texts(css("h1")) == ["FERN Bakery"]
  })
}

test "a new client is pointed to their rules, until they've chosen one" with test_tabs {
  play(() => {
    cast = Cast()
    Cast { reviewer: ann, .. } = cast
    expect ann.open_tab("/").is_visible("Choose which may go ahead on silence")
    cast.set_wait(:tip, :silence(3))
    expect ann.open_tab("/").count(css(".first-step")) == 0
  })
}
