import test_tabs { css }
import server/scenarios
import ./account { signed_in }
import ./main { play }

with scenarios

test "the agency adds clients, which are listed by name and can't share one" with test_tabs {
  play(() => {
    tab = signed_in("admin").open_tab("/clients")
    expect tab.is_visible("No clients yet")
    for name in ["Tern Cycles", "fern Bakery", " TERN cycles"] {
      tab.type("Client's name", name)
      tab.click("Add client")
    }

    expect tab.is_visible("There's already a client with that name.")
    expect tab.texts(css(".client-card h2")) == ["fern Bakery", "Tern Cycles"]
  })
}
