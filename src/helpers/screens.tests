// Reading and working the page.
import test_tabs { BrowserTab, css }
import ../../share/picture { Picture }

pub fn sign_in_by_form(tab: BrowserTab, name: Str, password: Str) {
  tab.type("Email", "{name}@example.com")
  tab.type("Password", password)
  tab.click("Sign in")
}

// The heading and the sentences in the box that says where a post stands.
pub fn verdict(tab: BrowserTab) -> List<Text> { tab.texts(css(".verdict > :is(h2, p)")) }

// The address of each picture that's shown inside this element, in order.
pub fn shown(tab: BrowserTab, within: Str = ".preview") -> List<Text> {
  List.filled_by(tab.count(css("{within} figure")), i => {
    tab.attribute(css("{within} figure:nth-child({i + 1}) .frame"), "href") else ""
  })
}

pub fn addresses(pictures: [Picture]) -> List<Text> { pictures.map(it => "/pictures/{it.id}") }
