// Reading and working the page.
import test_tabs { BrowserTab, css }
import ../../share/picture { Picture }
import ./cast { Cast }
import ./samples { file_a, file_b, file_c }

pub fn sign_in_by_form(tab: BrowserTab, name: Str, password: Str) {
  tab.type("Email", "{name}@example.com")
  tab.type("Password", password)
  tab.click("Sign in")
}

// The heading and the sentences in the box that says where a post stands.
pub fn verdict(tab: BrowserTab) -> List<Text> { tab.texts(css(".verdict > :is(h2, p)")) }

// The address of each picture that's shown inside this element, in order.
pub fn shown(tab: BrowserTab, within: Str = ".preview") -> List<Text> {
  List.filled_by(tab.count(css("{within} figure")), i => {
    tab.attribute(css("{within} figure:nth-child({i + 1}) .frame"), "href") else ""
  })
}

pub fn addresses(pictures: [Picture]) -> List<Text> { pictures.map(it => "/pictures/{it.id}") }

// ## The editor

// Opens an editor on a device that has the files A, B and C.
pub fn editor_at(cast: Cast, path: Str) -> BrowserTab {
  tab = cast.agency.open_tab(path)
  for (name, bytes) in [("A", file_a), ("B", file_b), ("C", file_c)] {
    tab.add_file(name, "image/png", bytes)
  }

  tab
}

pub fn new_tip(cast: Cast) -> BrowserTab {
  tab = editor_at(cast, "/new?client={cast.client_id}&day=2027-03-10")
  tab.type("Title", "Rye")
  tab.type("Text", "Fresh today")
  tab.click("Tip")
  tab
}

pub fn add_pictures(tab: BrowserTab, names: [Str]) { tab.drop_files(css(".drop-zone"), names) }

pub fn errors(tab: BrowserTab) -> List<Text> { tab.texts(css(".field-error, .form-error")) }

pub fn forecast(tab: BrowserTab) -> List<Text> { tab.texts(css(".forecast p")) }
