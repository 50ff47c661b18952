// Adding and changing pictures in the editor.
import test_tabs { BrowserTab, css }
import server/scenarios { checkpoint, move_clock, wait }
import ../share/content { Content }
import ../share/picture { Picture }
import ./drafts
import ./lists
import ./main { play }
import ./writing
import ./helpers/cast { Cast }
import ./helpers/mailbox { mail_since }
import ./helpers/samples { content_for, file_a, file_b, file_c, padded }
import ./helpers/screens { add_pictures, editor_at, errors, new_tip, shown, verdict }

with scenarios, test_tabs

// The bytes of each picture in the editor's preview.
fn previewed(cast: Cast, tab: BrowserTab) -> List<List<u8>> {
  shown(tab).map(address => cast.agency.get(address).bytes())
}

fn move_up(tab: BrowserTab, number: Int) {
  tab.press_in("Move picture {number}", "space")
  for key in ["up", "space"] { tab.press(key) }
}

// The pictures of each post that Ann has been sent.
fn sent_pictures(cast: Cast) -> List<List<Picture>> {
  cast.reviewer.send(Server.lists.in_progress()).map(card => card.content.pictures)
}

test "a writer adds, describes and orders pictures, and sends them from a draft" {
  play(() => {
    cast = Cast.with_tips_after(3)
    tab = new_tip(cast)
    add_pictures(tab, ["B", "C"])
    tab.type("Add pictures", "A")
    tab.type("Description of picture 3", "A rye loaf")
    tab.click("Save draft")
    expect previewed(cast, tab) == [file_b, file_c, file_a]

    tab.click("Remove picture 2")
    move_up(tab, 2)
    expect tab.value("Description of picture 1") == "A rye loaf"
    expect previewed(cast, tab) == [file_a, file_b]
    tab.click("Send to Fern Bakery")
    expect sent_pictures(cast) == [[cast.upload(file_a, "A rye loaf"), cast.upload(file_b)]]
  })
}

test "a replaced picture changes nothing for the client until it's saved" {
  play(() => {
    cast = Cast.with_tips_after(3)
    _ = cast.add_reviewer("Bo")
    (a, b) = (cast.upload(file_a), cast.upload(file_b))
    id = cast.send_with("Rye", [a, b])
    cast.approve(id)
    move_clock(24h)
    (since, tab) = (checkpoint(), editor_at(cast, "/posts/{id}/edit"))
    tab.type("Replace picture 2", "C")
    expect previewed(cast, tab) == [file_a, file_c]
    expect cast.card(id).status is :cleared(_) and sent_pictures(cast) == [[a, b]]
    expect cast.reviewer.get(shown(tab)[1]).status() == 404

    tab.click("Send new version")
    expect tab.is_visible("Tip · Version 2, by Admin")
    expect verdict(tab)[1]
      == "Counts as approved from Fri, Mar 5, 9:00 AM, unless Fern Bakery objects."
    expect cast.reviewer.get(shown(tab)[1]).bytes() == file_c
    for name in ["ann", "bo"] { expect mail_since(since, to: name).size == 1 }
  })
}

test "the same bytes in the same place are no edit, however they got there" {
  play(() => {
    cast = Cast.with_tips_after(3)
    id = cast.send_with("Rye", [cast.upload(file_b), cast.upload(file_a, "A rye loaf")])
    cast.approve(id)
    tab = editor_at(cast, "/posts/{id}/edit")
    if each(true, false) {
      tab.type("Replace picture 2", "A")
    } else {
      add_pictures(tab, ["A"])
      tab.type("Description of picture 3", "A rye loaf")
      tab.click("Remove picture 2")
    }

    tab.click("Send new version")
    expect tab.is_visible("Tip · Version 1, by Admin") and verdict(tab)[0] == "Cleared"
  })
}

const unfinished = "Wait for this picture to upload, or remove it."

test "a file that's refused says why, and the editor keeps the rest" {
  set_time_limit(5m)
  play(() => {
    cast = Cast()
    tab = new_tip(cast)
    add_pictures(tab, ["A"])
    (bytes, reason) = each<(List<u8>, Str)>(
      (padded(5_000_001), "a.png is too large. A file can be up to 5 MB."),
      ([], "That file isn't a JPEG or a PNG."),
      ("<svg></svg>".bytes, "That file isn't a JPEG or a PNG."),
      ("<!doctype html>".bytes, "That file isn't a JPEG or a PNG."),
    )

    tab.add_file("a.png", "image/png", bytes)
    tab.add_file("a.txt", "text/plain", file_b)
    if each(true, false) {
      add_pictures(tab, ["a.png"])
    } else {
      tab.type("Replace picture 1", "a.png")
    }

    add_pictures(tab, ["a.txt"])
    expect tab.has_text(css(".uploads"), reason)
    tab.click("Send to Fern Bakery")
    expect errors(tab) == [unfinished] and sent_pictures(cast).is_empty()

    tab.click("Remove")
    expect tab.value("Text") == "Fresh today" and errors(tab).is_empty()
    tab.click("Send to Fern Bakery")
    expect sent_pictures(cast) == [[cast.upload(file_a), cast.upload(file_b)]]
  })
}

test "an eleventh picture, or a description of 301 characters, is refused" {
  play(() => {
    cast = Cast()
    tab = new_tip(cast)
    files = List.filled_by(11, i => padded(2_000, u8(i)))
    for i, file in files { tab.add_file("{i + 1}.png", "image/png", file) }
    add_pictures(tab, [
      "1.png", "2.png", "3.png", "4.png", "5.png", "6.png", "7.png", "8.png", "9.png", "10.png",
      "11.png",
    ])
    expect tab.has_text(css(".uploads"), "A post can have up to 10 pictures.")
    tab.click("Remove")
    expect previewed(cast, tab) == files[..10]

    tab.type("Replace picture 10", "11.png")
    tab.paste("Description of picture 2", "é".repeat(301))
    tab.click("Send to Fern Bakery")
    expect errors(tab) == ["Use up to 300 characters."] and sent_pictures(cast).is_empty()
    tab.press_in("Description of picture 2", "backspace")
    tab.click("Send to Fern Bakery")
    expect previewed(cast, tab) == files[..9] + files[10..] and tab.is_visible("é".repeat(300))
  })
}

test "nothing is sent without a picture whose upload failed, which keeps its place" {
  set_time_limit(5m)
  play(() => {
    cast = Cast.with_tips_after(3)
    (since, tab) = (checkpoint(), new_tip(cast))
    add_pictures(tab, ["A"])
    tab.set_network(:offline)
    add_pictures(tab, ["B"])
    wait(2m)
    tab.set_network(:ok)
    add_pictures(tab, ["C"])
    for button in ["Send to Fern Bakery", "Save draft"] { tab.click(button) }
    expect mail_since(since).is_empty() and errors(tab) == [unfinished]
    expect cast.agency.send(Server.lists.in_progress()).is_empty()

    is_retried = each(true, false)
    tab.click(if is_retried { "Try again" } else { "Remove" })
    tab.click("Send to Fern Bakery")
    expect tab.is_visible("Tip · Version 1, by Admin") and sent_pictures(cast).size == 1
    expect previewed(cast, tab)
      == if is_retried { [file_a, file_b, file_c] } else { [file_a, file_c] }
  })
}

test "no editor saves while an upload is unfinished" {
  play(() => {
    cast = Cast()
    (id, draft_id) =
      (cast.send("Rye"), cast.agency.send(Server.drafts.add(cast.client_id, content_for("Oats"))))
    (path, button) = each(
      ("/posts/{id}/edit", "Send new version"),
      ("/drafts/{draft_id}", "Save draft"),
      ("/drafts/{draft_id}", "Send to Fern Bakery"),
    )

    (before, tab) = (cast.agency.send(Server.lists.in_progress()), editor_at(cast, path))
    tab.type("Text", "New words")
    tab.set_network(:late_reply(5s))
    add_pictures(tab, ["A"])
    tab.click(button)
    expect errors(tab) == [unfinished] and cast.agency.send(Server.lists.in_progress()) == before

    wait(6s)
    tab.click(button)
    expect cast.agency.send(Server.lists.in_progress()).count(it => it.content.pictures.size == 1)
      == 1
  })
}

test "a writer is asked before their pictures take the place of a colleague's" {
  play(() => {
    cast = Cast()
    (a, c) = (cast.upload(file_a), cast.upload(file_c))
    id = cast.send_with("Rye", [a])
    tab = editor_at(cast, "/posts/{id}/edit")
    add_pictures(tab, ["B"])
    cast.set_pictures(id, [c])
    tab.click("Send new version")
    expect sent_pictures(cast) == [[c]]
    tab.click("Keep mine")
    tab.click("Send new version")
    expect sent_pictures(cast) == [[a, cast.upload(file_b)]]
  })
}

// ## Unsaved work

fn leave_and_return(tab: BrowserTab) {
  if each("reload", "back") == "reload" {
    tab.reload()
  } else {
    tab.click("Calendar")
    tab.back()
  }
}

fn notices(tab: BrowserTab) -> Text { tab.texts(css("#notices")).join("") }

const not_kept = "your text may not have been saved. You had typed: “Loaves £4”"

test "a new text isn't put back beside a picture that had been replaced" {
  set_time_limit(2m)
  play(() => {
    cast = Cast.with_tips_after(3)
    saved = Content { ..content_for("Rye"), body: "Loaves £5", pictures: [cast.upload(file_a)] }
    path = if each("post", "draft") == "post" {
      "/posts/{cast.agency.send(Server.writing.send(cast.client_id, saved))}/edit"
    } else {
      "/drafts/{cast.agency.send(Server.drafts.add(cast.client_id, saved))}"
    }

    (tab, is_replaced) = (editor_at(cast, path), each(true, false))
    if is_replaced { tab.type("Replace picture 1", "B") }
    tab.type("Text", "Loaves £4")
    leave_and_return(tab)
    expect tab.value("Text") == if is_replaced { "Loaves £5" } else { "Loaves £4" }
    expect notices(tab).contains(not_kept) == is_replaced and previewed(cast, tab) == [file_a]
  })
}

type PictureChange = add | remove | move | replace | begin_replacing | describe

// The editor's text, and its pictures' addresses and descriptions.
fn work_in(tab: BrowserTab) -> (Text, List<Text>, List<Text>) {
  count = tab.count(css(".picture input[aria-label^=Description]"))
  descriptions = List.filled_by(count, i => tab.value("Description of picture {i + 1}"))
  (tab.value("Text"), shown(tab), descriptions)
}

test "unsaved work comes back whole, or else it's quoted and none of it does" {
  set_time_limit(5m)
  play(() => {
    cast = Cast()
    id = cast.send_with("Rye", [cast.upload(file_a, "Rye"), cast.upload(file_b, "Oats")])
    tab = editor_at(cast, "/posts/{id}/edit")
    (saved, is_text_first) = (work_in(tab), each(true, false))
    if is_text_first { tab.type("Text", "Loaves £4") }
    change = PictureChange.all[each(0..PictureChange.all.size)]
    match change {
      :add => add_pictures(tab, ["C"])
      :remove => tab.click("Remove picture 2")
      :move => move_up(tab, 2)
      :replace => tab.type("Replace picture 2", "C")
      :begin_replacing => {
        tab.set_network(:late_reply(1m))
        tab.type("Replace picture 2", "C")
      }
      :describe => tab.type("Description of picture 2", "Spelt")
    }

    if not is_text_first { tab.type("Text", "Loaves £4") }
    unsaved = work_in(tab)
    leave_and_return(tab)
    is_typed = change is :describe
    expect work_in(tab) == if is_typed { unsaved } else { saved }
    expect notices(tab).contains(not_kept) != is_typed
  })
}
