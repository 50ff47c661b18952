// What each screen shows of a post's pictures. A scene's <img> can't reach the server, so
// test/pictures.mjs checks how they load.
import test_tabs { css }
import server/scenarios { move_clock }
import ../share/content { Content }
import ./main { play }
import ./helpers/cast { Cast, fetch }
import ./helpers/samples { file_a, file_b, file_c }
import ./helpers/screens { addresses, shown }

with scenarios, test_tabs

test "a post's screen shows each picture and its description, and the agency can download them" {
  play(() => {
    cast = Cast.with_tips_after(3)
    (a, b) = (cast.upload(file_a, "A rye loaf"), cast.upload(file_b))
    id = cast.send_with("Rye", [a, b])
    path = each("/posts/{id}", "/?post={id}")
    tab = cast.reviewer.open_tab(path)
    expect shown(tab) == addresses([a, b]) and tab.texts(css("figcaption"))[0] == "A rye loaf"
    expect not tab.is_visible("Download picture 1")

    tab.click("Approve")
    cast.publish(id)
    agency = cast.agency.open_tab(path)
    for i, file in [file_a, file_b] {
      link = "Download picture {i + 1}"
      expect agency.attribute(link, "download") == "Rye {i + 1}"
      expect cast.agency.get(agency.attribute(link, "href") else "").bytes() == file
    }
  })
}

test "a yes from a screen whose picture has been replaced is refused" {
  play(() => {
    cast = Cast()
    (a, b) = (cast.upload(file_a), cast.upload(file_b))
    id = cast.send_with("Half price", [a], :offer)
    tab = cast.reviewer.open_tab("/posts/{id}")
    is_cut_off = each(true, false)
    if is_cut_off { tab.set_network(:offline) }
    cast.set_pictures(id, [b])
    expect shown(tab) == addresses(if is_cut_off { [a] } else { [b] })
    tab.set_network(:ok)
    tab.click("Approve")
    expect cast.card(id).status is :needs_yes and shown(tab) == addresses([b])
    tab.click("Approve")
    expect cast.card(id).status is :cleared(_)
  })
}

test "the history shows both sides an edit's pictures before and after" {
  play(() => {
    cast = Cast.with_tips_after(3)
    (a, b, c) = (cast.upload(file_a), cast.upload(file_b, "A bun"), cast.upload(file_c))
    id = cast.send_with("Rye", [a, b])
    cast.set_pictures(id, [a, c])
    cast.revise(id, Content { ..cast.card(id).content, title: "Spelt" })
    move_clock(216h)
    for reader in [copy cast.reviewer, copy cast.agency] {
      tab = reader.open_tab("/posts/{id}")
      expect shown(tab, "[aria-label='Pictures before']") == addresses([a, b])
      expect shown(tab, "[aria-label='Pictures after']") == addresses([a, c])
      expect tab.is_visible("A bun") and tab.is_visible("Its 2 pictures stayed the same.")
      expect tab.count(css("p", text: "Only its pictures changed.")) == 1
      expect not tab.is_visible("No changes")
      expect fetch(reader, b.id).bytes() == file_b
    }
  })
}

test "the calendar, the lists and the record count a post's pictures, and load none" {
  play(() => {
    cast = Cast.with_tips_after(3)
    id = cast.send_with("Rye", [cast.upload(file_a), cast.upload(file_b)])
    _ = (cast.send_with("Spelt", [cast.upload(file_c)]), cast.send("Oats"))
    tab = cast.reviewer.open_tab("/")
    expect tab.texts(css(".entry small span")) == ["Tip", "2 pictures", "Tip", "1 picture", "Tip"]
    expect tab.is_visible("Rye: Counting down · 2 pictures")
    expect tab.texts(css(".inbox .muted"))
      == ["Tip · Wed, Mar 10 · 2 pictures", "Tip · Wed, Mar 10 · 1 picture", "Tip · Wed, Mar 10"]
    expect tab.count(css("img, .frame")) == 0

    tab.click("Posts")
    expect tab.texts(css(".title small"))
      == ["Tip · Instagram · 2 pictures", "Tip · Instagram · 1 picture", "Tip · Instagram"]
    expect tab.count(css("img, .frame")) == 0

    cast.withdraw(id)
    tab.click("Record")
    expect tab.texts(css(".title small")) == ["Tip · Instagram · 2 pictures"]
    expect tab.count(css("img, .frame")) == 0
  })
}
