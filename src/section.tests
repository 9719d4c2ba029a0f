// The arranger names a song's sections, and the players select by them.
import calls { Edit }
import test_tabs { BrowserTab, css }
import server/scenarios
import ./main { play }
import ./rehearsal { rehearse }
import ./section { Section }
import ./songs

fn add_row(tab: BrowserTab, row: Int, name: Str, first_bar: Str) {
  tab.click("Add a section")
  tab.type("Name of section {row}", name)
  tab.type("First bar of section {row}", first_bar)
}

test "sections are put in order, and can't share a bar or begin too late"
    with scenarios, test_tabs {
  play(() => {
    canon = rehearse(12)
    desk = canon.ann.open_tab(canon.address())
    desk.click("Edit")
    desk.click("Sections…")
    add_row(desk, 1, "Chorus", "9")
    add_row(desk, 2, "Verse", "9")
    desk.click("Save")
    expect desk.is_visible("Two sections begin at bar 9.")
    desk.type("First bar of section 2", "13")
    desk.click("Save")
    expect desk.is_visible("Verse begins after the last bar, which is 12.")
    desk.type("First bar of section 2", "3")
    desk.click("Save")
    expect desk.texts(css(".section")) == ["Verse", "Chorus"]

    desk.click("Edit")
    desk.click("Sections…")
    desk.click("Remove section 1")
    desk.click("Save")
    expect desk.texts(css(".section")) == ["Chorus"]
  })
}

test "a player marks the whole song, and then one section" with scenarios, test_tabs {
  play(() => {
    canon = rehearse(16)
    _ = canon.ann.send(canon.setting_sections([("A", 3), ("B", 7), ("C", 15)]))
    canon.resize_song(10)

    tab = canon.player(:cello).open_tab(canon.address())
    expect tab.texts(css(".section")) == ["A", "B"] and tab.is_visible("Select B, bars 7–10")
    tab.click("All bars")
    tab.click("Comfortable")
    tab.click("Select A, bars 3–6")
    tab.click("Idle")
    expect canon.letters(:cello) == "cciiiicccc"
  })
}

test "two sections can't have the same id, which the page tells its rows apart by" with scenarios {
  play(() => {
    canon = rehearse(12)
    twins = [("A", 1), ("B", 5), ("C", 9)].map(((name, first_bar)) => Section {
      id: first_bar % 8,
      name,
      first_bar,
    })

    expect canon.ann.send(
      Server.songs.set_sections(canon.quartet_id, canon.song_id, Edit.of([], twins), 0)
    ) fails e and e.message == "Two sections have the same id."
    expect canon.report().sections.is_empty()
  })
}
