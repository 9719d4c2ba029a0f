// The arranger inserts, cuts and restores through the page.
import test_tabs { BrowserTab, css }
import server/scenarios { becomes_true, wait }
import ./main { play }
import ./rehearsal { lettered_canon, renumbered, song_with_verses }
import ./screens { click_and_lose_touch, listed_handovers, strip_labels }

fn listed_changes(tab: BrowserTab) -> List<Text> { tab.texts(css(".changes li > div")) }

fn fill_in_insertion(desk: BrowserTab, count: Str, before: Str) {
  for target in ["Edit", "Insert bars…"] { desk.click(target) }
  desk.type("How many bars", count)
  desk.type("Before bar", before)
}

fn begin_cut(desk: BrowserTab, first: Str, last: Str) {
  for target in ["Edit", "Cut bars…"] { desk.click(target) }
  desk.type("From bar", first)
  desk.type("To bar", last)
  desk.click("Cut…")
}

test "the arranger inserts bars, and a player's open screens follow" with scenarios, test_tabs {
  play(() => {
    canon = lettered_canon()
    (desk, vi) = (canon.ann.open_tab(canon.address()), canon.player(:viola))
    (tab, list) = (vi.open_tab(canon.address()), vi.open_tab("/quartets/{canon.quartet_id}"))
    expect not tab.is_visible("Changes to the bars")
    fill_in_insertion(desk, "4", "9")
    desk.click("Insert")
    expect becomes_true(2s, () => listed_changes(tab) == ["4 bars inserted before bar 9"])
    expect strip_labels(tab, :viola)
      == ["Viola, bars 1–8: idle", "Viola, bars 9–12: not marked", "Viola, bars 13–20: idle"]
    expect tab.texts(css(".notes li"))
      == ["High Violin I · Bars 5–8 · Awkward", "High Violin I · Bars 13–16 · Awkward"]
    expect listed_handovers(tab)
      == ["4 bars Bars 5–8 Violin I to Viola", "4 bars Bars 13–16 Violin I to Viola"]
    for section in ["A, bars 1–12", "B, bars 13–16", "C, bars 17–20"] {
      expect tab.is_visible("Select {section}")
    }

    expect becomes_true(2s, () => list.texts(css("td .badge.primary")) == ["4 bars"])

    fill_in_insertion(desk, "1", "")
    desk.click("At the end, after bar 20")
    desk.click("Insert")
    expect listed_changes(desk)
      == ["1 bar inserted at the end, after bar 20", "4 bars inserted before bar 9"]
  })
}

test "an insertion or a cut that doesn't fit is explained" with scenarios, test_tabs {
  (is_cut, one, other, message) = each(
    (false, "0", "1", "Enter a number from 1 to 999."),
    (false, "984", "1", "A song can have up to 999 bars, and this one has 16."),
    (false, "1", "18", "This song ends at bar 16."),
    (true, "1", "16", "A cut has to leave at least one bar."),
    (true, "15", "17", "Choose a range from bar 1 to bar 16."),
    (true, "9", "8", "Choose a range from bar 1 to bar 16."),
  )
  play(() => {
    canon = lettered_canon()
    desk = canon.ann.open_tab(canon.address())
    if is_cut {
      begin_cut(desk, one, other)
    } else {
      fill_in_insertion(desk, one, other)
      desk.click("Insert")
    }

    expect desk.is_visible(message) and canon.report().changes.is_empty()
  })
}

test "a cut asks first, and says what will go" with scenarios, test_tabs {
  (first, last, effects) = each(
    ("7", "10", "12 bars. Violin I and Viola have marks there. No section will go."),
    ("9", "12", "12 bars. Violin I and Viola have marks there. Section B will go."),
    ("13", "15", "13 bars. Viola has marks there. No section will go."),
    ("2", "16", "1 bar. Violin I and Viola have marks there. Sections B and C will go."),
    ("16", "16", "15 bars. Nobody has marks there. No section will go."),
  )
  play(() => {
    canon = lettered_canon()
    canon.mark(:viola, 16, 16, none)
    (before, desk) = (canon.report(), canon.ann.open_tab(canon.address()))
    begin_cut(desk, first, last)
    expect desk.is_visible("The song will have {effects}")
    desk.press("escape")
    expect canon.report() == before

    wait(1s)
    desk.click("Cut…")
    desk.click("Cut")
    expect desk.count(css("dialog")) == 0
      and effects.starts_with("{canon.letters(:viola).size} bar")
    for name in ["B", "C"] {
      expect canon.section_starts().contains(name) != effects.contains(" {name} ")
    }
  })
}

test "the arranger restores the latest cut, once, and everyone sees the list"
    with scenarios, test_tabs {
  play(() => {
    canon = lettered_canon()
    canon.ann.send(canon.passing(:first_violin, :viola, 5, 12))
    (desk, tab) =
      (canon.ann.open_tab(canon.address()), canon.player(:cello).open_tab(canon.address()))
    for last in ["6", "8"] {
      begin_cut(desk, "3", last)
      desk.click("Cut")
    }

    expect not desk.is_visible("Passed on") and desk.count(css(".changes button")) == 1
    expect becomes_true(2s, () => listed_changes(tab).size == 2)
    expect tab.count(css(".changes button")) == 0
    desk.click("Restore bars 3–8")
    expect desk.texts(css(".rewrites li"))
      == ["Bars 3–8, Violin I to Viola Waiting for Violin I and Viola Take back"]
    expect desk.count(css(".changes button")) == 0
    expect becomes_true(2s, () => {
      listed_changes(tab) == ["Bars 3–8 restored", "Bars 3–8 cut", "Bars 3–6 cut"]
    })
  })
}

test "a split handover is one entry, with one Take back" with scenarios, test_tabs {
  play(() => {
    var canon = lettered_canon()
    canon.ann.send(canon.passing(:first_violin, :viola, 5, 12))
    canon.renumber(canon.inserting(2, 9))
    desk = canon.ann.open_tab(canon.address())
    expect desk.texts(css(".rewrites p")) == ["Bars 5–8 and 11–14, Violin I to Viola"]
    desk.click("Take back Bars 5–8 and 11–14, Violin I to Viola")
    desk.click(css("dialog button", text: "Take back"))
    expect canon.letters(:first_violin) == "....aaaa..aaaa...."
  })
}

test "\"Title and length\" points to Insert and Cut, and a new length ends the offer of Restore"
    with scenarios, test_tabs {
  play(() => {
    var canon = lettered_canon()
    canon.renumber(canon.cutting(7, 10))
    desk = canon.ann.open_tab(canon.address())
    for (field, typed, offers) in [("Title", "Air", 1), ("Number of bars", "16", 0)] {
      for target in ["Edit", "Title and length…"] { desk.click(target) }
      expect desk.has_text(css("dialog"), "use Insert bars or Cut bars")
      desk.type(field, typed)
      desk.click("Save")
      expect desk.count(css(".changes button")) == offers
    }

    expect canon.letters(:viola) == "iiiiiiiiiiii...."
  })
}

type Stage = inserting | cutting | confirming

test "an insertion or a cut is refused if the bars are renumbered while it's being chosen"
    with scenarios, test_tabs {
  stage = Stage.all[each(0..Stage.all.size)]
  play(() => {
    var canon = lettered_canon()
    desk = canon.ann.open_tab(canon.address())
    if stage is :inserting { fill_in_insertion(desk, "1", "5") } else { begin_cut(desk, "5", "6") }
    if stage is :cutting { desk.press("escape") }
    canon.renumber(canon.inserting(2, 1))
    wait(2s)
    desk.click(match stage {
      :inserting => "Insert"
      :cutting => "Cut…"
      :confirming => "Cut"
    })

    expect desk.is_visible(renumbered) and canon.report().changes.size == 1
  })
}

test "a dialog that's opened again starts afresh, in the new numbers" with scenarios, test_tabs {
  play(() => {
    var song = song_with_verses()
    desk = song.ann.open_tab(song.address())
    fill_in_insertion(desk, "4", "")
    for target in ["At the end, after bar 32", "Cancel"] { desk.click(target) }
    song.renumber(song.inserting(2, 1))
    wait(2s)
    for target in ["Edit", "Insert bars…"] { desk.click(target) }
    expect desk.value("How many bars") == "" and not desk.is_checked("At the end, after bar 34")
    expect not desk.has_text(css("dialog"), "renumbered")

    desk.type("How many bars", "1")
    desk.type("Before bar", "7")
    desk.click("Insert")
    expect song.report().listing.details.bar_count == 35
    expect song.report().sections.map(it => it.first_bar) == [3, 12, 20]
    expect song.suggestions() == ["5-6 Vn I to Va", "8-9 Vn I to Va"]
  })
}

test "a late reply to an insertion doesn't close a dialog that has been opened since"
    with scenarios, test_tabs {
  play(() => {
    canon = lettered_canon()
    desk = canon.ann.open_tab(canon.address())
    fill_in_insertion(desk, "1", "5")
    click_and_lose_touch(desk, "Insert")
    wait(40s)  // Until 30 seconds have passed, its dialog can't be closed.
    desk.press("escape")
    for target in ["Edit", "Cut bars…"] { desk.click(target) }
    desk.set_network(:ok)
    wait(1m)
    expect listed_changes(desk).size == 1 and desk.texts(css("dialog h2")) == ["Cut bars"]
  })
}

test "on a phone, the arranger inserts, cuts and restores by tapping" with scenarios, test_tabs {
  play(() => {
    canon = lettered_canon()
    desk = canon.ann.open_tab(canon.address())
    desk.resize(320, 568)
    for (item, fields, presses) in [
      ("Insert bars…", ["How many bars", "Before bar"], ["Insert"][..]),
      ("Cut bars…", ["From bar", "To bar"], ["Cut…", "Cut"][..]),
    ] {
      for target in ["Edit", item] { desk.tap(target) }
      desk.type(fields[0], "2")
      desk.type(fields[1], "7")
      expect not desk.overflows_horizontally(css("dialog"))
      for target in presses { desk.tap(target) }
    }

    desk.tap("Restore bars 2–7")
    expect canon.letters(:first_violin) == "....aa..aaaaaa...."
    expect not desk.overflows_horizontally(css("html"))
  })
}
