// A player copies their marks through the page.
import test_server
import test_tabs { css }
import server/scenarios { becomes_true, kill, start, wait }
import ./account { sign_in_by_form }
import ./copying { in_place, nothing_to_copy, outside }
import ./main { play }
import ./rehearsal { renumbered, song_with_verses, verse }
import ./screens {
  any_notice, bar, begin_copy, click_and_lose_touch, listed_handovers, mark_by_fields, repeat_field,
  strip_labels,
}

test "a player copies a section, and the arranger's screen follows" with scenarios, test_tabs {
  play(() => {
    song = song_with_verses()
    desk = song.ann.open_tab(song.address())
    tab = song.player(:first_violin).open_tab(song.address())
    expect tab.is_disabled("Copy to…") and not desk.is_visible("Copy to…")
    tab.type("Note", "Later")
    for target in ["Select Verse, bars 1–8", "Copy to…"] { tab.click(target) }
    expect tab.is_visible("Copy bars 1–8") and tab.is_focused(repeat_field)
    tab.type(repeat_field, "17")
    tab.press("enter")
    expect tab.is_visible("Bars 1–8 copied to 17–24.") and tab.count(css("dialog, .selected")) == 0
    expect tab.value("Note") == "Later" and tab.texts(css(any_notice)) == []
    expect strip_labels(tab, :first_violin) == [
      "Violin I, bars 1–2: comfortable",
      "Violin I, bars 3–6: awkward. “High”",
      "Violin I, bars 7–16: not marked",
      "Violin I, bars 17–18: comfortable",
      "Violin I, bars 19–22: awkward. “High”",
      "Violin I, bars 23–32: not marked",
    ]

    expect becomes_true(2s, () => listed_handovers(desk).size == 2)
    expect listed_handovers(desk)
      == ["4 bars Bars 3–6 Violin I to Viola", "4 bars Bars 19–22 Violin I to Viola"]

    tab.click("Undo")
    expect song.marked(:first_violin) == verse
  })
}

test "a refused copy says why in its dialog, and another bar can be tried there"
    with scenarios, test_tabs {
  play(() => {
    song = song_with_verses()
    tab = song.player(:first_violin).open_tab(song.address())
    begin_copy(tab, 9, 16, "17")
    tab.click("Copy")
    expect tab.has_text(css("dialog"), nothing_to_copy)
    tab.click("Cancel")
    begin_copy(tab, 1, 8, "")
    for (to, why) in [("26", outside), ("1", in_place), ("0", outside)] {
      wait(1s)
      tab.type(repeat_field, to)
      tab.click("Copy")
      expect tab.has_text(css("dialog"), why) and song.marked(:first_violin) == verse
    }

    wait(1s)
    tab.type(repeat_field, "25")
    tab.click("Copy")
    expect tab.is_visible("Bars 1–8 copied to 25–32.")
    expect tab.texts(css(any_notice)) == []
    expect song.marked(:first_violin) == verse + ["25-26 comfortable", "27-30 awkward High"]
  })
}

test "keys in the dialog mark nothing, and leaving it keeps the selection"
    with scenarios, test_tabs {
  play(() => {
    song = song_with_verses()
    tab = song.player(:first_violin).open_tab(song.address())
    for target in [bar(3), "Copy to…"] { tab.click(target) }
    for key in ["i", "escape"] { tab.press_in("Cancel", key) }
    expect song.marked(:first_violin) == verse and tab.count(css("dialog")) == 0

    wait(1s)
    tab.click("Copy to…")
    tab.type(repeat_field, "32")
    tab.click("Copy")
    expect tab.is_visible("Bar 3 copied to 32.")
  })
}

test "a copy that's open across a renumbering is refused, and can be made afresh"
    with scenarios, test_tabs {
  is_on_its_way = each(false, true)
  play(() => {
    var song = song_with_verses()
    tab = song.player(:first_violin).open_tab(song.address())
    begin_copy(tab, 1, 8, "17")
    if is_on_its_way {
      tab.set_network(:late_request(1500ms))
      tab.click("Copy")
    }

    song.renumber(song.inserting(2, 1))
    wait(2s)
    expect tab.has_text(css("dialog"), renumbered) == is_on_its_way
    for _ in 0..2 {
      wait(2s)
      tab.click("Copy")
      expect tab.has_text(css("dialog"), renumbered)
      expect song.marked(:first_violin) == ["3-4 comfortable", "5-8 awkward High"]
    }

    tab.click("Cancel")
    expect tab.is_disabled("Copy to…")
    wait(1s)
    for target in ["Select Verse, bars 3–10", "Copy to…"] { tab.click(target) }
    expect tab.value(repeat_field) == ""
    tab.type(repeat_field, "19")
    tab.click("Copy")
    expect tab.is_visible("Bars 3–10 copied to 19–26.")
    expect song.letters(:first_violin) == "..ccaaaa..........ccaaaa.........."
  })
}

test "a copy isn't offered while a mark is being saved" with scenarios, test_tabs {
  play(() => {
    song = song_with_verses()
    tab = song.player(:first_violin).open_tab(song.address())
    tab.set_network(:late_request(1500ms))
    mark_by_fields(tab, "7", "8", "Idle")
    tab.click("Select Verse, bars 1–8")
    expect tab.is_disabled("Copy to…")
    expect becomes_true(5s, () => tab.is_enabled("Copy to…"))
    expect song.marked(:first_violin) == verse + ["7-8 idle"]
  })
}

// The repeat overlaps the selection, so a second copy would show.
test "a copy is made once, whatever the network does" with scenarios, test_tabs {
  play(() => {
    song = song_with_verses()
    tab = song.player(:first_violin).open_tab(song.address())
    begin_copy(tab, 1, 6, "3")
    tab.set_network(each(:lost_request(1), :lost_reply(1), :repeat(5s), :late_request(5s)))
    tab.click("Copy")
    wait(45s)
    expect tab.is_visible("Bars 1–6 copied to 3–8.")
    expect song.marked(:first_violin) == ["1-4 comfortable", "5-8 awkward High"]
    tab.click("Undo")
    expect song.marked(:first_violin) == verse
  })
}

test "Escape never closes a copy that's on its way, and Cancel only does after 30 seconds"
    with scenarios, test_tabs {
  play(() => {
    song = song_with_verses()
    tab = song.player(:first_violin).open_tab(song.address())
    begin_copy(tab, 1, 8, "17")
    click_and_lose_touch(tab, "Copy")
    tab.click("Cancel")
    wait(40s)
    tab.press("escape")
    expect tab.is_visible("Copy bars 1–8")
    tab.click("Cancel")
    expect not tab.is_visible("Copy bars 1–8")
    tab.set_network(:ok)
    expect becomes_true(1m, () => tab.is_visible("Bars 1–8 copied to 17–24."))
  })
}

type Trouble = outage | lost_replies | stopped_server | ended_session

test "a copy that fails says so in its dialog, and is tried again from there"
    with scenarios, test_tabs {
  trouble = Trouble.all[each(0..Trouble.all.size)]
  play(() => {
    song = song_with_verses()
    fay = song.player(:first_violin)
    tab = fay.open_tab(song.address())
    begin_copy(tab, 1, 6, "3")
    match trouble {
      :outage => tab.set_network(:offline)
      :lost_replies => tab.set_network(:lost_reply(test_server.every_time))
      :stopped_server => kill()
      :ended_session => expect fay.post("/_calls/sign_out", "").status() == 204
    }

    tab.click("Copy")
    if trouble is not :ended_session { tab.press("escape") }
    wait(1m)
    match trouble {
      :outage | :lost_replies => tab.set_network(:ok)
      :stopped_server => start([])
      :ended_session => sign_in_by_form(tab, "fay", "a-password")
    }

    wait(1m)
    expect tab.count(css("dialog [role=alert]")) == 1
    if trouble is :lost_replies {
      expect tab.has_text(css("dialog"), "This may or may not have been saved.")
    } else {
      expect song.marked(:first_violin) == verse
    }

    tab.click("Copy")
    expect tab.is_visible("Bars 1–6 copied to 3–8.")
    expect song.marked(:first_violin) == ["1-4 comfortable", "5-8 awkward High"]
    tab.click("Undo")
    expect song.marked(:first_violin) == verse
  })
}

// Each height is what the marking bar had before there was "Copy to…".
test "on a phone, a player copies by tapping, and the marking bar is no taller"
    with scenarios, test_tabs {
  set_time_limit(2m)
  (width, height, bar_height) = each((320, 568, 121.0), (390, 800, 121.0), (640, 360, 79.0))
  play(() => {
    song = song_with_verses()
    tab = song.player(:first_violin).open_tab(song.address())
    tab.resize(width, height)
    for target in ["Select Verse, bars 1–8", "Copy to…", "Copy"] {
      if target == "Copy" { tab.type(repeat_field, "17") }
      tab.tap(target)
      expect tab.bounding_box(css(".marking")).height <= bar_height
      expect not tab.overflows_horizontally(css(".marking"))
      expect not tab.overflows_horizontally(css("html"))
    }

    expect tab.is_visible("Bars 1–8 copied to 17–24.")
  })
}
