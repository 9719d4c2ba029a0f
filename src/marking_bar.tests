// A player marks their part through the page.
import test_tabs { BrowserTab, css }
import server/scenarios { becomes_true, wait }
import ../share/bars { Bars, between }
import ../share/parts { Part }
import ./account { sign_in_by_form }
import ./main { play }
import ./marks { Opinion }
import ./rehearsal { details_of, rehearse, song_with_verses, verse }
import ./screens {
  any_notice, bar, click_with_replies_lost, covers_a_control, drawn_bars, listed_handovers,
  mark_by_fields, put_on_offer, stet_notice,
}
import ./songs

test "a player types a range and a note, unmarks a bar, and undoes that" with scenarios, test_tabs {
  play(() => {
    canon = rehearse(8)
    tab = canon.player(:viola).open_tab(canon.address())
    expect tab.is_disabled("Awkward") and tab.is_disabled("Undo")
    tab.type("Note", "High C")
    mark_by_fields(tab, "2", "7", "Awkward")
    expect tab.is_visible("Bars 2–7: awkward.") and tab.value("Note") == ""
    expect tab.texts(css(".notes li")) == ["High C Viola · Bars 2–7 · Awkward"]

    mark_by_fields(tab, "4", "", "Unmark")
    expect canon.letters(:viola) == ".aa.aaa."
    tab.click("Undo")
    expect canon.letters(:viola) == ".aaaaaa." and tab.is_disabled("Undo")
  })
}

test "Undo after a mark that changes nothing changes no bar, and is used up"
    with scenarios, test_tabs {
  (first, last, button) = each(("1", "2", "Comfortable"), ("30", "31", "Unmark"))
  play(() => {
    song = song_with_verses()
    tab = song.player(:first_violin).open_tab(song.address())
    mark_by_fields(tab, "9", "12", "Awkward")
    mark_by_fields(tab, first, last, button)
    tab.click("Undo")
    expect song.marked(:first_violin) == verse + ["9-12 awkward"] and tab.is_disabled("Undo")
  })
}

test "neighboring ranges are joined, whatever spaces were typed round a note"
    with scenarios, test_tabs {
  play(() => {
    song = song_with_verses()
    tab = song.player(:first_violin).open_tab(song.address())
    tab.type("Note", "  High ")
    mark_by_fields(tab, "7", "8", "Awkward")
    expect tab.texts(css(".notes li")) == ["High Violin I · Bars 3–8 · Awkward"]
    tab.type("Note", "Low")
    mark_by_fields(tab, "9", "10", "Awkward")
    expect listed_handovers(tab) == ["8 bars Bars 3–10 Violin I to Viola"]
  })
}

test "an Undo that's refused after a handover works at the next press" with scenarios, test_tabs {
  play(() => {
    song = song_with_verses()
    tab = song.player(:first_violin).open_tab(song.address())
    song.ann.send(song.passing(:first_violin, :viola, 3, 4))
    wait(1m)
    before = song.report()
    tab.click("Undo")
    expect tab.has_text(css(stet_notice), "this has changed since you opened it")
    expect song.report() == before

    wait(1s)
    tab.click("Undo")
    expect song.marked(:first_violin) == ["1-2 comfortable"] and song.suggestions().is_empty()
    expect tab.texts(css(".rewrites li")) == ["Bars 3–4, Violin I to Viola Waiting for Viola"]
  })
}

test "a player presses a range's ends in either order, and then a key" with scenarios, test_tabs {
  play(() => {
    canon = rehearse(8)
    tab = canon.player(:cello).open_tab(canon.address())
    tab.click(bar(6))
    tab.click(bar(3))
    expect tab.is_visible("Bars 3–6: how did it feel?")
    tab.press("i")
    tab.click(bar(8))
    tab.press("c")
    expect canon.letters(:cello) == "..iiii.c"

    // Neither a letter in the note nor one after Escape marks anything.
    tab.click(bar(1))
    tab.press_in("Note", "a")
    tab.press("escape")
    tab.press_in(css(".chart"), "a")
    expect canon.letters(:cello) == "..iiii.c" and tab.value("First bar") == ""
  })
}

test "a drag can run from one line to the next, and ends when it's let go"
    with scenarios, test_tabs {
  play(() => {
    canon = rehearse(40)
    tab = canon.player(:viola).open_tab(canon.address())
    tab.drag(bar(30), bar(35))
    tab.hover(bar(38))
    expect drawn_bars(tab, "[data-part=viola] .selected") == [(30, 32), (33, 35)]
    tab.click("Idle")
    expect canon.letters(:viola) == "{".".repeat(29)}iiiiii....."
  })
}

test "on a phone, a player taps a range's two ends" with scenarios, test_tabs {
  play(() => {
    canon = rehearse(12)
    tab = canon.player(:viola).open_tab(canon.address())
    tab.resize(360, 740)
    for target in [bar(7), bar(10), "Awkward"] { tab.tap(target) }
    expect canon.letters(:viola) == "......aaaa.."
    for address in [canon.address(), "/quartets/{canon.quartet_id}"] {
      tab.visit(address)
      expect not tab.overflows_horizontally(css("html"))
    }
  })
}

test "a range that's backward or past the end is explained" with scenarios, test_tabs {
  play(() => {
    canon = rehearse(8)
    tab = canon.player(:viola).open_tab(canon.address())
    tab.type("First bar", "5")
    tab.type("Last bar", each("4", "9"))
    expect tab.is_visible("Enter a range of bars from 1 to 8.") and tab.is_disabled("Idle")
  })
}

test "only a player's own strip can be pressed, and the arranger has none"
    with scenarios, test_tabs {
  play(() => {
    canon = rehearse(8)
    tab = canon.player(:second_violin).open_tab(canon.address())
    expect tab.count(css(".cell")) == 8 and tab.count(css("[data-part=second_violin] .cell")) == 8
    desk = canon.ann.open_tab(canon.address())
    expect desk.count(css(".cell")) == 0 and not desk.is_visible("First bar")
  })
}

test "marks are saved in order, whatever the network does" with scenarios, test_tabs {
  play(() => {
    canon = rehearse(8)
    tab = canon.player(:viola).open_tab(canon.address())
    tab.set_network(each(:lost_request(1), :lost_reply(1), :repeat(5s), :late_request(5s)))
    mark_by_fields(tab, "1", "8", "Comfortable")
    mark_by_fields(tab, "3", "4", "Awkward")
    wait(45s)
    expect canon.letters(:viola) == "ccaacccc"
  })
}

test "a player whose mark is overtaken by a shorter song is told why" with scenarios, test_tabs {
  play(() => {
    canon = rehearse(8)
    tab = canon.player(:viola).open_tab(canon.address())
    tab.set_network(:late_request(1s))
    mark_by_fields(tab, "5", "8", "Idle")
    canon.resize_song(6)
    expect becomes_true(5s, () => tab.has_text(css("body"), "This song ends at bar 6."))
    expect canon.letters(:viola) == "......"
  })
}

// ## On a bad connection

test "a mark that an outage stops is named, and can be sent again" with scenarios, test_tabs {
  play(() => {
    canon = rehearse(8)
    tab = canon.player(:viola).open_tab(canon.address())
    tab.set_network(:offline)
    tab.type("Note", "High C")
    mark_by_fields(tab, "1", "2", "Awkward")
    tab.type("Note", "Bored")
    mark_by_fields(tab, "5", "6", "Idle")
    wait(40s)  // The page has given up on the first, and is still trying the second.
    tab.set_network(:ok)
    expect becomes_true(30s, () => canon.letters(:viola) == "....ii..")
    expect tab.has_text(css("body"), "Not saved in Canon. Bars 1–2: awkward. “High C”")

    tab.click("Send again")
    expect canon.letters(:viola) == "aa..ii.." and not tab.is_visible("Send again")
    expect tab.texts(css(".notes li"))
      == ["High C Viola · Bars 1–2 · Awkward", "Bored Viola · Bars 5–6 · Idle"]
  })
}

test "a mark that had arrived and is sent again is a second change" with scenarios, test_tabs {
  play(() => {
    song = song_with_verses()
    tab = song.player(:first_violin).open_tab(song.address())
    tab.type("First bar", "9")
    tab.type("Last bar", "12")
    click_with_replies_lost(tab, "Awkward")
    expect tab.texts(css(any_notice)) is [notice] and notice.starts_with("Perhaps not saved")
    for target in ["Send again", "Undo"] { tab.click(target) }
    expect song.marked(:first_violin) == verse + ["9-12 awkward"] and tab.is_disabled("Undo")
  })
}

test "a mark that's sent again is the newest, and the one that Undo takes back"
    with scenarios, test_tabs {
  play(() => {
    song = song_with_verses()
    tab = song.player(:first_violin).open_tab(song.address())
    put_on_offer(tab, "9", "12", "Awkward", "")
    mark_by_fields(tab, "11", "14", "Comfortable")
    tab.click("Send again")
    expect song.marked(:first_violin) == verse + ["9-12 awkward", "13-14 comfortable"]
    tab.click("Undo")
    expect song.marked(:first_violin) == verse + ["11-14 comfortable"]
  })
}

test "on a phone, a player goes on marking with three marks on offer" with scenarios, test_tabs {
  play(() => {
    canon = rehearse(16)
    tab = canon.player(:viola).open_tab(canon.address())
    tab.resize(390, 800)
    tab.set_network(:offline)
    tab.type("Note", "High C")
    mark_by_fields(tab, "1", "2", "Awkward")
    mark_by_fields(tab, "4", "5", "Idle")
    mark_by_fields(tab, "7", "8", "Comfortable")
    wait(100s)
    tab.set_network(:ok)
    wait(10s)
    expect not tab.has_text(css("body"), "This page has changed")
    expect not covers_a_control(tab)

    for target in [bar(10), bar(12), "Idle"] { tab.tap(target) }
    expect canon.letters(:viola) == ".........iii...." and tab.count("Send again") == 3
    for (offer, letters) in [
      ("Bars 1–2: awkward. “High C”", "aa.......iii...."),
      ("Bars 7–8: comfortable.", "aa....cc.iii...."),
      ("Bars 4–5: idle.", "aa.ii.cc.iii...."),
    ] {
      wait(1s)
      place = tab.texts(css(".toast")).find_where(it => it.contains(offer)) else -1
      tab.tap(css(".toast:nth-of-type({place + 1}) button", text: "Send again"))
      expect canon.letters(:viola) == letters
    }

    expect tab.texts(css(".notes li")) == ["High C Viola · Bars 1–2 · Awkward"]
  })
}

type Trouble = outage(Duration) | shorter_song | ended_session

test "whatever goes wrong, each mark is either saved or offered again with its note"
    with scenarios, test_tabs {
  trouble: Trouble =
    each(:outage(10s), :outage(40s), :outage(70s), :outage(3m), :shorter_song, :ended_session)
  moves_on = each(false, true)
  play(() => {
    canon = rehearse(8)
    _ = canon.ann.send(Server.songs.add(canon.quartet_id, details_of("Air", 8)))
    tab = canon.player(:viola).open_tab(canon.address())
    tab.set_network(if trouble is :outage(_) { :offline } else { :late_request(1500ms) })
    marks = [(7, "Leaps"), (1, "High C"), (4, "Too fast")]
    for (first, note) in marks {
      tab.type("Note", note)
      mark_by_fields(tab, "{first}", "{first + 1}", "Awkward")
    }

    if moves_on { tab.click("Next song") }
    match trouble {
      :outage(length) => wait(length)
      :shorter_song => canon.resize_song(4)
      :ended_session => expect canon.player(:viola).post("/_calls/sign_out", "").status() == 204
    }

    if trouble is :outage(_) { tab.set_network(:ok) }
    wait(1m)
    if trouble is :ended_session { sign_in_by_form(tab, "vi", "a-password") }
    saved = copy canon.report().strips[Int(Part.viola)].stretches
    for (first, note) in marks {
      range = between(first, first + 1)
      is_saved = saved.any(it => it.bars == range and it.shade is :awkward and it.note == note)
      expect is_saved != tab.has_text(css("body"), "{range.label()}: awkward. “{note}”")
    }

    // Each has that one notice, and the page adds none of its own.
    expect tab.count(css(".toast")) == marks.size - saved.count(it => it.shade is :awkward)
    expect tab.texts(css(stet_notice)) == []

    canon.resize_song(8)
    for _ in 0..tab.count(css(".toast")) {
      wait(1s)
      tab.click(css(".toast:last-of-type button", text: "Send again"))
    }

    expect canon.letters(:viola) == "aa.aa.aa"
  })
}

// A tap fails if no scrolling uncovers its target.
test "however many marks are on offer, no notice is in a player's way" with scenarios, test_tabs {
  set_time_limit(3m)
  (width, height) = each((320, 568), (390, 800), (800, 390), (1024, 700))
  offers = each(1, 9)
  play(() => {
    canon = rehearse(64)
    _ = canon.ann.send(Server.songs.add(canon.quartet_id, details_of("Air", 8)))
    tab = canon.player(:first_violin).open_tab(canon.address())
    tab.resize(width, height)
    tab.set_network(:offline)
    tab.type("Note", "Far too high. ".repeat(10))
    for number in 1..=offers { mark_by_fields(tab, "{number}", "", "Awkward") }
    wait(35s * offers)
    expect tab.count("Send again") == offers

    // The outage goes on, so the page also says that it's waiting and out of date.
    for end in [bar(1), bar(64)] {
      tab.scroll_by("All bars", 0.0, tab.bounding_box(end).y - F64(height) / 3.0)
      tab.tap(end)
    }

    tab.tap("Idle")
    wait(5s)
    expect not covers_a_control(tab)

    tab.set_network(:ok)
    wait(20s)
    tab.tap("Next song")
    for _ in 0..offers {
      wait(1s)
      tab.tap(css(".toast:last-of-type button", text: "Send again"))
    }

    expect canon.letters(:first_violin) == "a".repeat(offers) + "i".repeat(64 - offers)
  })
}

test "a bar that's pressed while the last is being saved begins a new range"
    with scenarios, test_tabs {
  play(() => {
    canon = rehearse(8)
    canon.mark(:viola, 1, 8, :comfortable)
    tab = canon.player(:viola).open_tab(canon.address())
    tab.set_network(:late_request(1500ms))
    for (number, key) in [(2, "a"), (7, "i")] {
      tab.click(bar(number))
      tab.press(key)
    }

    wait(10s)
    expect canon.letters(:viola) == "caccccic"
  })
}

test "a note that's still being saved doesn't go on the next range too" with scenarios, test_tabs {
  play(() => {
    canon = rehearse(8)
    tab = canon.player(:viola).open_tab(canon.address())
    tab.set_network(:late_request(1500ms))
    tab.type("Note", "High C")
    mark_by_fields(tab, "1", "2", "Awkward")
    mark_by_fields(tab, "5", "8", "Idle")
    wait(10s)
    expect tab.texts(css(".notes li")) == ["High C Viola · Bars 1–2 · Awkward"]
  })
}

test "Undo doesn't overtake the mark that it's meant for" with scenarios, test_tabs {
  play(() => {
    canon = rehearse(8)
    canon.mark(:viola, 1, 8, :comfortable)
    tab = canon.player(:viola).open_tab(canon.address())
    tab.set_network(:late_request(1500ms))
    mark_by_fields(tab, "1", "2", "Comfortable")
    mark_by_fields(tab, "5", "8", "Idle")
    expect becomes_true(10s, () => tab.is_enabled("Undo"))
    tab.click("Undo")
    wait(10s)
    expect canon.letters(:viola) == "cccccccc"
  })
}

type ShortBar = Int where 1 <= it <= 8

type Selecting =
  | press_one(ShortBar)
  | press_ends(ShortBar, ShortBar)
  | type_first(ShortBar)
  | type_ends(ShortBar, ShortBar)
  | all_bars

// Returns the range that a player would mean by it.
fn select(tab: BrowserTab, selecting: Selecting) -> Bars {
  match selecting {
    :press_one(only) => {
      tab.click(bar(only))
      between(only, only)
    }
    :press_ends(one, other) => {
      for end in [one, other] { tab.click(bar(end)) }
      between(one, other)
    }
    :type_first(only) => {
      tab.type("First bar", "{only}")
      between(only, only)
    }
    :type_ends(one, other) => {
      tab.type("First bar", "{min(one, other)}")
      tab.type("Last bar", "{max(one, other)}")
      between(one, other)
    }
    :all_bars => {
      tab.click("All bars")
      between(1, 8)
    }
  }
}

table button_for(opinion: Opinion?) -> Str {
  some(:awkward)     => "Awkward"
  some(:comfortable) => "Comfortable"
  some(:idle)        => "Idle"
  none               => "Unmark"
}

// Milliseconds before the player goes on. A save takes 1,900 here, and under 500 is a double press.
type Pause = Int where 600 <= it <= 2200

data Turn { selecting: Selecting, opinion: Opinion?, has_note: Bool, pause: Pause, undoes: Bool }

// The violist uses the page, and the cellist sends the server what the violist means.
test "the page saves what the player meant, however slow the connection" (turns: [Turn; 6])
    with scenarios, test_tabs {
  play(() => {
    canon = rehearse(8)
    tab = canon.player(:viola).open_tab(canon.address())
    for i, turn in turns {
      tab.set_network(:late_request(1900ms), optional: true)
      range = select(tab, turn.selecting)
      note = if turn.has_note { Text("Note {i}") } else { "" }
      if turn.has_note { tab.type("Note", note) }
      tab.click(button_for(turn.opinion))
      canon.mark(:cello, range.first, range.last, turn.opinion, note)
      wait(1ms * turn.pause)
      if turn.undoes and tab.is_enabled("Undo") {
        tab.click("Undo")
        _ = canon.player(:cello).post_call(canon.undoing(:cello))
      }
    }

    wait(20s)
    strips = canon.report().strips
    expect strips[Int(Part.viola)].stretches == strips[Int(Part.cello)].stretches
  })
}
