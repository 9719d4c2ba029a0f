// Screens that are open while the bars are renumbered.
import test_tabs { css }
import server/scenarios { becomes_true, wait }
import ./main { play }
import ./rehearsal { lettered_canon, renumbered }
import ./screens { any_notice, bar, mark_by_fields }

test "an open screen clears its selected bars, and keeps its note" with scenarios, test_tabs {
  play(() => {
    var canon = lettered_canon()
    tab = canon.player(:cello).open_tab(canon.address())
    mark_by_fields(tab, "1", "2", "Idle")
    tab.type("Note", "Shift")
    tab.click(css(".handovers .plain"))
    tab.click(bar(9))
    canon.renumber(canon.inserting(4, 9))
    expect becomes_true(2s, () => tab.is_visible("Any time · 20 bars"))
    expect tab.value("First bar") == "" and tab.value("Last bar") == ""
    expect tab.count(css(".selected, .picked")) == 0 and tab.value("Note") == "Shift"
    expect tab.is_visible("Press a range's first and last bars in your strip.")
    expect tab.texts(css(any_notice)) == []

    wait(1s)
    for target in [bar(13), "Awkward"] { tab.click(target) }
    expect canon.letters(:cello) == "ii..........a......."
    expect tab.texts(css(".notes li")).last() == "Shift Cello · Bar 13 · Awkward"
  })
}

test "typed bar numbers don't come back to a screen that has been renumbered"
    with scenarios, test_tabs {
  reloads = each(false, true)
  play(() => {
    var canon = lettered_canon()
    tab = canon.player(:cello).open_tab(canon.address())
    tab.type("First bar", "9")
    if reloads { tab.set_network(:offline) } else { tab.click("Players") }
    canon.renumber(canon.inserting(4, 1))
    if reloads {
      tab.set_network(:ok)
      tab.reload()
    } else {
      tab.back()
    }

    expect becomes_true(2s, () => tab.is_visible("Any time · 20 bars"))
    wait(1s)
    expect tab.value("First bar") == "" and tab.is_disabled("Awkward")
  })
}

test "Undo works at the first press after a renumbering" with scenarios, test_tabs {
  play(() => {
    var canon = lettered_canon()
    canon.mark(:viola, 1, 4, :awkward)
    tab = canon.player(:viola).open_tab(canon.address())
    canon.renumber(canon.inserting(2, 3))
    wait(2s)
    tab.click("Undo")
    expect canon.letters(:viola) == "ii..iiiiiiiiiiiiii"
  })
}

test "a mark that's waiting or on offer ends as one notice, which can't be sent again"
    with scenarios, test_tabs {
  is_on_offer = each(false, true)
  play(() => {
    var canon = lettered_canon()
    tab = canon.player(:cello).open_tab(canon.address())
    tab.set_network(:offline)
    tab.type("Note", "Shift")
    mark_by_fields(tab, "9", "12", "Awkward")
    wait(if is_on_offer { 40s } else { 2s })
    canon.renumber(canon.inserting(4, 1))
    canon.renumber(canon.cutting(17, 20))
    tab.set_network(:ok)
    wait(20s)
    if is_on_offer { tab.click("Send again") }
    expect tab.texts(css(any_notice))
      == ["Not saved in Canon. Bars 9–12: awkward. “Shift” {renumbered} ×"]
    expect not tab.is_visible("Send again") and canon.letters(:cello) == ".".repeat(16)

    mark_by_fields(tab, "13", "16", "Awkward")
    expect canon.letters(:cello) == "............aaaa"
  })
}

type Form = pass_on | sections | length

test "a dialog that was open across a renumbering is refused, however often it's sent"
    with scenarios, test_tabs {
  form = Form.all[each(0..Form.all.size)]
  play(() => {
    var canon = lettered_canon()
    desk = canon.ann.open_tab(canon.address())
    (opening, field, typed): (List<Str>, Str, Str) = match form {
      :pass_on => (["Pass on bars 5–12 from Violin I to Viola"], "From bar", "9")
      :sections => (["Edit", "Sections…"], "First bar of section 1", "3")
      :length => (["Edit", "Title and length…"], "Number of bars", "12")
    }

    for target in opening { desk.click(target) }
    desk.type(field, typed)
    canon.renumber(canon.inserting(1, 2))
    before = canon.report()
    expect becomes_true(2s, () => desk.has_text(css("dialog"), "renumbered since you opened this"))
    for _ in 0..3 {
      wait(2s)
      if desk.is_visible("Keep mine") { desk.click("Keep mine") }
      desk.click(css("dialog footer .primary"))
    }

    expect desk.is_visible(renumbered) and canon.report() == before
  })
}
