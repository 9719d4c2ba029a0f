// Reads back what a song's screen shows, and compares it with answers that were worked out by hand.
import test_tabs { css }
import server/scenarios { becomes_true }
import ./main { play }
import ./rehearsal { marked_canon, rehearse }
import ./screens { drawn_bars, listed_handovers, strip_labels }

test "the handovers are the overlaps, longest first" with scenarios, test_tabs {
  play(() => {
    canon = marked_canon()
    tab = canon.ann.open_tab(canon.address())
    expect listed_handovers(tab) == [
      "10 bars Bars 29–38 Violin I to Viola",
      "4 bars Bars 5–8 Violin I to Viola",
      "1 bar Bar 10 Violin I to Violin II",
    ]
    expect tab.texts(css(".notes li"))
      == ["Just drones Viola · Bars 1–8 · Idle", "Octave leaps Violin I · Bars 5–10 · Awkward"]

    // The arranger's screen follows a player who changes their mind.
    canon.mark(:viola, 31, 36, :comfortable)
    expect becomes_true(2s, () => listed_handovers(tab).size == 4)
    expect listed_handovers(tab)[..3] == [
      "4 bars Bars 5–8 Violin I to Viola",
      "2 bars Bars 29–30 Violin I to Viola",
      "2 bars Bars 37–38 Violin I to Viola",
    ]
  })
}

test "each opinion is drawn over its own bars, in any window" with scenarios, test_tabs {
  play(() => {
    canon = marked_canon()
    tab = canon.ann.open_tab(canon.address())
    expect strip_labels(tab, :second_violin) == [
      "Violin II, bars 1–9: not marked",
      "Violin II, bars 10–12: idle",
      "Violin II, bars 13–40: not marked",
      "Violin II, bars 13–40: not marked",
    ]
    awkward = "[data-part=first_violin] .shade-awkward"
    expect drawn_bars(tab, awkward) == [(5, 10), (25, 32), (33, 38)]
    expect drawn_bars(tab, "[data-part=viola] .shade-idle") == [(1, 8), (29, 32), (33, 40)]
    expect drawn_bars(tab, ".system .chance").sorted() == [(5, 8), (10, 10), (29, 32), (33, 38)]
    expect tab.texts(css(".ruler")) == ["1 5 9 13 17 21 25 29 32", "33 37 40"]

    tab.click(css(".handovers .plain", showing: "Bar 10"))
    expect drawn_bars(tab, "[data-part$=violin] .picked") == [(10, 10), (10, 10)]
    expect tab.count(css(".picked")) == 2

    tab.resize(390, 800)
    expect drawn_bars(tab, awkward) == [(5, 8), (9, 10), (25, 32), (33, 38)]
    expect not tab.overflows_horizontally(css("html"))
  })
}

test "a song that nobody has marked has no handovers" with scenarios, test_tabs {
  play(() => {
    canon = rehearse(1)
    tab = canon.ann.open_tab(canon.address())
    expect strip_labels(tab, :cello) == ["Cello, bar 1: not marked"]
    expect tab.has_text(css(".empty"), "Nothing to hand over.")
  })
}
