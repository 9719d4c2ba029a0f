// Reads back what a song's screen shows, and compares it with answers that were worked out by hand.
import test_tabs { BrowserTab, css }
import server/scenarios { becomes_true }
import ../share/parts { Part }
import ./main { play }
import ./rehearsal { Rehearsal, rehearse }

// The Canon has 40 bars, so it takes two lines in a wide window.
pub fn marked_canon() -> Rehearsal {
  canon = rehearse(40)
  canon.mark(:first_violin, 1, 40, :comfortable)
  canon.mark(:first_violin, 5, 10, :awkward, "Octave leaps")
  canon.mark(:first_violin, 25, 38, :awkward)
  canon.mark(:second_violin, 10, 12, :idle)
  canon.mark(:viola, 1, 8, :idle, "Just drones")
  canon.mark(:viola, 29, 40, :idle)
  canon.mark(:cello, 1, 24, :comfortable)
  canon
}

pub fn listed_handovers(tab: BrowserTab) -> List<Text> { tab.texts(css(".handovers .plain")) }

// What a screen reader is told of each piece of a part's strip.
pub fn strip_labels(tab: BrowserTab, part: Part) -> List<Text> {
  var labels = List<Text>()
  for line in 1..=tab.count(css(".system")) {
    lane = ".system:nth-of-type({line}) [data-part={part.name}]"
    for place in 1..=tab.count(css("{lane} .stretch")) {
      labels.push(tab.name_of(css("{lane} .stretch:nth-child({place})")))
    }
  }

  labels
}

// The bars that each match is drawn over, by comparing its edges with the ruler's on that line.
pub fn drawn_bars(tab: BrowserTab, selector: Str) -> List<(Int, Int)> {
  ruler = tab.bounding_boxes(css(".ruler > span"))
  tab.bounding_boxes(css(selector)).map(box => {
    (bar_under(ruler, box.x + 3.0, box.y), bar_under(ruler, box.x + box.width - 3.0, box.y))
  })
}

fn bar_under(ruler: [test_tabs.BoundingBox], x: F64, y: F64) -> Int {
  (ruler.find_last_where(cell => cell.y < y and cell.x <= x < cell.x + cell.width) else -1) + 1
}

// A touch screen gives the controls more room, and has to be there before the page loads.
pub fn open_on_touch_screen(song: Rehearsal, part: Part) -> BrowserTab {
  song.player(part).open_tab("/", browser: "phone").close()  // This signs that browser in.
  tab = test_tabs.open_blank_tab("phone")
  tab.add_touch_screen()
  tab.visit(song.address())
  tab
}

// Whether each match lies wholly within a window of this size.
pub fn is_all_in_view(tab: BrowserTab, selector: Str, width: Int, height: Int) -> Bool {
  tab.bounding_boxes(css(selector)).all(box => {
    0.0 <= box.x <= F64(width) - box.width and 0.0 <= box.y <= F64(height) - box.height
  })
}

test "the handovers are the overlaps, longest first" with scenarios, test_tabs {
  play(() => {
    canon = marked_canon()
    tab = canon.ann.open_tab(canon.address())
    expect listed_handovers(tab) == [
      "10 bars Bars 29–38 Violin I to Viola",
      "4 bars Bars 5–8 Violin I to Viola",
      "1 bar Bar 10 Violin I to Violin II",
    ]
    expect tab.texts(css(".notes li"))
      == ["Just drones Viola · Bars 1–8 · Idle", "Octave leaps Violin I · Bars 5–10 · Awkward"]

    // The arranger's screen follows a player who changes their mind.
    canon.mark(:viola, 31, 36, :comfortable)
    expect becomes_true(2s, () => listed_handovers(tab).size == 4)
    expect listed_handovers(tab)[..3] == [
      "4 bars Bars 5–8 Violin I to Viola",
      "2 bars Bars 29–30 Violin I to Viola",
      "2 bars Bars 37–38 Violin I to Viola",
    ]
  })
}

test "each opinion is drawn over its own bars, in any window" with scenarios, test_tabs {
  play(() => {
    canon = marked_canon()
    tab = canon.ann.open_tab(canon.address())
    expect strip_labels(tab, :second_violin) == [
      "Violin II, bars 1–9: not marked",
      "Violin II, bars 10–12: idle",
      "Violin II, bars 13–40: not marked",
      "Violin II, bars 13–40: not marked",
    ]
    awkward = "[data-part=first_violin] .shade-awkward"
    expect drawn_bars(tab, awkward) == [(5, 10), (25, 32), (33, 38)]
    expect drawn_bars(tab, "[data-part=viola] .shade-idle") == [(1, 8), (29, 32), (33, 40)]
    expect drawn_bars(tab, ".system .chance").sorted() == [(5, 8), (10, 10), (29, 32), (33, 38)]
    expect tab.texts(css(".ruler")) == ["1 5 9 13 17 21 25 29 32", "33 37 40"]

    tab.click(css(".handovers .plain", showing: "Bar 10"))
    expect drawn_bars(tab, "[data-part$=violin] .picked") == [(10, 10), (10, 10)]
    expect tab.count(css(".picked")) == 2

    tab.resize(390, 800)
    expect drawn_bars(tab, awkward) == [(5, 8), (9, 10), (25, 32), (33, 38)]
    expect not tab.overflows_horizontally(css("html"))
  })
}

test "a song that nobody has marked has no handovers" with scenarios, test_tabs {
  play(() => {
    canon = rehearse(1)
    tab = canon.ann.open_tab(canon.address())
    expect strip_labels(tab, :cello) == ["Cello, bar 1: not marked"]
    expect tab.has_text(css(".empty"), "Nothing to hand over.")
  })
}
