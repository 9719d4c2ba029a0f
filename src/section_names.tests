// Where the chart draws the sections' names.
import test_tabs { BrowserTab, css }
import server/scenarios
import ../share/bars { between }
import ./main { play }
import ./rehearsal { Rehearsal, rehearse }
import ./screens { is_all_in_view, links, open_on_touch_screen }

fn song_with(starts: [(Str, Int)]) -> Rehearsal {
  song = rehearse(32)
  _ = song.ann.send(song.setting_sections(starts))
  song
}

fn names_overlap(tab: BrowserTab) -> Bool {
  names = tab.bounding_boxes(css(".section"))
  names.any(name => names.count(other => other.overlaps(name)) > 1)
}

test "a long name on a line's last bar doesn't widen a phone's page" with scenarios, test_tabs {
  (width, height) = each((390, 800), (320, 568))
  play(() => {
    song = song_with([("Verse", 1), ("Bride's entrance", 16)])
    tab = song.player(:first_violin).open_tab(song.address())
    tab.resize(width, height)
    expect not tab.overflows_horizontally(css("html"))
    expect is_all_in_view(tab, ".opinions button, {links}", width, height)
  })
}

test "a short section's name is clear of the next, and selects its own bars"
    with scenarios, test_tabs {
  play(() => {
    song = song_with([("Verse", 1), ("Interlude", 9), ("Chorus", 10)])
    tab = song.player(:first_violin).open_tab(song.address())
    expect not names_overlap(tab)
    tab.click("Select Interlude, bar 9")
    expect tab.is_visible("Bar 9: how did it feel?")
  })
}

// A rehearsal letter, and the widest and tallest names that fit in 16 characters.
const odd_names: List<Text> = [
  "A",
  "Bride's entrance",
  "W".repeat(16),
  "🎻".repeat(16),
  "﷽".repeat(16),
  "Z{"\u{30d}".repeat(15)}",
]

test "in any window, each name stays over its own section's bars, and selects them"
    with scenarios, test_tabs {
  set_time_limit(3m)
  length = each(1, 2, 3, 5, 7)  // of each section, so that some begin on every bar of a line
  play(() => {
    song = song_with(
      List.filled_by(32.ceil_div(length), i => (odd_names[i % odd_names.size][..], 1 + i * length))
    )
    spans =
      song.report().sections.map(it => between(it.first_bar, min(it.first_bar + length - 1, 32)))
    (desk, tab) = (song.ann.open_tab(song.address()), open_on_touch_screen(song, :viola))
    for (width, height) in [(320, 568), (390, 800), (640, 360), (960, 700), (1280, 800)] {
      for screen in [desk, tab] {
        screen.resize(width, height)
        expect not screen.overflows_horizontally(css("html")) and not names_overlap(screen)
        ruler = screen.bounding_boxes(css(".ruler > span"))
        names = screen.bounding_boxes(css(".section"))
        expect names.size == spans.size
        for i, name in names {
          cells = ruler[spans[i].first - 1..spans[i].last]
          end = cells.last_where(it => it.y == cells[0].y) else panic("the first is on that line")
          expect cells[0].x <= name.x and name.x + name.width <= end.x + end.width
          expect name.width >= 16.0 and name.y + name.height <= end.y  // It can still be pressed.
        }
      }
    }

    for i, span in spans {
      tab.tap("Select {odd_names[i % odd_names.size]}, {span.label().lower_ascii()}")
      expect tab.is_visible("{span.label()}: how did it feel?")
    }
  })
}
