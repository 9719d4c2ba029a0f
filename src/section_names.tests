// Where the chart draws the sections' names.
import calls { Edit }
import test_tabs { BrowserTab, css }
import server/scenarios
import ./main { play }
import ./marking { Rehearsal, rehearse }
import ./song { Section }
import ./song_screen { is_all_in_view }
import ./songs

fn song_with(starts: [(Text, Int)]) -> Rehearsal {
  song = rehearse(32)
  sections = starts.map(((name, first_bar)) => Section { id: first_bar, name, first_bar })
  _ = song.ann.send(
    Server.songs.set_sections(song.quartet_id, song.song_id, Edit.of([], sections), 0)
  )
  song
}

fn names_overlap(tab: BrowserTab) -> Bool {
  names = tab.bounding_boxes(css(".section"))
  names.any(name => names.count(other => other.overlaps(name)) > 1)
}

test "a long name on a line's last bar doesn't widen a phone's page" with scenarios, test_tabs {
  (width, height) = each((390, 800), (320, 568))
  play(() => {
    song = song_with([("Verse", 1), ("Bride's entrance", 16)])
    tab = song.player(:first_violin).open_tab(song.address())
    tab.resize(width, height)
    expect not tab.overflows_horizontally(css("html"))
    expect is_all_in_view(tab, ".opinions button, nav a", width, height)
  })
}

test "a short section's name is clear of the next, and selects its own bars"
    with scenarios, test_tabs {
  play(() => {
    song = song_with([("Verse", 1), ("Interlude", 9), ("Chorus", 10)])
    tab = song.player(:first_violin).open_tab(song.address())
    expect not names_overlap(tab)
    tab.click("Select Interlude, bar 9")
    expect tab.is_visible("Bar 9: how did it feel?")
  })
}
