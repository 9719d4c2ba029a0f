// Where a player's song screen puts its notices.
import test_tabs { BrowserTab, css }
import server/scenarios { wait }
import ./copy_dialog { begin_copy }
import ./copying { song_with_verses }
import ./lost_replies { click_with_replies_lost }
import ./main { play }
import ./marking_bar { covers_a_control }
import ./rewrites { passing }

test "a refused Undo's notice covers no control" with scenarios, test_tabs {
  (width, height) = each((390, 800), (320, 568), (640, 360))
  play(() => {
    song = song_with_verses()
    tab = song.player(:first_violin).open_tab(song.address())
    tab.resize(width, height)
    song.ann.send(passing(song, :first_violin, :viola, 3, 6))
    wait(1m)
    tab.tap("Undo")
    expect tab.has_text(css("body"), "this has changed since you opened it")
    expect not covers_a_control(tab)
  })
}

test "nor does that of a copy which may not have been saved" with scenarios, test_tabs {
  (width, height) = each((390, 800), (320, 568), (640, 360))
  play(() => {
    song = song_with_verses()
    tab = song.player(:first_violin).open_tab(song.address())
    tab.resize(width, height)
    begin_copy(tab, 1, 8, "17")
    click_with_replies_lost(tab, "Copy")
    tab.tap("Cancel")
    expect tab.has_text(css("body"), "This may or may not have been saved.")
    expect not covers_a_control(tab)
  })
}
