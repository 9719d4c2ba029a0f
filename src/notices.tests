// Where a player's song screen puts its notices.
import test_server
import test_tabs { BrowserTab, css }
import server/scenarios { wait }
import ../share/parts { Part }
import ./main { play }
import ./players
import ./rehearsal { Rehearsal, song_with_verses }
import ./screens {
  any_notice, begin_copy, click_with_replies_lost, covers_a_control, is_all_in_view, links,
  mark_by_fields, marking_controls, open_on_touch_screen, put_on_offer, stet_notice,
}

test "a refused Undo's notice covers no control" with scenarios, test_tabs {
  (width, height) = each((390, 800), (320, 568), (640, 360))
  play(() => {
    song = song_with_verses()
    tab = song.player(:first_violin).open_tab(song.address())
    tab.resize(width, height)
    song.ann.send(song.passing(:first_violin, :viola, 3, 6))
    wait(1m)
    tab.tap("Undo")
    expect tab.has_text(css("body"), "this has changed since you opened it")
    expect not covers_a_control(tab)
  })
}

test "nor does that of a copy which may not have been saved" with scenarios, test_tabs {
  (width, height) = each((390, 800), (320, 568), (640, 360))
  play(() => {
    song = song_with_verses()
    tab = song.player(:first_violin).open_tab(song.address())
    tab.resize(width, height)
    begin_copy(tab, 1, 8, "17")
    click_with_replies_lost(tab, "Copy")
    tab.tap("Cancel")
    expect tab.has_text(css("body"), "This may or may not have been saved.")
    expect not covers_a_control(tab)
  })
}

// ## Every kind of notice

// The arranger plays the cello here, so theirs is a player's screen with every button on it.
type Cause =
  | refused_undo
  | unsent_undo
  | doubtful_copy
  | repeated_copy
  | doubtful_restore
  | error_from_another_screen
  | toast_from_another_screen
  | left_before_saving
  | offer
  | outage

fn bring_about(cause: Cause, tab: BrowserTab, edit song: Rehearsal) {
  match cause {
    :refused_undo => {
      song.mark(:cello, 1, 8, :awkward, "From another device")
      wait(1m)
      tab.click("Undo")
    }
    :unsent_undo => {
      tab.set_network(:lost_request(test_server.every_time))
      tab.click("Undo")
      wait(1m)
      tab.set_network(:ok)
    }
    :doubtful_copy | :repeated_copy => {
      begin_copy(tab, 1, 8, "17")
      click_with_replies_lost(tab, "Copy")
      tab.click(if cause is :doubtful_copy { "Cancel" } else { "Copy" })
    }
    :doubtful_restore => {
      song.renumber(song.cutting(31, 32))
      wait(10s)
      click_with_replies_lost(tab, "Restore bars 31–32")
      song.numbering = song.report().numbering
    }
    :error_from_another_screen | :toast_from_another_screen => {
      tab.click(css(links, text: "Players"))
      if cause is :toast_from_another_screen {
        tab.click("Rename")
      } else {
        tab.click("Remove sam")
        click_with_replies_lost(tab, "Remove")
      }

      tab.back()
    }
    :left_before_saving => {
      tab.set_network(:lost_request(test_server.every_time))
      mark_by_fields(tab, "9", "", "Idle")
      tab.reload()
      tab.set_network(:ok)
      wait(15s)
    }
    :offer => put_on_offer(tab, "9", "", "Idle", "W".repeat(140))
    :outage => {
      tab.set_network(:offline)
      mark_by_fields(tab, "10", "", "Idle")
      wait(10s)
    }
  }
}

// Ann's screen, at this size, once each of these has happened.
fn screen_after(causes: [Cause], width: Int, height: Int) -> BrowserTab {
  var song = song_with_verses()
  Rehearsal { ann, quartet_id, .. } = copy song
  ann.send(song.removing(:cello))
  ann.send(Server.players.take_chair(quartet_id, :cello))
  song.players[Int(Part.cello)] = ann
  song.mark(:cello, 1, 8, :idle)
  tab = open_on_touch_screen(song, :cello)
  tab.resize(width, height)
  for cause in causes { bring_about(cause, tab, edit song) }
  tab
}

fn expect_to_fit(tab: BrowserTab, width: Int, height: Int) {
  expect tab.count(css(any_notice)) > 0 and not covers_a_control(tab)
  expect not tab.overflows_horizontally(css("html, .toasts, .marking, {any_notice}"))
  expect is_all_in_view(tab, "{marking_controls}, {links}", width, height)

  // Nor may notices push the controls under the links, or be hidden by the top bar.
  frame = tab.bounding_boxes(css(".shell > header, nav"))
  for box in tab.bounding_boxes(css("{marking_controls}, .marking > :first-child")) {
    expect not frame.any(it => it.overlaps(box))
  }
}

test "whatever the notice, the screen fits a phone with its controls and links uncovered"
    with scenarios, test_tabs {
  set_time_limit(3m)
  cause = Cause.all[each(0..Cause.all.size)]
  (width, height) = each((320, 568), (640, 360))
  play(() => {
    tab = screen_after([cause], width, height)
    expect_to_fit(tab, width, height)
    if cause is not :offer { expect is_all_in_view(tab, any_notice, width, height) }  // It scrolls.
  })
}

// A tap fails if no scrolling uncovers its target.
test "with several notices at once, each can still be reached" with scenarios, test_tabs {
  set_time_limit(3m)
  (width, height) = each((320, 568), (390, 800), (640, 360), (1024, 700))
  play(() => {
    tab = screen_after([:doubtful_copy, :repeated_copy, :offer, :refused_undo], width, height)
    expect_to_fit(tab, width, height)
    for notice in ["[role=alert]:nth-child(2)", "[role=alert]", "[role=status]"] {
      wait(1s)
      tab.tap(css("{stet_notice}{notice} button"))
    }

    tab.tap("Send again")
    expect tab.count(css(any_notice)) == 0
  })
}
