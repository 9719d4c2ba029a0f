// A request is saved but its replies are lost, and later the same person makes another like it.
import test_server
import test_tabs { BrowserTab, css }
import server/scenarios { wait }
import ./account { joined }
import ./copy_dialog { begin_copy }
import ./copying { marked, song_with_verses, verse }
import ./main { play }
import ./marking { Rehearsal }
import ./marking_bar { mark_by_fields }
import ./players { chair, seat }
import ./renumbering { passed_on }
import ./rewrites { suggestions }
import ./songs

pub fn click_with_replies_lost(tab: BrowserTab, target: Str) {
  tab.set_network(:lost_reply(test_server.every_time))
  tab.click(target)
  wait(1m)
  tab.set_network(:ok)
  wait(10s)
}

fn players_address(song: Rehearsal) -> Text { "/quartets/{song.quartet_id}/players" }

test "a player who has come back since can be removed again" with scenarios, test_tabs {
  play(() => {
    song = song_with_verses()
    Rehearsal { ann, quartet_id, song_id, .. } = song
    desk = ann.open_tab(players_address(song))
    desk.click("Remove vi")
    click_with_replies_lost(desk, "Remove")
    seat(ann, quartet_id, :viola, song.player(:viola))
    wait(1h)
    for target in ["Remove vi", "Remove"] { desk.click(target) }
    expect chair(ann, quartet_id, :viola).player is none
    expect song.player(:viola).send(Server.songs.one(quartet_id, song_id)) fails e
      and e.kind is :not_found
  })
}

test "a later New link or Withdraw ends the chair's link" with scenarios, test_tabs {
  play(() => {
    song = song_with_verses()
    Rehearsal { ann, quartet_id, .. } = song
    cleo_id = chair(ann, quartet_id, :cello).player?.id else ""
    song.player(:cello).send(Server.players.remove(quartet_id, cleo_id))
    desk = ann.open_tab(players_address(song))
    click_with_replies_lost(desk, "Invite a player for Cello")
    first = chair(ann, quartet_id, :cello).link?.code else panic("it was saved")
    wait(1h)
    desk.click("New link for Cello")
    expect joined("mal").send(Server.players.accept(first)) fails e and e.kind is :not_found

    click_with_replies_lost(desk, "Withdraw the link for Cello")
    desk.click("Invite a player for Cello")
    expect chair(ann, quartet_id, :cello).link is not none
    wait(1h)
    desk.click("Withdraw the link for Cello")
    expect chair(ann, quartet_id, :cello).link is none
  })
}

test "bars that were taken back can be passed on again" with scenarios, test_tabs {
  play(() => {
    song = song_with_verses()
    desk = song.ann.open_tab(song.address())
    pass_on = "Pass on bars 3–6 from Violin I to Viola"
    desk.click(pass_on)
    click_with_replies_lost(desk, "I've passed it on")
    for target in ["Cancel", "Take back Bars 3–6, Violin I to Viola", css("dialog .danger")] {
      desk.click(target)
    }

    for target in [pass_on, "I've passed it on"] { desk.click(target) }
    expect passed_on(song).size == 1 and suggestions(song).is_empty()
  })
}

test "a mark that's made again can be undone again" with scenarios, test_tabs {
  play(() => {
    song = song_with_verses()
    tab = song.player(:first_violin).open_tab(song.address())
    mark_by_fields(tab, "9", "12", "Awkward")
    click_with_replies_lost(tab, "Undo")
    mark_by_fields(tab, "9", "12", "Awkward")
    expect marked(song) == verse + ["9-12 awkward"]
    tab.click("Undo")
    expect marked(song) == verse
  })
}

test "a copy that's begun afresh copies the marks as they are now" with scenarios, test_tabs {
  play(() => {
    song = song_with_verses()
    tab = song.player(:first_violin).open_tab(song.address())
    begin_copy(tab, 1, 8, "17")
    click_with_replies_lost(tab, "Copy")
    tab.click("Cancel")
    mark_by_fields(tab, "3", "6", "Comfortable")
    begin_copy(tab, 1, 8, "17")
    tab.click("Copy")
    expect marked(song) == ["1-6 comfortable", "17-22 comfortable"] and suggestions(song).is_empty()
  })
}
