// A player signs out while some of their marks haven't been saved.
import test_tabs { BrowserTab, css }
import server/scenarios { wait }
import ./account { sign_in_by_form }
import ./main { play }
import ./rehearsal { song_with_verses, verse }
import ./screens { links, mark_by_fields, put_on_offer }

const warning = "Your unsaved marks will be lost."

fn choose_sign_out(tab: BrowserTab) {
  for target in ["Your account", "Sign out"] { tab.click(target) }
}

test "a player who is warned of an unsaved mark stays to send it" with scenarios, test_tabs {
  play(() => {
    song = song_with_verses()
    tab = song.player(:first_violin).open_tab(song.address())
    put_on_offer(tab, "9", "12", "Awkward", "Shift")
    choose_sign_out(tab)
    expect tab.has_text(css("body"), warning)
    for target in ["Cancel", "Send again"] { tab.click(target) }
    expect song.marked(:first_violin) == verse + ["9-12 awkward Shift"]
    choose_sign_out(tab)
    expect tab.is_visible("Create an account")
  })
}

// What has become of a mark by the time that the player signs out.
type Fate = saved | on_offer | sent_again | dismissed | renumbered | reloaded

type Place = song | songs | handovers | players | home

fn newest_toast(button: Str) -> Text { css(".toast:first-of-type button", text: button) }

test "Sign out asks just when a mark is on offer, and never claims to send one" (
  fates: [Fate; 2],
  place: Place,
  cancels_first: Bool,
) with scenarios, test_tabs {
  set_time_limit(120s)
  play(() => {
    var song = song_with_verses()
    fay = song.player(:first_violin)
    tab = fay.open_tab(song.address())
    var offers = 0
    for i, fate in fates {
      if fate is :saved {
        mark_by_fields(tab, "{9 + 4 * i}", "", "Idle")
        continue
      }

      put_on_offer(tab, "{9 + 4 * i}", "{12 + 4 * i}", "Awkward", "Shift")
      match fate {
        :saved | :on_offer => offers += 1
        :sent_again => tab.click(newest_toast("Send again"))
        :dismissed => tab.click(newest_toast("×"))
        :renumbered => {
          song.renumber(song.inserting(1, none))
          tab.click(newest_toast("Send again"))
        }
        :reloaded => {
          tab.reload()
          offers = 0
        }
      }

      wait(1s)
    }

    match place {
      :songs => tab.click(css(links, text: "Songs"))
      :handovers => tab.click(css(links, text: "Handovers"))
      :players => tab.click(css(links, text: "Players"))
      :home => tab.click(css(".brand"))
      :song => {}
    }

    before = song.report()
    choose_sign_out(tab)
    expect tab.has_text(css("body"), warning) == (offers > 0)
    if offers > 0 {
      if cancels_first {
        tab.click("Cancel")
        wait(1m)
        expect tab.count("Send again") == offers
        choose_sign_out(tab)
      }

      tab.click(css("dialog .danger"))
    }

    // With no time passing, there's been no wait for anything to be sent.
    expect tab.is_visible("Create an account")
    expect fay.send(Server.account.my_name()) fails e and e.kind is :signed_out
    wait(1m)
    sign_in_by_form(tab, "fay", "a-password")
    expect song.report() == before
    choose_sign_out(tab)
    expect tab.is_visible("Create an account")
  })
}

type Ending = left_open | sent_again | reloaded | closed

test "Sign out asks about another tab's offer, for as long as that has it"
    with scenarios, test_tabs {
  set_time_limit(120s)
  ending = Ending.all[each(0..Ending.all.size)]
  play(() => {
    song = song_with_verses()
    fay = song.player(:first_violin)
    tab = fay.open_tab(song.address())
    put_on_offer(tab, "9", "12", "Awkward", "Shift")
    match ending {
      :left_open => {}
      :sent_again => tab.click("Send again")
      :reloaded => tab.reload()
      :closed => tab.close()
    }

    other = fay.open_tab("/")
    choose_sign_out(other)
    expect other.has_text(css("body"), warning) == (ending is :left_open)
    if ending is :left_open { other.click(css("dialog .danger")) }
    expect other.is_visible("Create an account")
  })
}

test "a mark that's still on its way is saved before the player is signed out"
    with scenarios, test_tabs {
  has_offer = each(false, true)
  play(() => {
    song = song_with_verses()
    tab = song.player(:first_violin).open_tab(song.address())
    if has_offer { put_on_offer(tab, "9", "12", "Awkward", "Shift") }
    tab.set_network(:late_request(1500ms))
    mark_by_fields(tab, "31", "32", "Idle")
    choose_sign_out(tab)
    if has_offer { tab.click(css("dialog .danger")) }
    wait(5s)
    expect tab.is_visible("Create an account")
      and song.marked(:first_violin) == verse + ["31-32 idle"]
  })
}
