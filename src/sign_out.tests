// A player signs out while some of their marks haven't been saved.
import test_tabs { BrowserTab, css }
import server/scenarios { wait }
import ./copying { marked, song_with_verses, verse }
import ./main { play }
import ./marking_bar { mark_by_fields }

const warning = "Your unsaved marks will be lost."

fn choose_sign_out(tab: BrowserTab) {
  for target in ["Your account", "Sign out"] { tab.click(target) }
}

fn put_on_offer(tab: BrowserTab, first: Int, note: Str) {
  tab.set_network(:offline)
  tab.type("Note", note)
  mark_by_fields(tab, "{first}", "{first + 3}", "Awkward")
  wait(40s)
  tab.set_network(:ok)
  wait(10s)
}

test "a player who is warned of an unsaved mark stays to send it" with scenarios, test_tabs {
  play(() => {
    song = song_with_verses()
    tab = song.player(:first_violin).open_tab(song.address())
    put_on_offer(tab, 9, "Shift")
    choose_sign_out(tab)
    expect tab.has_text(css("body"), warning)
    for target in ["Cancel", "Send again"] { tab.click(target) }
    expect marked(song) == verse + ["9-12 awkward Shift"]
    choose_sign_out(tab)
    expect tab.is_visible("Create an account")
  })
}
