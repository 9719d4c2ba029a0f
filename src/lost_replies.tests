// A request is saved but its replies are lost, and later the same person makes another like it.
import calls { Edit }
import test_server
import test_tabs { BrowserTab, css }
import server/scenarios { Checkpoint, TestClient, checkpoint, wait }
import ./account { joined, signed_in }
import ./main { play }
import ./people { Person }
import ./players
import ./quartets { Membership }
import ./rehearsal { Rehearsal, chair, id_of_player, seat, song_with_verses, verse }
import ./screens { begin_copy, click_with_replies_lost, mark_by_fields, repeat_field }
import ./songs { Report }

fn players_address(song: Rehearsal) -> Text { "/quartets/{song.quartet_id}/players" }

test "a player who has come back since can be removed again" with scenarios, test_tabs {
  play(() => {
    song = song_with_verses()
    Rehearsal { ann, quartet_id, song_id, .. } = song
    desk = ann.open_tab(players_address(song))
    desk.click("Remove vi")
    click_with_replies_lost(desk, "Remove")
    seat(ann, quartet_id, :viola, song.player(:viola))
    wait(1h)
    for target in ["Remove vi", "Remove"] { desk.click(target) }
    expect chair(ann, quartet_id, :viola).player is none
    expect song.player(:viola).send(Server.songs.one(quartet_id, song_id)) fails e
      and e.kind is :not_found
  })
}

test "a later New link or Withdraw ends the chair's link" with scenarios, test_tabs {
  play(() => {
    song = song_with_verses()
    Rehearsal { ann, quartet_id, .. } = song
    song.player(:cello).send(song.removing(:cello))
    desk = ann.open_tab(players_address(song))
    click_with_replies_lost(desk, "Invite a player for Cello")
    first = chair(ann, quartet_id, :cello).link?.code else panic("it was saved")
    wait(1h)
    desk.click("New link for Cello")
    expect joined("mal").send(Server.players.accept(first)) fails e and e.kind is :not_found

    click_with_replies_lost(desk, "Withdraw the link for Cello")
    desk.click("Invite a player for Cello")
    expect chair(ann, quartet_id, :cello).link is not none
    wait(1h)
    desk.click("Withdraw the link for Cello")
    expect chair(ann, quartet_id, :cello).link is none
  })
}

test "bars that were taken back can be passed on again" with scenarios, test_tabs {
  play(() => {
    song = song_with_verses()
    desk = song.ann.open_tab(song.address())
    pass_on = "Pass on bars 3–6 from Violin I to Viola"
    desk.click(pass_on)
    click_with_replies_lost(desk, "I've passed it on")
    for target in ["Cancel", "Take back Bars 3–6, Violin I to Viola", css("dialog .danger")] {
      desk.click(target)
    }

    for target in [pass_on, "I've passed it on"] { desk.click(target) }
    expect song.passed_on().size == 1 and song.suggestions().is_empty()
  })
}

test "a mark that's made again can be undone again" with scenarios, test_tabs {
  play(() => {
    song = song_with_verses()
    tab = song.player(:first_violin).open_tab(song.address())
    mark_by_fields(tab, "9", "12", "Awkward")
    click_with_replies_lost(tab, "Undo")
    mark_by_fields(tab, "9", "12", "Awkward")
    expect song.marked(:first_violin) == verse + ["9-12 awkward"]
    tab.click("Undo")
    expect song.marked(:first_violin) == verse
  })
}

test "a copy that's begun afresh copies the marks as they are now" with scenarios, test_tabs {
  play(() => {
    song = song_with_verses()
    tab = song.player(:first_violin).open_tab(song.address())
    begin_copy(tab, 1, 8, "17")
    click_with_replies_lost(tab, "Copy")
    tab.click("Cancel")
    mark_by_fields(tab, "3", "6", "Comfortable")
    begin_copy(tab, 1, 8, "17")
    tab.click("Copy")
    expect song.marked(:first_violin) == ["1-6 comfortable", "17-22 comfortable"]
      and song.suggestions().is_empty()
  })
}

// ## Every kind of request that can be made twice

// `in_dialog` is whether it's sent from a dialog that stays open if it fails. `may_be_a_retry` is
// whether the page can't tell its next press from another try, since it's on the same control.
table Request   | last_press: Str               | in_dialog: Bool | may_be_a_retry: Bool {
  mark          | "Idle"                        | false           | false
  undo          | "Undo"                        | false           | false
  copy_marks    | "Copy"                        | true            | false
  pass_on       | "I've passed it on"           | true            | false
  add_song      | "Add"                         | true            | false
  edit_song     | "Save"                        | true            | false
  set_sections  | "Save"                        | true            | false
  remove        | "Remove"                      | false           | false
  take_chair    | "I play Cello"                | false           | false
  invite        | "Invite a player for Cello"   | false           | false
  new_link      | "New link for Cello"          | false           | true
  withdraw      | "Withdraw the link for Cello" | false           | false
  rename        | "Rename"                      | false           | true
  start_quartet | "Start a quartet"             | false           | true
  invite_person | "Invite"                      | false           | true
  set_role      | "Make sam@example.com staff"  | false           | false
  disable       | "Disable sam@example.com"     | false           | false
  reset_link    | "Send a link"                 | false           | false
}

data Stage { song: Rehearsal, admin: TestClient, since: Checkpoint }

// All that any of the requests changes.
data Saved { quartets: List<Membership>, songs: List<Report>, people: List<Person>, mails: Int }

fn Stage.saved(self) -> Saved {
  Saved {
    quartets: @song.ann.send(Server.quartets.mine()),
    songs: @song.ann.send(Server.songs.list(@song.quartet_id)),
    people: @admin.send(Server.people.list()),
    mails: @since.outgoing_calls("MAIL").size,
  }
}

fn Stage.open_tab(self, request: Request) -> BrowserTab {
  match request {
    :mark | :undo | :copy_marks => @song.player(:first_violin).open_tab(@song.address())
    :pass_on | :edit_song | :set_sections => @song.ann.open_tab(@song.address())
    :add_song => @song.ann.open_tab("/quartets/{@song.quartet_id}")
    :remove | :take_chair | :invite | :new_link | :withdraw | :rename =>
      @song.ann.open_tab(players_address(@song))
    :start_quartet => @song.ann.open_tab("/")
    :invite_person | :set_role | :disable => @admin.open_tab("/people")
    :reset_link => @song.ann.open_tab("/forgot-password")
  }
}

// From another device, this takes back whatever an earlier such request did.
fn Stage.clear_for(self, request: Request) {
  song = @song
  Rehearsal { ann, quartet_id, .. } = song
  sam_id = id_of_player(ann, quartet_id, :second_violin)
  match request {
    :mark | :copy_marks => song.mark(:first_violin, 9, 32, none)
    :pass_on => for it in song.report().rewrites { ann.send(song.taking_back(it.rewrite.revision)) }
    :edit_song => song.resize_song(32)
    :set_sections => _ = ann.send(song.setting_sections([("A", 1)]))
    :remove => if chair(ann, quartet_id, :viola).player is none {
      seat(ann, quartet_id, :viola, song.player(:viola))
    }
    :take_chair | :invite | :new_link | :withdraw => {
      if chair(ann, quartet_id, :cello).player is not none { ann.send(song.removing(:cello)) }
      ann.send(Server.players.withdraw(quartet_id, :cello))
      if request is :new_link | :withdraw { ann.send(Server.players.invite(quartet_id, :cello)) }
    }
    :rename => {
      change = Edit.of(ann.send(Server.quartets.one(quartet_id)).name, "Linden Quartet")
      _ = ann.send(Server.quartets.rename(quartet_id, change))
    }
    :invite_person => for person in @saved().people {
      if person.is_invited { @admin.send(Server.people.withdraw(person.id)) }
    }
    :set_role => @admin.send(Server.people.set_role(sam_id, :member))
    :disable => @admin.send(Server.people.set_disabled(sam_id, false))
    :undo | :add_song | :start_quartet | :reset_link => {}
  }

  wait(10s)
}

// Does all but the last press.
fn lead_up_to(tab: BrowserTab, request: Request) {
  match request {
    :mark => tab.type("First bar", "9")
    :undo => for button in ["Unmark", "Awkward"] { mark_by_fields(tab, "9", "12", button) }
    :copy_marks => begin_copy(tab, 1, 8, "17")
    :pass_on => tab.click("Pass on bars 3–6 from Violin I to Viola")
    :add_song => {
      tab.click("Add a song")
      tab.type("Title", "Air")
      tab.type("Number of bars", "8")
    }
    :edit_song => {
      for target in ["Edit", "Title and length…"] { tab.click(target) }
      tab.type("Number of bars", "30")
    }
    :set_sections => {
      for target in ["Edit", "Sections…"] { tab.click(target) }
      tab.type("First bar of section 1", "29")
    }
    :remove => tab.click("Remove vi")
    :rename | :start_quartet => tab.type("Quartet's name", "Elm Quartet")
    :invite_person => {
      tab.type("Their name", "Bo")
      tab.type("Their email", "bo@example.com")
    }
    :reset_link => tab.type("Email", "sam@example.com")
    :take_chair | :invite | :new_link | :withdraw | :set_role | :disable => {}
  }
}

fn new_stage() -> Stage {
  Stage { song: song_with_verses(), admin: signed_in("admin"), since: checkpoint() }
}

const stopped = "saved, so this press did nothing. Another press will work, if you still want it."

test "a new request is carried out, whatever became of an earlier one like it"
    with scenarios, test_tabs {
  set_time_limit(120s)
  request = Request.all[each(0..Request.all.size)]
  first_arrives = each(true, false)
  play(() => {
    stage = new_stage()
    stage.clear_for(request)
    tab = stage.open_tab(request)
    lead_up_to(tab, request)
    at_first = stage.saved()
    always = test_server.every_time
    tab.set_network(if first_arrives { :lost_reply(always) } else { :lost_request(always) })
    tab.click(request.last_press)
    wait(1m)
    tab.set_network(:ok)
    wait(1h)
    expect (stage.saved() != at_first) == first_arrives
    if request.in_dialog { tab.click("Cancel") }

    tab.hide()  // The staff's screen catches up only when it's shown again.
    stage.clear_for(request)
    tab.show()
    lead_up_to(tab, request)
    before = stage.saved()
    tab.click(request.last_press)
    wait(10s)
    expect not tab.has_text(css("body"), "saved only once")

    // Of an invitation by mail, the server can't say that it never arrived.
    if request.may_be_a_retry and (first_arrives or request is :invite_person) {
      expect tab.has_text(css("body"), stopped) and stage.saved() == before
      tab.click(request.last_press)
      wait(10s)
    }

    expect stage.saved() != before
  })
}

test "a request that's tried again from its dialog is saved once" with scenarios, test_tabs {
  set_time_limit(120s)
  in_dialogs = Request.all.filter(it => it.in_dialog)
  request = in_dialogs[each(0..in_dialogs.size)]
  play(() => {
    stage = new_stage()
    stage.clear_for(request)
    tab = stage.open_tab(request)
    lead_up_to(tab, request)
    click_with_replies_lost(tab, request.last_press)
    if request is :copy_marks { stage.clear_for(request) }  // Or a second copy wouldn't show.
    before = stage.saved()

    // A form that edits is first stopped to show what has changed, and then to say who changed it.
    for _ in 0..(if request is :edit_song | :set_sections { 3 } else { 1 }) {
      wait(1s)
      tab.click(request.last_press)
    }

    expect tab.count(css("dialog")) == 0 and stage.saved() == before
  })
}

test "a request that's altered in its dialog is stopped once, and says that another press will work"
    with scenarios, test_tabs {
  play(() => {
    song = song_with_verses()
    tab = song.player(:first_violin).open_tab(song.address())
    begin_copy(tab, 1, 2, "17")
    click_with_replies_lost(tab, "Copy")
    tab.type(repeat_field, "25")
    tab.click("Copy")
    expect tab.has_text(css("dialog"), stopped)
      and song.marked(:first_violin) == verse + ["17-18 comfortable"]
    wait(1s)
    tab.click("Copy")
    expect song.marked(:first_violin) == verse + ["17-18 comfortable", "25-26 comfortable"]
  })
}
