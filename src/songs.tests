import test_tabs { BrowserTab, css }
import server/scenarios
import ./account { joined }
import ./main { play }
import ./rehearsal { ann_and_her_quartet, details_of, seat }

test "a player can read the songs, but can't add, edit or delete one" with scenarios, test_tabs {
  play(() => {
    ((ann, id), vi, canon) = (ann_and_her_quartet(), joined("vi"), details_of("Canon", 57))
    seat(ann, id, :viola, vi)
    song_id = ann.send(Server.songs.add(id, canon))
    tab = vi.open_tab("/quartets/{id}")
    expect not tab.is_visible("Add a song")
    tab.click("Canon")
    expect tab.is_visible("Any time · 57 bars") and not tab.is_visible("Edit")

    refusal = "Only the quartet's arranger can do that."
    expect vi.send(Server.songs.add(id, canon)) fails e and e.message == refusal
    expect vi.send(
      Server.songs.update(id, song_id, Edit.of(canon, details_of("Canon", 8)), 0)
    ) fails e and e.message == refusal
    expect vi.send(Server.songs.set_sections(id, song_id, Edit.of([], []), 0)) fails e
      and e.message == refusal
    expect vi.send(Server.songs.delete(id, Seen.of(Listing {
      id: song_id,
      details: canon,
    }))) fails e and e.message == refusal
  })
}

test "a screen that's out of date can't overwrite or delete a song" with scenarios {
  play(() => {
    ((ann, id), canon) = (ann_and_her_quartet(), details_of("Canon", 57))
    song_id = ann.send(Server.songs.add(id, canon))
    _ = ann.send(Server.songs.update(id, song_id, Edit.of(canon, details_of("Air", 36)), 0))
    expect ann.send(
      Server.songs.update(id, song_id, Edit.of(canon, details_of("Canon", 60)), 0)
    ) fails e and e.code == "changed_elsewhere"
    expect ann.send(Server.songs.delete(id, Seen.of(Listing {
      id: song_id,
      details: canon,
    }))) fails e and e.code == "changed_elsewhere"
  })
}

// ## Through the page

fn add_by_form(tab: BrowserTab, title: Str, bar_count: Str, occasion: Str) {
  tab.click("Add a song")
  tab.type("Title", title)
  tab.type("Number of bars", bar_count)
  tab.type("Played for", occasion)
  tab.click("Add")
}

test "songs are listed in the order of the day" with scenarios, test_tabs {
  play(() => {
    (ann, id) = ann_and_her_quartet()
    tab = ann.open_tab("/quartets/{id}")
    expect tab.is_visible("Add each song that you've arranged, with its number of bars.")
    add_by_form(tab, "Hornpipe", "74", "Recessional")
    add_by_form(tab, "Canon", "57", "Processional")
    add_by_form(tab, "Air", "36", "Recessional")
    expect tab.texts(css("tbody tr")) == [
      "Canon Processional 57 0 of 4 None",
      "Hornpipe Recessional 74 0 of 4 None",
      "Air Recessional 36 0 of 4 None",
    ]
    expect tab.is_visible("3 songs")

    tab.click("Canon")
    for title in ["Hornpipe", "Air"] {
      tab.click("Next song")
      expect tab.texts(css("h1")) == [title]
    }

    expect not tab.is_visible("Next song")
  })
}

test "a song needs from 1 to 999 bars" with scenarios, test_tabs {
  play(() => {
    (ann, id) = ann_and_her_quartet()
    tab = ann.open_tab("/quartets/{id}")
    add_by_form(tab, "Canon", each("0", "1000"), "Prelude")
    expect tab.is_visible("Enter a number from 1 to 999.") and tab.value("Title") == "Canon"
  })
}

test "the arranger edits a song, and then deletes it" with scenarios, test_tabs {
  play(() => {
    (ann, id) = ann_and_her_quartet()
    song_id = ann.send(Server.songs.add(id, details_of("Canon", 57)))
    tab = ann.open_tab("/quartets/{id}/songs/{song_id}")
    tab.click("Edit")
    tab.click("Title and length…")
    tab.type("Composer or artist", "Pachelbel")
    tab.type("Number of bars", "40")
    expect tab.has_text(css("dialog"), "Any marks after bar 40 will be hidden.")
    tab.click("Save")
    expect tab.is_visible("Pachelbel · Any time · 40 bars")

    tab.click("Edit")
    tab.click("Delete the song…")
    tab.click("Delete")
    expect tab.address() == "/quartets/{id}" and tab.is_visible("0 songs")
  })
}
