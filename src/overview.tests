// Reads back the figures that cover all of a quartet's songs.
import test_tabs { css }
import server/scenarios
import ./main { play }
import ./rehearsal { Rehearsal, details_of, marked_canon, rehearse }
import ./screens { links }
import ./song { Details }
import ./songs

// Adds an Air of 20 bars to the Canon of 40. Two of its bars have been passed on already.
fn two_songs() -> Rehearsal {
  canon = marked_canon()
  air_id = canon.ann.send(Server.songs.add(canon.quartet_id, details_of("Air", 20)))
  air = Rehearsal { ..canon, song_id: air_id }
  air.mark(:viola, 1, 9, :awkward)
  air.mark(:cello, 2, 20, :idle)
  air.ann.send(air.passing(:viola, :cello, 2, 3))
  canon
}

test "the list adds up each player's bars and each song's handovers" with scenarios, test_tabs {
  play(() => {
    canon = two_songs()
    desk = canon.ann.open_tab("/quartets/{canon.quartet_id}")
    expect desk.texts(css(".workloads li")) == [
      "Violin I fay 20 bars awkward, 0 idle",
      "Violin II sam 0 bars awkward, 3 idle",
      "Viola vi 7 bars awkward, 20 idle",
      "Cello cleo 0 bars awkward, 17 idle",
    ]
    expect desk.texts(css("tbody tr")) == ["Canon Any time 40 4 of 4 3", "Air Any time 20 2 of 4 1"]

    // In the Air, the viola has 11 bars unmarked and 2 to try again.
    tab = canon.player(:viola).open_tab("/quartets/{canon.quartet_id}")
    expect tab.texts(css("tbody .badge.primary")) == ["20 bars", "13 bars"]
    first_violin = canon.player(:first_violin).open_tab("/quartets/{canon.quartet_id}")
    expect first_violin.texts(css("tbody tr"))[0] == "Canon Any time 40 Done 3"
  })
}

// Each piece's share of the meter's width, in bars out of `bar_count`.
fn widths_in_bars(tab: test_tabs.BrowserTab, meter: Str, bar_count: F64) -> List<Text> {
  whole = tab.bounding_box(css(meter)).width
  tab.bounding_boxes(css("{meter} > span")).map(box => (box.width / whole * bar_count).to_fixed(0))
}

test "the small charts are drawn to scale" with scenarios, test_tabs {
  play(() => {
    canon = two_songs()
    desk = canon.ann.open_tab("/quartets/{canon.quartet_id}")
    expect widths_in_bars(desk, "tr:first-child .meter:first-child", 40.0)
      == ["4", "6", "14", "14", "2"]

    // The viola's are awkward, idle, to try again and unmarked.
    expect widths_in_bars(desk, ".workloads li:nth-child(3) .meter", 60.0) == ["7", "20", "2", "31"]
  })
}

test "handovers from all the songs are listed longest first" with scenarios, test_tabs {
  play(() => {
    canon = two_songs()
    desk = canon.ann.open_tab("/quartets/{canon.quartet_id}")
    desk.click(css(links, text: "Handovers"))
    expect desk.texts(css("tbody tr")) == [
      "Canon Bars 29–38 Violin I Viola 10 bars",
      "Air Bars 4–9 Viola Cello 6 bars",
      "Canon Bars 5–8 Violin I Viola 4 bars",
      "Canon Bar 10 Violin I Violin II 1 bar",
    ]

    desk.click("Canon, bars 5–8, to Viola")
    expect desk.texts(css(".is-picked strong")) == ["Bars 5–8"] and desk.count(css(".picked")) == 2
  })
}

test "handovers of one length go in the order of the songs, and then by their first bar"
    with scenarios, test_tabs {
  play(() => {
    canon = rehearse(8)
    prelude = Details { title: "Sarabande", occasion: :prelude, bar_count: 8 }
    sarabande_id = canon.ann.send(Server.songs.add(canon.quartet_id, prelude))
    sarabande = Rehearsal { ..canon, song_id: sarabande_id }
    for song in [copy canon, copy sarabande] { song.mark(:viola, 1, 8, :idle) }
    canon.mark(:first_violin, 4, 5, :awkward)
    canon.mark(:cello, 1, 2, :awkward)
    sarabande.mark(:cello, 7, 8, :awkward)
    expect canon.ann.open_tab("/quartets/{canon.quartet_id}/handovers").texts(css("tbody tr")) == [
      "Sarabande Bars 7–8 Cello Viola 2 bars",
      "Canon Bars 1–2 Cello Viola 2 bars",
      "Canon Bars 4–5 Violin I Viola 2 bars",
    ]
  })
}
