// Follows the example in README.md, so change the two together.
import test_tabs { css, open_tab }
import server/scenarios { becomes_true }
import ./account { join_by_form }
import ./main { play }
import ./screens { links, listed_handovers, mark_by_fields }

test "a newcomer gets from an empty server to a suggested handover" with scenarios, test_tabs {
  play(() => {
    ann = open_tab("/")
    join_by_form(ann, "ann")
    ann.type("Quartet's name", "Linden Quartet")
    for target in ["Start a quartet", "I play Violin I", "Invite a player for Viola"] {
      ann.click(target)
    }

    link = ann.value("Link for Viola")
    for target in [css(links, text: "Songs"), "Add a song"] { ann.click(target) }
    ann.type("Title", "Canon")
    ann.type("Number of bars", "32")
    for target in ["Add", "Canon"] { ann.click(target) }
    mark_by_fields(ann, "3", "6", "Awkward")

    vi = open_tab("/invitations#{link.cut('#').1 else ""}", browser: "private")
    join_by_form(vi, "vi")
    for target in ["Take the chair", "Canon", "All bars", "Idle"] { vi.click(target) }
    for tab in [vi, ann] {
      expect becomes_true(2s, () => listed_handovers(tab) == ["4 bars Bars 3–6 Violin I to Viola"])
    }
  })
}
