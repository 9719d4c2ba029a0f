import tasks
import test_tabs { css, open_tab }
import server/scenarios { becomes_true, wait }
import ./account { join_by_form, joined, sign_in_by_form, signed_in }
import ./main { play }
import ./quartets
import ./rehearsal { ann_and_her_quartet, chair, id_of_player, new_code, seat }

test "when three people accept one invitation at once, one gets the chair" with scenarios {
  gap = 1ms * each(0..8)  // between one call's start and the next's
  play(() => {
    (ann, id) = ann_and_her_quartet()
    accepting = Server.players.accept(new_code(ann, id, :viola))
    rivals = ["bo", "cy", "di"].map(name => joined(name))
    replies = simulate(only: [], () => tasks.map_index(rivals.size, i => {
      wait(gap * i)
      rivals[i].post_call(accepting)
    }))

    expect replies.count(reply => reply.status() == 200) == 1
    expect rivals.sum(rival => rival.send(Server.quartets.mine()).size) == 1
  })
}

test "a link ends when it's replaced or withdrawn" with scenarios {
  play(() => {
    ((ann, id), bo) = (ann_and_her_quartet(), joined("bo"))
    (first, second) = (new_code(ann, id, :viola), new_code(ann, id, :viola))
    expect bo.send(Server.players.accept(first)) fails e and e.message.contains("or withdrawn")
    expect bo.send(Server.players.invitation(second)).part is :viola
    ann.send(Server.players.withdraw(id, :viola))
    expect bo.send(Server.players.accept(second)) fails e and e.kind is :not_found
  })
}

test "a link lasts 14 days" with scenarios {
  play(() => {
    ((ann, id), bo) = (ann_and_her_quartet(), joined("bo"))
    code = new_code(ann, id, :viola)
    wait(335h)
    expect bo.send(Server.players.invitation(code)).arranger == "ann"
    wait(1h)
    expect bo.send(Server.players.accept(code)) fails e and e.message.contains("has expired")
  })
}

test "a chair has one player, and a player has one chair" with scenarios {
  play(() => {
    ((ann, id), bo) = (ann_and_her_quartet(), joined("bo"))
    seat(ann, id, :viola, bo)
    taken = "bo already plays the viola."
    expect ann.send(Server.players.invite(id, :viola)) fails e and e.message == taken
    expect ann.send(Server.players.take_chair(id, :viola)) fails e and e.message == taken

    code = new_code(ann, id, :cello)
    expect bo.send(Server.players.accept(code)) fails e
      and e.message == "You already play the viola in this quartet."
    ann.send(Server.players.take_chair(id, :cello))
    expect joined("cy").send(Server.players.accept(code)) fails e and e.kind is :not_found
    expect ann.send(Server.quartets.mine()).map(it => it.part) == [some(Part.cello)]
  })
}

test "a player can leave, but can't do the arranger's job or see a link" with scenarios {
  play(() => {
    ((ann, id), bo) = (ann_and_her_quartet(), joined("bo"))
    (bo_id, cy_id) = (seat(ann, id, :viola, bo), seat(ann, id, :cello, joined("cy")))
    _ = new_code(ann, id, :first_violin)
    expect chair(bo, id, :first_violin).link is none
    for call in [
      Server.players.invite(id, :second_violin),
      Server.players.withdraw(id, :first_violin),
      Server.players.take_chair(id, :second_violin),
      Server.players.remove(id, cy_id),
    ] {
      expect bo.send(call) fails e and e.message.starts_with("Only the quartet's arranger")
    }

    bo.send(Server.players.remove(id, bo_id))
    expect bo.send(Server.quartets.one(id)) fails e and e.kind is :not_found
  })
}

test "a removal ends that quartet's open links, and sending it again ends no more" with scenarios {
  play(() => {
    ((ann, id), bo, cy) = (ann_and_her_quartet(), joined("bo"), joined("cy"))
    other_id = ann.send(Server.quartets.start("Elm Quartet"))
    codes = [new_code(ann, id, :cello), new_code(ann, id, :viola)]
    other_code = new_code(ann, other_id, :cello)
    removal = Server.players.remove(id, seat(ann, id, :second_violin, bo))
    ann.send(removal)
    for code in codes {
      for holder in [bo, cy] {
        expect holder.send(Server.players.accept(code)) fails e
          and e.message.starts_with("That invitation has been used or withdrawn.")
      }
    }

    expect cy.send(Server.players.accept(other_code)) == other_id
    fresh_code = new_code(ann, id, :cello)
    ann.send(removal)
    expect cy.send(Server.players.accept(fresh_code)) == id
  })
}

test "giving up one's own chair ends no link, even for the arranger" with scenarios {
  play(() => {
    ((ann, id), vi) = (ann_and_her_quartet(), joined("vi"))
    ann.send(Server.players.take_chair(id, :first_violin))
    code = new_code(ann, id, :cello)
    vi.send(Server.players.remove(id, seat(ann, id, :viola, vi)))
    ann.send(Server.players.remove(id, id_of_player(ann, id, :first_violin)))
    expect chair(ann, id, :first_violin).player is none
    expect joined("cy").send(Server.players.accept(code)) == id
  })
}

// ## Through the page

test "a visitor follows the arranger's link, joins or signs in, and sits down"
    with scenarios, test_tabs {
  has_account = each(false, true)
  play(() => {
    (ann, id) = ann_and_her_quartet()
    desk = ann.open_tab("/quartets/{id}/players")
    desk.click("Invite a player for Viola")
    desk.click("Copy the link for Viola")
    link = desk.copied() else ""
    expect link.starts_with("http") and link == desk.value("Link for Viola")
    code = chair(ann, id, :viola).link?.code else ""
    expect link.ends_with("/invitations#{code}")

    if has_account { _ = joined("vi") }
    tab = open_tab("/invitations#{code}", browser: "phone")
    expect tab.is_visible("Sign in or create an account to see your invitation.")
    if has_account { sign_in_by_form(tab, "vi", "a-password") } else { join_by_form(tab, "vi") }
    expect tab.address() == "/invitations#{code}"
    expect tab.is_visible("ann has saved you a chair, to play the viola.")
    tab.click("Take the chair")
    expect tab.address() == "/quartets/{id}"
    tab.visit("/")
    expect tab.is_visible("You play the viola, and ann arranges")
    expect tab.texts(css("dd")) == ["Empty chair", "Empty chair", "vi", "Empty chair"]
    expect becomes_true(2s, () => desk.is_visible("Remove vi"))
  })
}

test "a link that has ended says so, and a new one opens in the same tab"
    with scenarios, test_tabs {
  play(() => {
    ((ann, id), vi) = (ann_and_her_quartet(), joined("vi"))
    (first, second) = (new_code(ann, id, :viola), new_code(ann, id, :viola))
    tab = vi.open_tab("/invitations#{first}")
    expect tab.has_text(css("h1"), "That invitation has been used or withdrawn.")
    tab.visit("/invitations#{second}")
    expect tab.is_visible("Take the chair")
  })
}

// The server draws the screen first, without the code. Run this with --browser.
test "a good link isn't turned away before the page's script has come" with scenarios, test_tabs {
  test_tabs.browser_only()
  play(() => {
    expect not joined("vi").get("/invitations").contains("used or withdrawn")
  })
}

test "a player who is removed loses the screen that they had open" with scenarios, test_tabs {
  play(() => {
    ((ann, id), vi) = (ann_and_her_quartet(), joined("vi"))
    seat(ann, id, :viola, vi)
    (desk, tab) = (ann.open_tab("/quartets/{id}/players"), vi.open_tab("/quartets/{id}/players"))
    expect tab.texts(css("li button")) == ["Give up your chair"]
    desk.click("Remove vi")
    desk.click("Remove")
    expect becomes_true(5s, () => tab.has_text(css("h1"), "You aren't in that quartet"))
  })
}

test "the arranger is told that a link has expired, and makes another" with scenarios, test_tabs {
  play(() => {
    (ann, id) = ann_and_her_quartet()
    _ = new_code(ann, id, :cello)
    wait(337h)
    desk = signed_in("ann").open_tab("/quartets/{id}/players")
    expect desk.is_visible("The link for this chair has expired.")
    desk.click("New link for Cello")
    expect desk.is_visible("Link for Cello")
  })
}

test "the arranger is warned that links will end, just when open ones will"
    with scenarios, test_tabs {
  play(() => {
    (ann, id) = ann_and_her_quartet()
    ann.send(Server.players.take_chair(id, :first_violin))
    seat(ann, id, :second_violin, joined("sam"))
    _ = new_code(ann, id, :viola)
    wait(337h)  // That link has expired.
    desk = signed_in("ann").open_tab("/quartets/{id}/players")
    warning = "The quartet's open links will end, and new ones will have to be sent."
    desk.click("Remove sam")
    expect not desk.has_text(css("dialog"), warning)
    desk.click("Cancel")

    desk.click("Invite a player for Cello")
    desk.click("Give up your chair")
    expect not desk.has_text(css("dialog"), warning)
    desk.click("Cancel")

    desk.click("Remove sam")
    expect desk.has_text(css("dialog"), warning)
    desk.click("Remove")
    expect desk.texts(css(".vacant p")) == ["Empty chair", "Empty chair", "Empty chair"]
  })
}
