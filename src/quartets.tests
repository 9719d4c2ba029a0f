import test_tabs { css }
import server/scenarios
import ./account { joined }
import ./main { play }
import ./rehearsal { new_code, rehearse }

test "someone starts a quartet, which nobody else sees" with scenarios, test_tabs {
  play(() => {
    tab = joined("ann").open_tab("/")
    tab.type("Quartet's name", " ")
    tab.click("Start a quartet")
    expect tab.is_visible("Enter a name of up to 60 characters.")

    tab.type("Quartet's name", "Linden Quartet")
    tab.click("Start a quartet")
    tab.visit("/")
    expect tab.texts(css(".quartet h2")) == ["Linden Quartet"]
    expect joined("bo").send(Server.quartets.mine()).is_empty()
  })
}

test "the arranger renames a quartet, and then deletes it with all it has"
    with scenarios, test_tabs {
  play(() => {
    (canon, dee) = (rehearse(4), joined("dee"))
    (ann, id) = (copy canon.ann, copy canon.quartet_id)
    canon.mark(:viola, 1, 4, :idle)
    other_id = ann.send(Server.quartets.start("Sunday Strings"))
    other_code = new_code(ann, other_id, :cello)

    desk = ann.open_tab("/quartets/{id}/players")
    desk.click("Remove cleo")
    desk.click("Remove")
    code = new_code(ann, id, :cello)
    desk.type("Quartet's name", "Elm Quartet")
    desk.click("Rename")
    expect canon.player(:viola).send(Server.quartets.one(id)).name == "Elm Quartet"

    desk.click("Delete the quartet")
    desk.click("Delete")
    expect desk.texts(css(".quartet h2")) == ["Sunday Strings"]
    expect canon.player(:viola).send(Server.quartets.mine()).is_empty()
    expect dee.send(Server.players.accept(code)) fails e and e.kind is :not_found
    expect dee.send(Server.players.accept(other_code)) == other_id
  })
}

test "a player can't rename or delete the quartet" with scenarios, test_tabs {
  play(() => {
    canon = rehearse(4)
    (vi, id) = (canon.player(:viola), copy canon.quartet_id)
    expect not vi.open_tab("/quartets/{id}/players").is_visible("Delete the quartet")
    expect vi.send(Server.quartets.rename(id, Edit.of("Linden Quartet", "Vi's"))) fails e
      and e.kind is :forbidden
    expect vi.send(Server.quartets.delete(id, Seen.of("Linden Quartet"))) fails e
      and e.kind is :forbidden
  })
}
