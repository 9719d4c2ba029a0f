import test_tabs { css }
import server/scenarios
import ./account { joined }
import ./main { play }

test "someone starts a quartet, which nobody else sees" with scenarios, test_tabs {
  play(() => {
    tab = joined("ann").open_tab("/")
    tab.type("Quartet's name", " ")
    tab.click("Start a quartet")
    expect tab.is_visible("Enter a name of up to 60 characters.")

    tab.type("Quartet's name", "Linden Quartet")
    tab.click("Start a quartet")
    tab.visit("/")
    expect tab.texts(css(".quartet h2")) == ["Linden Quartet"]
    expect joined("bo").send(Server.quartets.mine()).is_empty()
  })
}
