import test_tabs { css, open_tab }
import server/scenarios
import ./account { join_by_form, joined }
import ./main { play }

with scenarios

test "whoever starts a quartet leads it, and nobody else has it listed" with test_tabs {
  play(() => {
    tab = open_tab("/")
    join_by_form(tab, "Ann")
    expect tab.has_text(css("main"), "You aren't in a quartet yet.")
    tab.click("Start a quartet")
    tab.type("Quartet's name", "Meridian")
    tab.type("Your seat", "Viola")
    tab.click("Start")
    expect tab.texts(css(".tile p")) == ["You play Viola, and lead"]
    expect joined("Bo").send(Server.quartets.mine()).is_empty()
  })
}
