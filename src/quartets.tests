import test_tabs { becomes_true, css, open_tab }
import server/scenarios
import ./account { join_by_form, joined }
import ./ensemble { code_for, gathered, seated }
import ./main { play }
import ./pieces { Details }

with scenarios

test "whoever starts a quartet leads it, and nobody else has it listed" with test_tabs {
  play(() => {
    tab = open_tab("/")
    join_by_form(tab, "Ann")
    expect tab.has_text(css("main"), "You aren't in a quartet yet.")
    tab.click("Start a quartet")
    tab.type("Quartet's name", "Meridian")
    tab.type("Your seat", "Viola")
    tab.click("Start")
    tab.click("All your quartets")
    expect tab.texts(css(".tile p")) == ["You play Viola, and lead"]
    expect joined("Bo").send(Server.quartets.mine()).is_empty()
  })
}

test "a newcomer follows the leader's link, makes an account and takes the seat" with test_tabs {
  play(() => {
    ann = joined("Ann")
    id = ann.send(Server.quartets.start("Meridian", :first_violin))
    leader = ann.open_tab("/quartets/{id}")
    leader.click("Copy the link for Cello")
    link = leader.copied() else ""
    expect link == leader.value("Link for Cello")

    newcomer = open_tab("/join/{link.cut_text("/join/").1 else ""}", browser: "phone")
    join_by_form(newcomer, "Di")
    expect newcomer.is_visible("Ann has kept the Cello seat for you.")
    newcomer.click("Take the seat")
    expect newcomer.texts(css(".seat p")) == ["Ann", "Empty seat", "Empty seat", "Di (you)"]
    expect becomes_true(5s, () => leader.texts(css(".seat p")) == ["Ann (you)", "Di"])
  })
}

test "the leader renames the quartet, removes a player, hands over and leaves" with test_tabs {
  play(() => {
    four = gathered()
    tab = four.ann.open_tab("/quartets/{four.id}")
    tab.click("Rename")
    tab.type("Quartet's name", "Solstice")
    tab.click("Save")
    tab.click("Manage Cello")
    tab.click("Remove from seat")
    tab.click("Remove")
    tab.click("Manage Viola")
    tab.click("Make leader")
    tab.click("Hand over")
    tab.click("Leave")
    tab.click("Leave the quartet")
    expect tab.has_text(css("main"), "You aren't in a quartet yet.")

    roster = four.cy.send(Server.quartets.roster(four.id))
    expect roster.name == "Solstice" and roster.is_leader
    expect roster.seats.map(seat => seat.name else "") == ["", "Bo", "Cy", ""]
  })
}

test "a quartet can be deleted only while it has no other player and no piece" with test_tabs {
  play(() => {
    ann = joined("Ann")
    [unused, with_player, with_piece] =
      [1, 2, 3].map(_ => ann.send(Server.quartets.start("Q", :viola))) else panic("three")
    _ = seated(ann, with_player, "Bo", :cello)
    _ = ann.send(Server.pieces.add(with_piece, Details { title: "Haydn" }))
    for id in [with_player, with_piece] {
      expect not ann.open_tab("/quartets/{id}").is_visible("Delete")
      expect ann.send(Server.quartets.delete(id)) fails e
        and e.message.ends_with("can't be deleted.")
    }

    tab = ann.open_tab("/quartets/{unused}")
    tab.click("Delete")
    tab.click("Delete the quartet")
    expect tab.count(css(".tile")) == 2
  })
}

test "a link that's been replaced no longer works, and says so" with test_tabs {
  play(() => {
    ann = joined("Ann")
    id = ann.send(Server.quartets.start("Meridian", :viola))
    old_link = "/join/{id}/{code_for(ann, id, :cello)}"
    tab = ann.open_tab("/quartets/{id}")
    tab.click("Manage Cello")
    tab.click("Replace the link")
    expect joined("Di")
      .open_tab(old_link)
      .is_visible("This link has been used or replaced. Ask the leader for a new one.")
  })
}
