// What the piece's screen shows, read back from the page.
import test_tabs { css }
import server/scenarios
import ../share/seats { Seat }
import ./ensemble { drawn_directions, gathered, unison }
import ./main { play }
import ./pieces

with scenarios, test_tabs

test "a player adds a piece, and the leader renames it, shelves it and brings it back" {
  play(() => {
    four = gathered()
    bo = four.bo.open_tab("/quartets/{four.id}")
    bo.click("Add a piece")
    bo.type("Title", "Minuet")
    bo.type("Meter", "3/4")
    bo.click("Add")
    expect bo.is_visible("Meridian Quartet · 3/4 · You play Violin II")
      and not bo.is_visible("More")

    ann = four.ann.open_tab(bo.address())
    ann.click("More")
    ann.click("Edit details")
    ann.type("Title", "Witches' Minuet")
    ann.click("Save")
    ann.click("More")
    ann.click("Shelve this piece")
    bo.click("Meridian Quartet")
    expect bo.is_visible("Shelved (1)")
    ann.click("More")
    ann.click("Bring it back")
    bo.reload()
    expect bo.texts(css(".tile h3")) == ["Witches' Minuet"] and not bo.is_visible("Shelved (1)")
  })
}

test "each part is drawn with its strokes, and notes line up only if they start together" {
  play(() => {
    four = gathered()
    id = four.add_piece(["8*4 r4 4", "8t*6 2"])
    (tab, sheet) = (four.cy.open_tab("/pieces/{id}"), four.cy.send(Server.pieces.sheet(id)))
    expect drawn_directions(tab, sheet, :first_violin) == "dudud"
    expect drawn_directions(tab, sheet, :second_violin) == "dududud"

    [first, second] = [Seat.first_violin, Seat.second_violin].map(seat => {
      sheet.score.part(seat).notes
        .map(note => tab.attribute(css("#note-{seat.name}-{note.start} rect"), "x"))
    }) else panic("two parts")

    expect first.map(x => second.find(x)) == [0, none, 3, none, none]

    tab.click("Meridian Quartet")
    expect tab.texts(css(".tile .badge")) == ["To be typed: Va, Vc"]
  })
}

test "a player types a part, is told of a slip as they go, and sees it in the score" {
  play(() => {
    four = gathered()
    id = four.add_piece(["4*4 | 1"])
    tab = four.di.open_tab("/pieces/{id}")
    tab.click("Type my part")
    tab.click("Start from Violin I")
    expect tab.value("Note lengths") == "4*4 | 1"

    tab.type("Note lengths", "2 4 | 1")
    expect tab.texts(css("form > p[role=status]")) == ["Bar 1 has 3 of its 4 beats."]
    expect tab.count(css(".cello .note")) == 2
    tab.click("Save my part")
    expect tab.address() == "/pieces/{id}/my-part" and four.score(id).part(:cello).notes == []

    tab.type("Note lengths", "2 4 4~ | 2 2")
    expect tab.is_visible("4 notes in 2 bars.")
    tab.click("Save my part")
    expect tab.is_visible("Edit my notes") and tab.count(css(".cello .note")) == 4
  })
}

test "a player can look at their own part alone" {
  play(() => {
    four = gathered()
    tab = four.cy.open_tab("/pieces/{unison(four)}")
    tab.click("My part")
    expect tab.count(css(".note")) == 8 and tab.count(css(".viola .note")) == 8
  })
}
