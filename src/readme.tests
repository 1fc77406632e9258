// The example in README.md, step by step. If this has to change, so does that.
import test_tabs { css, open_tab, wait }
import server/scenarios
import ./account { join_by_form }
import ./ensemble { slur_from }
import ./main { play }

with scenarios, test_tabs

test "one person plays both violins, from a first account to an adopted slur" {
  play(() => {
    ann = open_tab("/")
    join_by_form(ann, "Ann")
    ann.click("Start a quartet")
    ann.type("Quartet's name", "Meridian")
    ann.click("Start")
    ann.click("Copy the link for Violin II")

    link = ann.copied() else panic("it's copied")
    bo = open_tab("/join/{link.cut_text("/join/").1 else ""}", browser: "private")
    join_by_form(bo, "Bo")
    expect bo.is_visible("Ann has kept the Violin II seat for you.")
    bo.click("Take the seat")

    ann.click("Add a piece")
    ann.type("Title", "Haydn")
    ann.click("Add")
    wait(5s)
    bo.click("Haydn")
    for tab in [ann, bo] {
      tab.click("Type my part")
      tab.type("Note lengths", "4 4 4 4 | 2 2")
      expect tab.is_visible("6 notes in 2 bars.")
      tab.click("Save my part")
    }

    wait(5s)
    ann.click("Mark a passage")
    ann.type("Name", "Theme")
    ann.click("Mark it")
    expect ann.texts(css(".passage-card .badge")) == ["No clashes"]

    slur_from(ann, :first_violin, 0)
    expect ann.texts(css(".draft :is(li, .asked)")) == [
      "Violin I: slur from bar 1, beat 1 to bar 1, beat 2",
      "Reverses 5 notes in Violin I, from bar 1, beat 2 to bar 2, beat 3.",
      "Violin I and Violin II would clash on 5 notes, from bar 1, beat 2 to bar 2, beat 3.",
      "This needs Bo to accept. The new clashes would then be agreed differences.",
    ]
    ann.click("Propose")

    wait(5s)
    expect bo.is_visible("As it would be with Ann's proposal")
    expect bo.has_text(css(".meaning"), "By accepting, you agree to differ on 5 notes.")
    bo.click("Accept")
    expect bo.is_visible("Everyone has accepted, so it's in the score.")

    wait(5s)
    for tab in [ann, bo] {
      expect tab.count(css(".first_violin .slur")) == 1
      expect tab.texts(css(".passage-card :is(.badge, li)")) == [
        "No clashes",
        "Violin I and Violin II agreed to differ on 5 notes, from bar 1, beat 2 to bar 2, beat 3.",
      ]
    }
  })
}
