// What a retyping says of the agreements that it ends, before the save and in the history.
import test_tabs { css }
import server/scenarios { TestClient }
import ../share/bowing { TypedPart }
import ../share/score { between_violins }
import ./agreements { remove_passage, slurred_duet }
import ./ensemble { accept_oldest, gathered, propose }
import ./history
import ./main { play }
import ./proposals { anns_slur }
import ./repeats { duet }

with scenarios, test_tabs

// What the typing screen said before the save, and the details of the new line in the history.
fn retype(player: TestClient, id: Str, typed: TypedPart) -> (Text, List<Text>) {
  tab = player.open_tab("/pieces/{id}/my-part")
  tab.type("Note lengths", typed)
  warning = tab.texts(css("form > p[role=status]")).join("")
  tab.click("Save my part")
  tab.click("History")
  [sentence, ..] = tab.texts(css(".history li:first-child p")) else panic("no line")
  expect sentence.contains(" retyped the ")
  (warning, tab.texts(css(".history li:first-child p.muted")))
}

test "agreements whose notes go are counted first, and placed in the history" {
  play(() => {
    four = gathered()
    id = slurred_duet(four)
    (warning, details) = retype(four.bo, id, "4*4")
    expect warning == "4 notes in 1 bar. This ends 4 agreed differences with Violin I."
    expect details == [
      "Ended 4 agreed differences between Violin I and Violin II, from bar 2, beat 1 to bar 2, beat 4",
    ]
    expect four.score(id).agreed == Set.of([1, 2, 3].map(at => between_violins(at)))
  })
}

test "so are those whose notes now match, whether or not a passage covers them" {
  has_passage = each(true, false)
  play(() => {
    four = gathered()
    id = slurred_duet(four)
    if not has_passage { remove_passage(four, id) }
    (warning, details) = retype(four.bo, id, "2 4 4 | 4*4")
    expect warning == "7 notes in 2 bars. This ends 7 agreed differences with Violin I."
    expect details == [
      "Ended 7 agreed differences between Violin I and Violin II, from bar 1, beat 2 to bar 2, beat 4",
    ]
    expect four.score(id).agreed.is_empty()
  })
}

test "nothing is said of agreements if none ends" {
  play(() => {
    four = gathered()
    id = slurred_duet(four)
    expect retype(four.bo, id, "4 4 4 4 | 4*4") == ("8 notes in 2 bars.", [])
    expect four.score(id).agreed.size == 7
  })
}

test "an agreement about the second time is named as that" {
  play(() => {
    four = gathered()
    id = duet(four, "4*4 :|", "4*4 :|", 1)
    _ = propose(four.ann, id, anns_slur)
    _ = accept_oldest(four.bo, id)

    expect four.score(id).agreed.size == 4
    (warning, details) = retype(four.bo, id, "4*4")
    expect warning
      == "4 notes in 1 bar. This ends 1 agreed difference the second time with Violin I."
    expect details == [
      "Ended 1 agreed difference between Violin I and Violin II the second time, at bar 1, beat 1",
    ]
    expect four.score(id).agreed == Set.of([1, 2, 3].map(at => between_violins(at)))
  })
}
