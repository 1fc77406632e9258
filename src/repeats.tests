// Repeats, through the page and the server.
import calls
import test_tabs { BrowserTab, css }
import server/scenarios
import ../share/bowing { TypedPart }
import ../share/change { Change, rebowing }
import ../share/score { between_violins, second_time, violins }
import ./ensemble {
  accept_oldest, duet, gathered, latest_details, note, oldest_proposal, propose, slur_from, type_in,
}
import ./main { play }

with scenarios, test_tabs

fn facts(tab: BrowserTab) -> List<Text> { tab.texts(css(".passage-card .facts li")) }

test "an odd number of strokes clashes the second time, and a down-bow at the start clears that" {
  play(() => {
    four = gathered()
    tab = four.ann.open_tab("/pieces/{duet(four, "4*4 | 2 4 4 :|", "4*4 | 2 2 :|", 2)}")
    expect facts(tab) == [
      "Violin I and Violin II clash on 6 notes the second time, from bar 1, beat 1 to bar 2, beat 3.",
    ]
    tab.click(note(:first_violin, 0))
    tab.click("Down-bow")
    expect tab.is_visible("Clears 6 clashes the second time.") and tab.is_visible("No clashes")
    expect tab.has_text(css(".asked"), "This needs Bo to accept.")
  })
}

test "Match, for either violin, drafts a change that leaves no difference on either time" {
  label = each("Match Violin I in Theme", "Match Violin II in Theme")
  play(() => {
    four = gathered()
    id = duet(four, "4*4 | 2 4 4 :|", "4*4 | 2 2 :|", 2)
    tab = four.ann.open_tab("/pieces/{id}")
    tab.click(label)
    tab.click("Propose")
    expect accept_oldest(four.bo, id) is :adopted and four.score(id).differences() == []
  })
}

test "a change waits for a player whom it reaches the second time, and each time is agreed apart" {
  play(() => {
    four = gathered()
    id = duet(four, "4*8 :|", "4*8 :|", 1)
    ann = four.ann.open_tab("/pieces/{id}")
    slur_from(ann, :first_violin, 6)
    expect ann.texts(css(".draft .facts li")) == [
      "Reverses 1 note in Violin I, at bar 2, beat 4.",
      "Reverses 7 notes in Violin I the second time, from bar 1, beat 1 to bar 2, beat 3.",
      "Violin I and Violin II would clash on 4 notes the second time, from bar 1, beat 1 to bar 1, beat 4.",
    ]
    ann.click("Propose")

    bo = four.bo.open_tab("/pieces/{id}")
    expect bo.has_text(css(".meaning"), "you agree to differ on 4 notes the second time.")
    bo.click("Accept")
    expect four.score(id).agreed_differences() == second_time([0, 1, 2, 3])
    agreed = "Violin I and Violin II agreed to differ on 4 notes the second time, from bar 1, beat 1 to bar 1, beat 4."
    expect facts(bo) == [agreed] and latest_details(four, id).has(agreed)

    bo.click(note(:second_violin, 0))
    bo.click("Up-bow")
    expect bo.texts(css(".draft .is-clash"))
      == ["Violin I and Violin II would clash on 4 notes, from bar 1, beat 1 to bar 1, beat 4."]
    bo.click("Propose")
    expect accept_oldest(four.ann, id) is :adopted
    expect four.score(id).agreed == Set.of([0, 1, 2, 3].map(at => between_violins(at)))
  })
}

test "a note in a first ending can't be slurred into the second" {
  play(() => {
    four = gathered()
    id = duet(four, "|: 4*4 [1 1 :| [2 2 2", "|: 4*4 [1 2 2 :| [2 2 2", 3)
    tab = four.ann.open_tab("/pieces/{id}")
    expect facts(tab) == [
      "Violin I and Violin II clash on 2 notes, from bar 3, beat 1 to bar 3, beat 3.",
      "Violin I and Violin II clash on 4 notes the second time, from bar 1, beat 1 to bar 1, beat 4.",
    ]
    tab.click(note(:first_violin, 4))
    tab.press("s")
    expect tab.is_disabled("Slur to next") and tab.count(css(".draft")) == 0
    expect propose(four.ann, id, rebowing(:first_violin, 8, :slurred)) fails calls.CallError {
      kind: :invalid,
      ..,
    }
  })
}

test "unlike repeats are warned of, and an agreement about the second time ends with the repeat" {
  play(() => {
    four = gathered()
    id = duet(four, "4*4 | 2 4 4 :|", "4*4 | 2 2", 2)
    expect four.score(id).clashes() == []
    tab = four.bo.open_tab("/pieces/{id}")
    expect tab.is_visible("The repeats of Violin I and Violin II differ in bars 1 and 2.")
    tab.click("Edit my notes")
    tab.type("Note lengths", "|: 4*4 | 2 2 :|")
    expect tab.is_visible("6 notes in 2 bars. This makes 6 new clashes the second time.")
    tab.click("Save my part")
    expect tab.is_visible("6 clashes") and tab.count(css(".unlike-repeats")) == 0

    all_six = second_time([0, 1, 2, 3, 4, 6])
    tab.click("Agree to differ in Theme")
    tab.click("Propose")
    expect accept_oldest(four.ann, id) is :adopted
    expect four.score(id).agreed_differences() == all_six

    for typed in ["4*4 | 2 2", "|: 4*4 | 2 2 :|"] { type_in(four.bo, id, typed) }
    expect four.score(id).clashes() == all_six and four.score(id).agreed.is_empty()
  })
}

test "reopening an agreement about the second time says so, when it asks and in the history" {
  play(() => {
    four = gathered()
    id = duet(four, "4*3 :|", "4 2 :|", 1)
    _ = propose(four.ann, id, Change { differences: second_time([1]) })
    _ = accept_oldest(four.bo, id)
    expect four.score(id).clashes() == second_time([0])

    tab = four.bo.open_tab("/pieces/{id}")
    tab.click("Reopen with Violin I in Theme")
    expect tab.is_visible("1 note the second time in Theme will count as clashing again.")
    tab.click("Reopen")
    expect latest_details(four, id) == [
      "Violin I and Violin II had agreed to differ on 1 note the second time, at bar 1, beat 2.",
    ]
  })
}

test "an acceptance lapses when new signs give its proposal a second time" {
  play(() => {
    four = gathered()
    id = four.add_piece(["4*4", "4*4", "4*4"])
    four.mark(id, 1, 1, [:first_violin, :second_violin, :viola])
    _ = propose(four.ann, id, rebowing(:first_violin, 3, :slurred))
    _ = accept_oldest(four.bo, id)
    type_in(four.ann, id, "4*4 :|")
    expect accept_oldest(four.cy, id) is :waiting
    expect oldest_proposal(four.cy, id).waiting_for == violins
  })
}

test "a part whose signs are wrong is refused, and the saved part stays" {
  play(() => {
    four = gathered()
    id = four.add_piece(["4*8"])
    saved = four.score(id)
    wrong: List<TypedPart> = [
      "|: 4*4", "|: 4*4 |: 4*4 :|", "4*4 :| 4*4 :|", "4*4 [1 4*4 :| 4*4", "4*4 [2 4*4", "4*4 |: :|",
      "2 2~ |: 2 2 :|",
    ]
    for typed in wrong {
      expect type_in(four.ann, id, typed) fails calls.CallError { kind: :invalid, .. }
      expect four.score(id) == saved
    }

    for typed in ["|: 1*64 :|", "|: 16*400 :|"] {
      type_in(four.ann, id, typed)
      expect four.score(id).part(:first_violin).typed == typed
    }
  })
}
