// Drafting a change in the page, and reading back what it would do.
import test_tabs { css, open_tab, wait }
import server/scenarios
import ../share/change { rebowing }
import ../share/score { beat, between_violins, violins }
import ../share/seats { Seat }
import ./ensemble {
  accept_oldest, all_quarters, drawn_directions, duet, gathered, note, propose, slur_from, strokes,
  unison,
}
import ./main { play }
import ./proposals
import ./pieces
import ./seating

with scenarios, test_tabs

test "a drafted slur is traced to the end of the part, with its clashes and who has to accept" {
  play(() => {
    four = gathered()
    id = unison(four)
    (tab, sheet) = (four.ann.open_tab("/pieces/{id}"), four.ann.send(Server.pieces.sheet(id)))
    expect tab.is_disabled("Slur to next")
    slur_from(tab, :first_violin, 1)
    expect drawn_directions(tab, sheet, :first_violin) == "duududud"
    expect tab.texts(css(".draft li")) == [
      "Violin I: slur from bar 1, beat 2 to bar 1, beat 3",
      "Reverses 6 notes in Violin I, from bar 1, beat 3 to bar 2, beat 4.",
      "Violin I and Violin II would clash on 2 notes, from bar 1, beat 3 to bar 1, beat 4.",
      "Violin I and Viola would clash on 4 notes, from bar 2, beat 1 to bar 2, beat 4.",
    ]
    expect tab.has_text(css(".asked"), "This needs Bo and Cy to accept.")
    expect tab.count(css(".link-line.is-new_clash")) == 6 and tab.count(css(".ring")) == 12
    expect tab.count(css(".slur")) == 1 and tab.count(css(".sign.reversed")) == 6

    // A retake at the bar line stops the change before it reaches Cy.
    tab.click(note(:first_violin, 4))
    tab.click("Down-bow")
    expect drawn_directions(tab, sheet, :first_violin) == "duuddudu"
    expect tab.has_text(css(".asked"), "This needs Bo to accept.")
    tab.click("Undo")
    expect tab.has_text(css(".asked"), "This needs Bo and Cy to accept.")
    tab.click("Discard")
    expect drawn_directions(tab, sheet, :first_violin) == "dudududu"
    expect four.ann.send(Server.proposals.list(id)).is_empty()
  })
}

test "a draft says that it needs an empty seat, and so does its proposal" {
  play(() => {
    four = gathered()
    id = four.add_piece(all_quarters)
    four.mark(id, 1, 2, [:first_violin, :cello])
    four.di.send(Server.seating.leave(four.id))
    tab = four.ann.open_tab("/pieces/{id}")
    slur_from(tab, :first_violin, 0)
    expect tab.has_text(css(".asked"), "This needs a player for Cello to accept.")
    tab.click("Propose")
    expect tab.texts(css(".voters .badge")) == ["Ann accepted", "Cello (empty seat) to answer"]
  })
}

test "a player bows their own unshared notes by keyboard, and that's saved at once" {
  play(() => {
    four = gathered()
    id = unison(four)
    tab = four.di.open_tab("/pieces/{id}")
    tab.click(note(:viola, 1))
    for key in ["down", "left", "u", "right", "right", "s", "s"] { tab.press(key) }
    expect tab.is_visible("This affects nobody else.")
    tab.click("Put it in my part")
    expect strokes(four, id, :cello) == "uduuudud" and not tab.is_visible("Your draft")
  })
}

test "the down arrow passes over an empty part to the nearest note, and X takes a slur off" {
  play(() => {
    four = gathered()
    tab = four.ann.open_tab("/pieces/{four.add_piece(["4*8", "", "2. 4 | 1"])}")
    tab.click(note(:first_violin, 2))
    for _ in 0..2 {
      tab.press("down")
      expect tab.texts(css(".toolbar > p")) == ["Viola, bar 1, beat 4"]
    }

    tab.press("s")
    expect tab.texts(css(".draft .edits li")) == ["Viola: slur from bar 1, beat 4 to bar 2, beat 1"]
    tab.press("x")
    expect tab.count(css(".draft")) == 0
  })
}

test "the others are drafted to match, and the proposal then makes no clash" {
  play(() => {
    four = gathered()
    id = four.add_piece(["4*4", "4*4", "2 2"])
    four.mark(id, 1, 1, Seat.all)
    tab = four.ann.open_tab("/pieces/{id}")
    slur_from(tab, :first_violin, 0)
    tab.click("Match Violin I in Theme")
    expect tab.texts(css(".draft .edits li")) == [
      "Violin I: slur from bar 1, beat 1 to bar 1, beat 2",
      "Violin II: slur from bar 1, beat 1 to bar 1, beat 2",
    ]
    expect tab.is_visible("Makes no new clash.") and tab.is_visible("Clears 2 clashes.")
    tab.click("Propose")
    _ = accept_oldest(four.bo, id)
    expect accept_oldest(four.cy, id) is :adopted and four.score(id).differences() == []
  })
}

test "a draft that agrees to differ clears the clashes on its own screen, and on no other" {
  play(() => {
    four = gathered()
    id = four.add_piece(["4*4", "2 4 4", "4*8", "4*8"])
    four.mark(id, 1, 1, violins)
    (ann, bo) = (four.ann.open_tab("/pieces/{id}"), four.bo.open_tab("/pieces/{id}"))
    expect ann.texts(css(".passage-card .badge")) == ["2 clashes"]
    ann.click("Agree to differ in Theme")
    expect ann.is_visible("With your draft:")
    expect ann.texts(css(".passage-card .badge")) == ["No clashes"]
    expect ann.attribute(note(:first_violin, 2), "aria-label")
      == "Violin I, bar 1, beat 3: down-bow, would agree to differ from Violin II"

    wait(5s)
    expect bo.texts(css(".passage-card .badge")) == ["2 clashes"]
  })
}

test "a clash that's agreed is drawn as a difference, until one of its players reopens it" {
  play(() => {
    four = gathered()
    id = duet(four, "4*3", "2 4", 1)
    tab = four.ann.open_tab("/pieces/{id}")
    tab.click("Agree to differ in Theme")
    tab.click("Propose")
    _ = accept_oldest(four.bo, id)
    tab.reload()
    expect tab.is_visible("No clashes") and tab.count(css(".is-clash")) == 0
    expect tab.is_visible("Violin I and Violin II agreed to differ on 1 note, at bar 1, beat 3.")
    expect tab.is_visible("Violin II, bar 1, beat 3: up-bow, agreed to differ from Violin I")
    expect not four.cy.open_tab("/pieces/{id}").is_visible("Reopen with Violin II in Theme")

    tab.click("Reopen with Violin II in Theme")
    tab.click("Reopen")
    expect tab.is_visible("1 clash") and four.score(id).clashes() == [between_violins(2)]
  })
}

const reason = "Say why (optional)"

test "a bowing that's added while the draft is being sent isn't lost" {
  play(() => {
    four = gathered()
    tab = four.ann.open_tab("/pieces/{unison(four)}")
    slur_from(tab, :first_violin, 0)
    tab.set_network(:offline)
    tab.click("Propose")
    tab.click(note(:first_violin, 4))
    tab.click("Down-bow")
    tab.set_network(:ok)
    wait(30s)
    expect tab.count(css(".proposal")) == 1
    expect tab.texts(css(".draft .edits li")).has("Violin I: down-bow at bar 2, beat 1")
  })
}

test "a draft's reason is still there after a look at someone else's proposal" {
  play(() => {
    four = gathered()
    id = unison(four)
    _ = propose(four.di, id, rebowing(:viola, 7, :slurred))
    tab = four.bo.open_tab("/pieces/{id}")
    slur_from(tab, :second_violin, 0)
    tab.type(reason, "It sings")
    tab.click("Show it")
    tab.click("Back to the score")
    expect tab.value(reason) == "It sings"
  })
}

test "a reason that's too long is refused at its field, and the next draft starts with none" {
  play(() => {
    four = gathered()
    tab = four.ann.open_tab("/pieces/{unison(four)}")
    slur_from(tab, :first_violin, 0)
    tab.type(reason, "la".repeat(151))
    tab.click("Propose")
    expect tab.is_visible("Keep it to 300 characters.")
    tab.type(reason, "It sings")
    tab.click(each("Propose", "Discard"))
    slur_from(tab, :first_violin, 2)
    expect tab.value(reason) == ""
  })
}

const detours: List<List<Text>> = [
  [],
  ["Show it", "Back to the score"],
  ["History", "Shared passages"],
  ["My part", "Score"],
  ["Undo", note(:second_violin, 0), "Slur to next"],
]

test "a draft is whole after any detour, and goes only once it's been proposed as it stands" {
  (clicks, is_sent, is_added_to) = (detours[each(0..5)], each(false, true), each(false, true))
  play(() => {
    four = gathered()
    id = unison(four)
    _ = propose(four.di, id, rebowing(:viola, 7, :slurred))
    tab = four.bo.open_tab("/pieces/{id}")
    slur_from(tab, :second_violin, 0)
    tab.type(reason, "It sings")
    tab.set_network(:offline)
    if is_sent { tab.click("Propose") }
    for target in clicks { tab.click(target) }
    if is_added_to {
      for target in [note(:second_violin, 4), "Down-bow"] { tab.click(target) }
    }

    drafted = tab.texts(css(".draft .edits li"))
    tab.set_network(:ok)
    wait(30s)
    expect drafted.size == if is_added_to { 2 } else { 1 }
    expect four.bo.send(Server.proposals.list(id)).count(it => it.comment == "It sings")
      == if is_sent { 1 } else { 0 }
    if is_sent and not is_added_to {
      expect not tab.is_visible("Your draft")
    } else {
      expect tab.texts(css(".draft .edits li")) == drafted and tab.value(reason) == "It sings"
    }
  })
}

test "a visitor can try the example, and mend its clashes with a mark" {
  play(() => {
    tab = open_tab("/")
    expect tab.count(css(".link-line")) == 4
    tab.click(note(:first_violin, 4))
    tab.click("Down-bow")
    expect tab.count(css(".link-line")) == 0 and tab.is_visible("Makes no new clash.")
  })
}

test "the largest score is drawn, and a slur is traced to its last note" {
  set_time_limit(2m)
  play(() => {
    four = gathered()
    id = four.add_piece(["16*400", "16*400", "16*400", "16*400"])
    four.mark(id, 1, 25, Seat.all)
    tab = four.ann.open_tab("/pieces/{id}")
    slur_from(tab, :first_violin, 0)
    expect tab.count(css(".note")) == 1_600 and tab.count(css(".link-line")) == 3 * 399
    expect tab.texts(css(".draft .is-reversed"))
      == ["Reverses 399 notes in Violin I, from bar 1, beat 1¼ to bar 25, beat 4¾."]
  })
}
