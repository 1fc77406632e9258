// Answering a proposal in the page, with a tab for each player.
import test_tabs { becomes_true, css, wait }
import server/scenarios
import ../share/change { rebowing }
import ../share/score { violins }
import ./ensemble {
  accept_oldest, all_quarters, anns_slur, bos_up_bow, drawn_directions, duet, gathered, note,
  oldest_proposal, propose, slur_from, strokes, type_in, unison,
}
import ./main { play }
import ./pieces
import ./proposals

with scenarios, test_tabs

test "a proposal is drawn for the affected players as it arrives, and adopted when they accept" {
  play(() => {
    four = gathered()
    id = unison(four)
    sheet = four.ann.send(Server.pieces.sheet(id))
    [ann, bo, cy, di] = four.players().map(it => it.open_tab("/pieces/{id}")) else panic("four")
    slur_from(ann, :first_violin, 0)
    ann.type("Say why (optional)", "It sings")
    ann.click("Propose")
    wait(5s)

    expect bo.is_visible("As it would be with Ann's proposal") and bo.is_visible("“It sings”")
    expect drawn_directions(bo, sheet, :first_violin) == "ddududud"
    expect bo.count(css(".link-line.is-new_clash")) == 7
    expect bo.texts(css(".meaning")) == [
      "Your part stays as it is. It affects you in Theme. By accepting, you agree to differ on 3 notes. To match instead, rework it.",
    ]
    bo.click("Accept")
    expect bo.texts(css(".voters .badge")) == ["Ann accepted", "Bo accepted", "Cy to answer"]

    // Di isn't affected, so she may look but not answer.
    expect drawn_directions(di, sheet, :first_violin) == "dudududu"
    di.click("Show it")
    expect not di.is_visible("Accept")
      and not di.is_visible("Decline")
      and not di.is_visible("Withdraw")

    wait(2s)
    cy.click("Accept")
    expect becomes_true(5s, () => ann.count(css(".proposal")) == 0)
    expect drawn_directions(ann, sheet, :first_violin) == "ddududud"
    expect ann.count(css(".link-line.is-agreed")) == 7 and ann.count(css(".link-line")) == 7
  })
}

test "the proposer reads why it was declined, and dismisses it" {
  play(() => {
    four = gathered()
    id = unison(four)
    _ = propose(four.ann, id, anns_slur)
    cy = four.cy.open_tab("/quartets/{four.id}")
    expect cy.texts(css(".tile .badge")) == ["No clashes", "1 open proposal"]
    cy.click("Haydn")
    cy.click("Decline")
    cy.type("Tell them why (optional)", "I run out of bow")
    cy.click("Decline it")
    cy.click("Meridian Quartet")
    expect cy.texts(css(".tile .badge")) == ["No clashes"]

    ann = four.ann.open_tab("/pieces/{id}")
    expect ann.is_visible("Cy declined: “I run out of bow”")
    ann.click("Dismiss")
    expect ann.count(css(".proposal")) == 0 and strokes(four, id, :first_violin) == "dudududu"
  })
}

test "a player who would rather match reworks the proposal" {
  play(() => {
    four = gathered()
    id = duet(four, "4*4", "4*4", 1)
    _ = propose(four.ann, id, anns_slur)
    bo = four.bo.open_tab("/pieces/{id}")
    bo.click("Rework")
    bo.click("Match Violin I in Theme")
    bo.click("Propose")

    ann = four.ann.open_tab("/pieces/{id}")
    expect ann.texts(css(".meaning")) == ["This changes your part. It affects you in Theme."]
    ann.click("Accept")
    expect strokes(four, id, :first_violin) == "ddud"
      and strokes(four, id, :second_violin) == "ddud"
    expect ann.is_visible("The score has moved on, and this no longer changes anything.")
  })
}

test "Rework replaces the player's draft, Undo brings that back, and the proposal still waits" {
  play(() => {
    four = gathered()
    id = four.add_piece(all_quarters)
    four.mark(id, 1, 2, violins)
    bo = four.bo.open_tab("/pieces/{id}")
    bo.click(note(:second_violin, 4))
    bo.click("Up-bow")
    _ = propose(four.ann, id, anns_slur)
    wait(5s)
    bo.click("Review it")
    bo.click("Rework")
    expect bo.texts(css(".draft .edits li"))
      == ["Violin I: slur from bar 1, beat 1 to bar 1, beat 2"]

    bo.click("Undo")
    expect bo.texts(css(".draft .edits li")) == ["Violin II: up-bow at bar 2, beat 1"]
    expect bo.texts(css(".voters .badge")) == ["Ann accepted", "Bo to answer"]
    expect oldest_proposal(four.bo, id).waiting_for == [:second_violin]
  })
}

test "a proposal is drawn in all four parts, even for a player who has chosen their own" {
  play(() => {
    four = gathered()
    id = four.add_piece(all_quarters)
    four.mark(id, 1, 2, violins)
    _ = propose(four.ann, id, anns_slur)
    bo = four.bo.open_tab("/pieces/{id}")
    bo.click("My part")
    expect bo.count(css(".note")) == 32
    expect bo.is_visible("As things stand, without the proposal:")
    expect bo.texts(css(".passage-card .badge")) == ["No clashes"]

    bo.click("Back to the score")
    expect bo.count(css(".note")) == 8 and bo.count(css(".second_violin .note")) == 8
  })
}

test "Accept is stopped if what the proposal does has changed since the player looked" {
  play(() => {
    four = gathered()
    id = unison(four)
    _ = propose(four.ann, id, anns_slur)
    bo = four.bo.open_tab("/pieces/{id}")
    bo.hide()
    _ = propose(four.ann, id, rebowing(:first_violin, 4, :marked(:down)))
    bo.show()
    wait(2s)
    bo.click("Accept")
    expect bo.has_text(css("body"), "has changed since")
    expect bo.is_visible("The score has changed what this would do, so everyone is asked again.")
    expect bo.texts(css(".voters .badge")) == ["Ann to answer", "Bo to answer"]

    bo.click("Accept")
    expect accept_oldest(four.ann, id) is :adopted
  })
}

test "another proposal's Accept doesn't take the place of one that's withdrawn" {
  play(() => {
    four = gathered()
    id = unison(four)
    for change in [anns_slur, bos_up_bow] { _ = propose(four.ann, id, change) }
    bo = four.bo.open_tab("/pieces/{id}")
    expect bo.texts(css(".drawn .edits")) == ["Violin I: slur from bar 1, beat 1 to bar 1, beat 2"]
    four.ann.send(Server.proposals.withdraw(id, oldest_proposal(four.ann, id).terms.id))
    wait(5s)
    expect not bo.is_visible("Accept")

    bo.click("Review it")
    bo.click("Accept")
    expect strokes(four, id, :second_violin) == "udududud"
  })
}

type Interruption = withdrawn | declined | declined_here | accepted_elsewhere | outdone | unshared

test "whatever becomes of the proposal that's drawn, no other is drawn until the player asks" {
  (interruption, is_open_first) = (each(Interruption.all), each(false, true))
  play(() => {
    four = gathered()
    id = unison(four)
    bo = four.bo.open_tab(if is_open_first { "/pieces/{id}" } else { "/" })
    for change in [anns_slur, bos_up_bow] { _ = propose(four.ann, id, change) }
    if is_open_first { wait(5s) } else { bo.visit("/pieces/{id}") }
    expect bo.has_text(css(".drawn .edits"), "Violin I: slur")

    first = oldest_proposal(four.ann, id).terms.id
    match interruption {
      :withdrawn => four.ann.send(Server.proposals.withdraw(id, first))
      :declined => four.cy.send(Server.proposals.decline(id, first, ""))
      :declined_here => for label in ["Decline", "Decline it"] { bo.click(label) }
      :accepted_elsewhere => _ = accept_oldest(four.bo, id)
      :outdone => type_in(four.ann, id, "1 1")
      :unshared => four.remove_passage(id)
    }

    wait(5s)
    expect bo.texts(css(".drawn .edits")).all(it => not it.contains("Violin II"))
    expect not bo.is_visible("Accept") and bo.is_visible("Review it")
  })
}

test "a proposal is made once, whatever the network does" {
  play(() => {
    four = gathered()
    id = unison(four)
    tab = four.ann.open_tab("/pieces/{id}")
    slur_from(tab, :first_violin, 0)
    tab.set_network(each(:lost_request(1), :lost_reply(1), :repeat(5s)))
    tab.click("Propose")
    wait(45s)
    expect tab.count(css(".proposal")) == 1 and not tab.is_visible("Your draft")
  })
}
