import test_tabs { css }
import server/scenarios
import ../share/change { rebowing }
import ../share/score { between_violins, violins }
import ../share/seats { Seat }
import ./ensemble {
  accept_oldest, all_quarters, anns_slur, duet, gathered, oldest_proposal, propose, slur_from,
  type_in,
}
import ./main { play }
import ./proposals

with scenarios, test_tabs

test "the history tells a player who was away what happened, newest first" {
  play(() => {
    four = gathered()
    id = duet(four, "4*4", "4*4", 1)
    _ = propose(four.ann, id, anns_slur)
    four.bo.send(Server.proposals.decline(id, oldest_proposal(four.bo, id).terms.id, "Too smooth"))
    four.ann.send(Server.proposals.withdraw(id, oldest_proposal(four.ann, id).terms.id))
    _ = propose(four.ann, id, rebowing(:first_violin, 3, :slurred))
    _ = accept_oldest(four.bo, id)
    four.bo.send(Server.proposals.reopen(id, [between_violins(3)]))

    tab = four.di.open_tab("/pieces/{id}")
    tab.click("History")
    expect tab.texts(css(".history p")) == [
      "Bo reopened an agreement",
      "Violin I and Violin II had agreed to differ on 1 note, at bar 1, beat 4.",
      "Bo accepted Ann's proposal, and it was adopted",
      "Violin I: slur from bar 1, beat 3 to bar 1, beat 4",
      "Violin I and Violin II agreed to differ on 1 note, at bar 1, beat 4.",
      "Ann proposed a change",
      "Violin I: slur from bar 1, beat 3 to bar 1, beat 4",
      "Bo declined Ann's proposal",
      "“Too smooth”",
      "Ann proposed a change",
      "Violin I: slur from bar 1, beat 1 to bar 1, beat 2",
      "Ann marked the passage Theme",
      "Violin I and Violin II, bar 1",
      "Bo typed the Violin II part",
      "Ann typed the Violin I part",
      "Ann added the piece",
    ]
  })
}

test "an acceptance has one line, even if it's given again after someone else's" {
  play(() => {
    four = gathered()
    id = four.add_piece(["4*4", "4*4", "4*4", "4*4"])
    four.mark(id, 1, 1, Seat.all)
    _ = propose(four.ann, id, anns_slur)
    for player in [four.bo, four.cy, four.bo] { expect accept_oldest(player, id) is :waiting }
    expect four.di.send(Server.history.recent(id))[..3].map(it => it.sentence)
      == ["Cy accepted Ann's proposal", "Bo accepted Ann's proposal", "Ann proposed a change"]
  })
}

test "the history tells of a withdrawal, a passage's change and removal, and a player's own slur" {
  play(() => {
    four = gathered()
    id = four.add_piece(all_quarters)
    four.mark(id, 1, 2, violins)
    tab = four.ann.open_tab("/pieces/{id}")
    slur_from(tab, :first_violin, 0)
    for label in ["Propose", "Withdraw", "Edit Theme"] { tab.click(label) }
    tab.type("Through bar", "1")
    for label in ["Save", "Edit Theme", "Remove it"] { tab.click(label) }
    slur_from(tab, :first_violin, 0)
    tab.click("Put it in my part")

    tab.click("History")
    expect tab.texts(css(".history li:nth-child(-n + 4) p")) == [
      "Ann changed their own bowing",
      "Violin I: slur from bar 1, beat 1 to bar 1, beat 2",
      "Ann removed the passage Theme",
      "Violin I and Violin II, bar 1",
      "Ann changed the passage Theme",
      "Violin I and Violin II, bar 1",
      "Ann withdrew Ann's proposal",
    ]
  })
}

test "the history shows its latest 100 lines" {
  play(() => {
    four = gathered()
    id = four.add_piece(["4*8"])
    for i in 0..99 {
      type_in(four.ann, id, if i % 2 == 0 { "4*4" } else { "4*8" })
    }

    tab = four.ann.open_tab("/pieces/{id}")
    tab.click("History")
    expect tab.texts(css(".history p"))
      == List.filled(99, Text("Ann retyped the Violin I part")) + ["Ann typed the Violin I part"]
  })
}
