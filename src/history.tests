import test_tabs { css }
import server/scenarios
import ../share/change { rebowing }
import ../share/score { between_violins }
import ../share/seats { Seat }
import ./ensemble { accept_oldest, anns_slur, duet, gathered, oldest_proposal, propose }
import ./main { play }
import ./proposals

with scenarios, test_tabs

test "the history tells a player who was away what happened, newest first" {
  play(() => {
    four = gathered()
    id = duet(four, "4*4", "4*4", 1)
    _ = propose(four.ann, id, anns_slur)
    four.bo.send(Server.proposals.decline(id, oldest_proposal(four.bo, id).terms.id, "Too smooth"))
    four.ann.send(Server.proposals.withdraw(id, oldest_proposal(four.ann, id).terms.id))
    _ = propose(four.ann, id, rebowing(:first_violin, 3, :slurred))
    _ = accept_oldest(four.bo, id)
    four.bo.send(Server.proposals.reopen(id, [between_violins(3)]))

    tab = four.di.open_tab("/pieces/{id}")
    tab.click("History")
    expect tab.texts(css(".history p")) == [
      "Bo reopened an agreement",
      "Violin I and Violin II had agreed to differ on 1 note, at bar 1, beat 4.",
      "Bo accepted Ann's proposal, and it was adopted",
      "Violin I: slur from bar 1, beat 3 to bar 1, beat 4",
      "Violin I and Violin II agreed to differ on 1 note, at bar 1, beat 4.",
      "Ann proposed a change",
      "Violin I: slur from bar 1, beat 3 to bar 1, beat 4",
      "Bo declined Ann's proposal",
      "“Too smooth”",
      "Ann proposed a change",
      "Violin I: slur from bar 1, beat 1 to bar 1, beat 2",
      "Ann marked the passage Theme",
      "Violin I and Violin II, bar 1",
      "Bo typed the Violin II part",
      "Ann typed the Violin I part",
      "Ann added the piece",
    ]
  })
}

test "an acceptance has one line, even if it's given again after someone else's" {
  play(() => {
    four = gathered()
    id = four.add_piece(["4*4", "4*4", "4*4", "4*4"])
    four.mark(id, 1, 1, Seat.all)
    _ = propose(four.ann, id, anns_slur)
    for player in [four.bo, four.cy, four.bo] { expect accept_oldest(player, id) is :waiting }
    expect four.di.send(Server.history.recent(id))[..3].map(it => it.sentence)
      == ["Cy accepted Ann's proposal", "Bo accepted Ann's proposal", "Ann proposed a change"]
  })
}
