import test_tabs { css }
import server/scenarios
import ../share/change { rebowing, together }
import ../share/score { between_violins, violins }
import ../share/seats { Seat }
import ./ensemble { accept_oldest, anns_slur, duet, gathered, oldest_proposal, propose, type_in }
import ./main { play }
import ./proposals

with scenarios, test_tabs

test "the history tells a player who was away what happened, newest first" {
  play(() => {
    four = gathered()
    id = duet(four, "4*4", "4*4", 1)
    _ = propose(four.ann, id, anns_slur)
    four.bo.send(Server.proposals.decline(id, oldest_proposal(four.bo, id).terms.id, "Too smooth"))
    four.ann.send(Server.proposals.withdraw(id, oldest_proposal(four.ann, id).terms.id))
    _ = propose(four.ann, id, rebowing(:first_violin, 3, :slurred))
    _ = accept_oldest(four.bo, id)
    four.bo.send(Server.proposals.reopen(id, [between_violins(3)]))

    tab = four.di.open_tab("/pieces/{id}")
    tab.click("History")
    expect tab.texts(css(".history p")) == [
      "Bo reopened an agreement",
      "Violin I and Violin II had agreed to differ on 1 note, at bar 1, beat 4.",
      "Bo accepted Ann's proposal, and it was adopted",
      "Violin I: slur from bar 1, beat 3 to bar 1, beat 4",
      "Violin I and Violin II agreed to differ on 1 note, at bar 1, beat 4.",
      "Ann proposed a change",
      "Violin I: slur from bar 1, beat 3 to bar 1, beat 4",
      "Bo declined Ann's proposal",
      "“Too smooth”",
      "Ann proposed a change",
      "Violin I: slur from bar 1, beat 1 to bar 1, beat 2",
      "Ann marked the passage Theme",
      "Violin I and Violin II, bar 1",
      "Bo typed the Violin II part",
      "Ann typed the Violin I part",
      "Ann added the piece",
    ]
  })
}

test "a retyping's line names each slur and mark that it took off, and none that it kept" {
  play(() => {
    four = gathered()
    id = duet(four, "4*8", "4*8", 2)
    bowings = violins.flat_map(seat => {
      [rebowing(seat, 1, :slurred)] + [3, 4, 5, 6].map(at => rebowing(seat, at, :marked(:down)))
    })

    _ = propose(four.ann, id, together(bowings))
    _ = accept_oldest(four.bo, id)
    type_in(four.bo, id, "1 1")

    tab = four.ann.open_tab("/pieces/{id}")
    tab.click("History")
    expect tab.texts(css(".history li:first-child p")) == [
      "Bo retyped the Violin II part",
      "Took off the slur from bar 1, beat 1 to bar 1, beat 2",
      "Took off the down-bow at bar 1, beat 4",
      "Took off the down-bow at bar 2, beat 2",
      "Took off the down-bow at bar 2, beat 3",
    ]
  })
}

test "an acceptance has one line, even if it's given again after someone else's" {
  play(() => {
    four = gathered()
    id = four.add_piece(["4*4", "4*4", "4*4", "4*4"])
    four.mark(id, 1, 1, Seat.all)
    _ = propose(four.ann, id, anns_slur)
    for player in [four.bo, four.cy, four.bo] { expect accept_oldest(player, id) is :waiting }
    expect four.di.send(Server.history.recent(id))[..3].map(it => it.sentence)
      == ["Cy accepted Ann's proposal", "Bo accepted Ann's proposal", "Ann proposed a change"]
  })
}
