import test_tabs { css, wait }
import server/scenarios
import ../share/change { rebowing }
import ./ensemble { accept_oldest, anns_slur, gathered, propose, unison }
import ./main { play }
import ./pieces

with scenarios, test_tabs

test "the first screen lists just the proposals that need this player, and leads to each" {
  play(() => {
    four = gathered()
    id = unison(four)
    _ = propose(four.ann, id, anns_slur)
    wait(1h)
    _ = propose(four.di, id, rebowing(:viola, 7, :slurred))
    _ = accept_oldest(four.bo, id)
    counts = four.players().map(it => it.send(Server.inbox.waiting()).size)
    expect counts == [1, 0, 2, 0]

    tab = four.cy.open_tab("/")
    expect tab.texts(css(".inbox small")) == [
      "Violin I: slur from bar 1, beat 1 to bar 1, beat 2",
      "Viola: slur from bar 2, beat 3 to bar 2, beat 4",
    ]
    tab.click("Review Di's proposal in Haydn")
    expect tab.is_visible("As it would be with Di's proposal")

    four.ann.send(Server.pieces.set_shelved(id, true))
    expect four.cy.send(Server.inbox.waiting()).is_empty()
  })
}
