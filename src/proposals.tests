import server/scenarios
import ../share/change { rebowing }
import ../share/score { between_violins }
import ./ensemble {
  accept_oldest, anns_slur, duet, gathered, oldest_proposal, propose, strokes, unison,
}
import ./main { play }

with scenarios

test "a change waits for everyone it affects, and then its clashes are agreed differences" {
  play(() => {
    four = gathered()
    id = unison(four)
    expect propose(four.ann, id, anns_slur) is :waiting
    expect oldest_proposal(four.di, id).waiting_for == [:second_violin, :viola]
    expect accept_oldest(four.bo, id) is :waiting
    expect accept_oldest(four.bo, id) is :waiting
    expect strokes(four, id, :first_violin) == "dudududu"

    expect accept_oldest(four.cy, id) is :adopted
    expect strokes(four, id, :first_violin) == "ddududud"
    expect strokes(four, id, :second_violin) == "dudududu"
    expect four.score(id).clashes() == [] and four.score(id).agreed_differences().size == 7
  })
}

test "a change that affects nobody else is made at once, but only by the part's own player" {
  play(() => {
    four = gathered()
    id = unison(four)
    expect propose(four.di, id, rebowing(:cello, 0, :marked(:up))) is :adopted
    expect propose(four.ann, id, rebowing(:cello, 1, :slurred)) is :waiting
    expect strokes(four, id, :cello) == "udududud"
    expect accept_oldest(four.di, id) is :adopted
    expect strokes(four, id, :cello) == "uudududu"
  })
}

test "one decline ends a proposal, even from a player who had accepted" {
  play(() => {
    four = gathered()
    id = unison(four)
    _ = propose(four.ann, id, anns_slur)
    _ = accept_oldest(four.bo, id)
    four.bo.send(
      Server.proposals.decline(id, oldest_proposal(four.bo, id).terms.id, "On second thought")
    )
    expect accept_oldest(four.cy, id) fails e
      and e.message == "This proposal has been declined already."
    expect oldest_proposal(four.ann, id).decline
      == ShownDecline { name: "Bo", reason: "On second thought" }
    expect strokes(four, id, :first_violin) == "dudududu"
  })
}

test "the list offers each player just what the server allows them" {
  play(() => {
    four = gathered()
    id = unison(four)
    _ = propose(four.bo, id, anns_slur)
    player = copy four.players()[each(0..4)]
    offered = oldest_proposal(player, id)
    if not offered.may_decline {
      expect accept_oldest(player, id) fails e and e.kind is :forbidden
    }

    expect offered.may_decline
      != (player.send(Server.proposals.decline(id, offered.terms.id, "")) fails _)
    expect offered.may_withdraw
      != (player.send(Server.proposals.withdraw(id, offered.terms.id)) fails _)
  })
}

test "a player whom a proposal doesn't ask can't answer or withdraw it, even the leader" {
  is_leader = each(true, false)
  play(() => {
    four = gathered()
    id = four.add_piece(["", "4*8", "4*8"])
    four.mark(id, 1, 2, [:second_violin, :viola])
    _ = propose(four.bo, id, rebowing(:second_violin, 1, :slurred))
    bystander = if is_leader { copy four.ann } else { copy four.di }
    offered = oldest_proposal(bystander, id)
    expect not (offered.may_accept or offered.may_decline or offered.may_withdraw)
    expect bystander.send(Server.proposals.withdraw(id, offered.terms.id)) fails e
      and e.kind is :forbidden
    expect bystander.send(Server.proposals.decline(id, offered.terms.id, "")) fails e
      and e.kind is :forbidden
    expect accept_oldest(bystander, id) fails e and e.kind is :forbidden
    expect oldest_proposal(bystander, id) == offered and offered.waiting_for == [:viola]

    expect accept_oldest(four.cy, id) is :adopted
    expect bystander.send(Server.proposals.reopen(id, four.score(id).agreed_differences())) fails e
      and e.kind is :forbidden
  })
}

test "a leader who is asked can't settle a proposal alone, withdraw it or overrule a decline" {
  play(() => {
    four = gathered()
    id = unison(four)
    _ = propose(four.bo, id, anns_slur)
    proposal_id = oldest_proposal(four.ann, id).terms.id
    withdrawing = Server.proposals.withdraw(id, proposal_id)
    expect accept_oldest(four.ann, id) is :waiting
    expect four.ann.send(withdrawing) fails e and e.kind is :forbidden

    four.cy.send(Server.proposals.decline(id, proposal_id, ""))
    expect accept_oldest(four.ann, id) fails e and e.kind is :forbidden
    expect four.ann.send(Server.proposals.decline(id, proposal_id, "")) fails e
      and e.kind is :forbidden
    expect four.ann.send(withdrawing) fails e and e.kind is :forbidden
    expect oldest_proposal(four.bo, id).decline?.name == "Cy"
  })
}

test "two players agree to differ, and either of them, but nobody else, can reopen it" {
  play(() => {
    four = gathered()
    id = duet(four, "4*3", "2 4", 1)
    _ = propose(four.di, id, Change { differences: [between_violins(2)] })
    expect accept_oldest(four.ann, id) is :waiting
    expect four.score(id).clashes() == [between_violins(2)]
    expect accept_oldest(four.bo, id) is :adopted
    expect four.score(id).clashes() == []

    reopening = Server.proposals.reopen(id, [between_violins(2)])
    expect four.di.send(reopening) fails e and e.kind is :forbidden
    four.bo.send(reopening)
    expect four.score(id).clashes() == [between_violins(2)]
  })
}

test "a proposal has to change something, and each player may have five waiting" {
  play(() => {
    four = gathered()
    id = unison(four)
    expect propose(four.ann, id, Change {}) fails e
      and e.message == "That wouldn't change anything."
    for beat in 1..=5 { _ = propose(four.ann, id, rebowing(:cello, beat, :slurred)) }
    expect propose(four.ann, id, anns_slur) fails e
      and e.message.starts_with("You have 5 proposals")
    expect propose(four.bo, id, anns_slur) is :waiting
  })
}
