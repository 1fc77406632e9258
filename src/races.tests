// What happens between the players: screens that are behind, answers that cross, and outages.
import calls { Seen }
import tasks
import server/scenarios { kill, start }
import ../share/bowing { Bow }
import ../share/change { rebowing, together }
import ../share/score { violins }
import ../share/seats { Seat }
import ./ensemble {
  accept_oldest, anns_slur, duet, gathered, oldest_proposal, propose, seated, strokes, type_in,
  unison,
}
import ./main { play }
import ./proposals
import ./seating

with scenarios

const score_moved_message =
  "The score has changed, and so has what this would do. Please look again."

test "acceptances lapse when another change alters what a proposal would do" {
  play(() => {
    four = gathered()
    id = unison(four)
    _ = propose(four.ann, id, anns_slur)
    _ = accept_oldest(four.bo, id)
    seen = Seen.of(oldest_proposal(four.cy, id).terms)

    // This mark reverses nothing now, but it would stop the slur's effect at beat 7.
    expect propose(four.ann, id, rebowing(:first_violin, 6, :marked(:down))) is :adopted
    expect four.cy.send(Server.proposals.accept(id, seen)) fails e
      and e.message == score_moved_message
    expect oldest_proposal(four.cy, id).was_retraced
    expect accept_oldest(four.cy, id) is :waiting
    expect oldest_proposal(four.cy, id).waiting_for == violins

    _ = accept_oldest(four.bo, id)
    expect accept_oldest(four.ann, id) is :adopted
    expect strokes(four, id, :first_violin) == "ddududdu"
  })
}

test "acceptances stand through a change that makes no difference to the proposal" {
  play(() => {
    four = gathered()
    id = unison(four)
    _ = propose(four.ann, id, anns_slur)
    _ = accept_oldest(four.bo, id)
    type_in(four.di, id, "1 1")
    expect accept_oldest(four.cy, id) is :adopted
  })
}

test "lapsed acceptances don't count again if the score goes back" {
  is_accepted_anew = each(false, true)
  play(() => {
    four = gathered()
    id = unison(four)
    _ = propose(four.ann, id, anns_slur)
    _ = accept_oldest(four.bo, id)
    type_in(four.cy, id, "4*6")
    expect oldest_proposal(four.cy, id).waiting_for == violins + [:viola]
    if is_accepted_anew { _ = accept_oldest(four.cy, id) }
    type_in(four.cy, id, "4*8")
    expect oldest_proposal(four.cy, id).was_retraced
    expect accept_oldest(four.cy, id) is :waiting
    _ = accept_oldest(four.bo, id)
    expect accept_oldest(four.ann, id) is :adopted
  })
}

test "one player can't bring back a slur that both have since agreed to take off" {
  play(() => {
    four = gathered()
    id = duet(four, "4*4", "4*4", 1)
    _ = propose(four.ann, id, anns_slur)

    // Bo reworks it so that they both slur, and later they think better of it.
    for bow in [Bow.slurred, Bow.alternating] {
      _ = propose(four.bo, id, together(violins.map(seat => rebowing(seat, 1, bow))))
      terms = four.ann.send(Server.proposals.list(id))[1].terms
      expect four.ann.send(Server.proposals.accept(id, Seen.of(terms))) is :adopted
    }

    expect accept_oldest(four.bo, id) is :waiting
    expect strokes(four, id, :first_violin) == "dudu"
  })
}

test "acceptances lapse if a retyping makes a proposed slur start from another note" {
  play(() => {
    four = gathered()
    id = unison(four)
    _ = propose(four.bo, id, anns_slur)
    _ = accept_oldest(four.cy, id)

    // Two more notes in the first beat leave every later stroke as it was.
    type_in(four.ann, id, "8t*3 4*7")
    expect accept_oldest(four.ann, id) is :waiting
    expect oldest_proposal(four.ann, id).waiting_for == [:second_violin, :viola]
  })
}

test "a passage that's marked meanwhile brings its players in" {
  play(() => {
    four = gathered()
    id = unison(four)
    seen = Seen.of(anns_slur.trace(four.score(id)))
    _ = propose(four.ann, id, anns_slur)
    four.mark(id, 2, 2, [:first_violin, :cello])
    expect oldest_proposal(four.di, id).waiting_for == Seat.all
    expect four.ann.send(Server.proposals.propose(id, anns_slur, seen, "")) fails e
      and e.message == score_moved_message
  })
}

test "nobody answers for an empty seat, and a newcomer isn't bound by the last player's answer" {
  play(() => {
    four = gathered()
    id = unison(four)
    _ = propose(four.ann, id, anns_slur)
    _ = accept_oldest(four.bo, id)
    four.bo.send(Server.seating.leave(four.id))
    expect accept_oldest(four.cy, id) is :waiting

    newcomer = seated(four.ann, four.id, "Ed", :second_violin)
    expect oldest_proposal(newcomer, id).may_accept
    expect accept_oldest(newcomer, id) is :adopted
  })
}

test "anyone can clear away the proposal of a player who has left" {
  play(() => {
    four = gathered()
    id = unison(four)
    _ = propose(four.di, id, anns_slur)
    four.di.send(Server.seating.leave(four.id))
    four.cy.send(Server.proposals.withdraw(id, oldest_proposal(four.cy, id).terms.id))
    expect four.cy.send(Server.proposals.list(id)).is_empty()
  })
}

test "if the last acceptance and a decline cross, exactly one of them counts" {
  play(() => {
    four = gathered()
    id = unison(four)
    _ = propose(four.ann, id, anns_slur)
    _ = accept_oldest(four.bo, id)
    terms = oldest_proposal(four.cy, id).terms
    simulate(only: [], () => {
      statuses = tasks.map_index(2, i => if i == 0 {
        four.cy.post_call(Server.proposals.accept(id, Seen.of(terms))).status()
      } else {
        four.bo.post_call(Server.proposals.decline(id, terms.id, "")).status()
      })

      expect (statuses[0] == 200) != (statuses[1] == 200)
      expect strokes(four, id, :first_violin)
        == if statuses[0] == 200 { "ddududud" } else { "dudududu" }
    })
  })
}

test "of two overlapping proposals that are accepted at once, the second is asked again" {
  play(() => {
    four = gathered()
    id = duet(four, "4*4", "4*4", 1)
    for beat in [1, 3] {
      _ = propose(four.ann, id, rebowing(:first_violin, beat, :slurred))
    }

    both = four.bo.send(Server.proposals.list(id))
    simulate(only: [], () => {
      replies = tasks.map_index(
        2,
        i => four.bo.post_call(Server.proposals.accept(id, Seen.of(both[i].terms))),
      )
      expect replies.count(reply => reply.status() == 200) == 1
      expect oldest_proposal(four.bo, id).waiting_for == violins
    })
  })
}

test "answers last through a restart, and one that's sent again is made once" {
  play(() => {
    four = gathered()
    id = unison(four)
    _ = propose(four.ann, id, anns_slur)
    _ = accept_oldest(four.bo, id)
    kill()
    start([])
    same_call = four.cy.with_header("idempotency-key", "last-answer")
    accepting = Server.proposals.accept(id, Seen.of(oldest_proposal(four.cy, id).terms))
    _ = simulate(() => same_call.post_call(accepting))
    expect same_call.send(accepting) is :adopted
    expect strokes(four, id, :first_violin) == "ddududud"
  })
}
