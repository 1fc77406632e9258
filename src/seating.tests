import calls { Edit }
import tasks
import server/scenarios
import ./account { joined }
import ./ensemble { code_for, gathered }
import ./main { play }
import ./quartets

with scenarios

test "of three people who use one link at once, exactly one gets the seat" {
  play(() => {
    ann = joined("Ann")
    id = ann.send(Server.quartets.start("Meridian", :viola))
    taking = Server.seating.take_seat(id, code_for(ann, id, :cello))
    rivals = ["Bo", "Cy", "Di"].map(name => joined(name))
    replies = tasks.map_index(rivals.size, i => rivals[i].post_call(taking))
    expect replies.count(reply => reply.status() == 200) == 1
    expect replies.count(reply => reply.contains("This link has been used")) == 2
  })
}

test "nobody takes two seats, and only the leader sees the links" {
  play(() => {
    four = gathered()
    four.di.send(Server.seating.leave(four.id))
    code = code_for(four.ann, four.id, :cello)
    expect four.bo.send(Server.seating.take_seat(four.id, code)) fails e
      and e.message.starts_with("You already play Violin II here.")
    expect four.bo.send(Server.quartets.roster(four.id)).invitations.all(it => it is none)
  })
}

test "no player takes a second seat, even the leader, and the link still works for someone else" {
  (seat, leader) = (each(Seat.first_violin, Seat.second_violin, Seat.viola), each(0..3))
  play(() => {
    four = gathered()
    players = [four.ann, four.bo, four.cy]
    four.di.send(Server.seating.leave(four.id))
    four.ann.send(Server.seating.hand_over(four.id, four.seen_seat(Seat.all[leader])))
    taking = Server.seating.take_seat(four.id, code_for(players[leader], four.id, :cello))
    expect players[Int(seat)].send(taking) fails e
      and e.message == "You already play {seat.title} here. This link is for someone else."

    ed = joined("Ed")
    ed.send(taking)
    expect ed.send(Server.quartets.roster(four.id)).my_seat is :cello
  })
}

test "only the leader frees a seat, hands over the lead or renames the quartet" {
  play(() => {
    four = gathered()
    seen = four.seen_seat(:viola)
    expect four.bo.send(Server.seating.free_seat(four.id, seen)) fails e and e.kind is :forbidden
    expect four.cy.send(Server.seating.hand_over(four.id, seen)) fails e and e.kind is :forbidden
    renaming = Server.quartets.rename(four.id, Edit.of("Meridian Quartet", "Bo's Quartet"))
    expect four.bo.send(renaming) fails e and e.kind is :forbidden

    four.ann.send(Server.seating.free_seat(four.id, seen))
    expect four.cy.send(Server.quartets.roster(four.id)) fails e and e.kind is :not_found
  })
}

test "a leader who replaces a link doesn't unseat someone who has just used it" {
  play(() => {
    four = gathered()
    four.di.send(Server.seating.leave(four.id))
    seen_empty = four.seen_seat(:cello)
    four.di.send(Server.seating.take_seat(four.id, code_for(four.ann, four.id, :cello)))
    expect four.ann.send(Server.seating.free_seat(four.id, seen_empty)) fails e
      and e.code == "changed_elsewhere"
  })
}

test "a leader hands over before leaving, and can't come back by an old link" {
  play(() => {
    four = gathered()
    four.di.send(Server.seating.leave(four.id))
    old_code = code_for(four.ann, four.id, :cello)
    expect four.ann.send(Server.seating.leave(four.id)) fails e
      and e.message == "Hand the lead to another player first."
    expect four.ann.send(Server.seating.hand_over(four.id, four.seen_seat(:cello))) fails e
      and e.message == "Nobody is in that seat."

    four.ann.send(Server.seating.hand_over(four.id, four.seen_seat(:viola)))
    four.ann.send(Server.seating.leave(four.id))
    expect four.cy.send(Server.quartets.roster(four.id)).is_leader
    expect four.ann.send(Server.seating.take_seat(four.id, old_code)) fails e
      and e.kind is :not_found
  })
}
