import server/scenarios
import ./account { joined }
import ./ensemble { gathered, type_in }
import ./main { play }

with scenarios

test "each player types their own part, and a mistake saves nothing" {
  play(() => {
    four = gathered()
    id = four.add_piece(["4*4", "", "2 2"])
    expect four.di.send(Server.pieces.type_part(id, Edit.of("", "4 4 | 1"))) fails e
      and e.message == "Bar 1 has 2 of its 4 beats."
    expect four.score(id).parts.map(part => part.notes.size) == [4, 0, 2, 0]
    expect four.bo.send(Server.pieces.list(four.id))[0].typed_seats == [:first_violin, :viola]
  })
}

test "a part typed on an out-of-date screen doesn't replace a newer one" {
  play(() => {
    four = gathered()
    id = four.add_piece(["4*4"])
    expect four.ann.send(Server.pieces.type_part(id, Edit.of("", "1"))) fails _
    expect four.score(id).parts[0].typed == "4*4"
  })
}

test "the leader edits a piece, but its meter is fixed once there are notes" {
  play(() => {
    four = gathered()
    id = four.add_piece([])
    was = Details { title: "Haydn" }
    waltz = Details { title: "Waltz", meter: :three_four, first_bar: 57 }
    expect four.bo.send(Server.pieces.update(id, Edit.of(was, waltz))) fails e
      and e.kind is :forbidden
    _ = four.ann.send(Server.pieces.update(id, Edit.of(was, waltz)))
    type_in(four.cy, id, "2. | 2.")
    expect four.ann.send(Server.pieces.update(id, Edit.of(waltz, was))) fails e
      and e.message.contains("move the bar lines")
  })
}

test "a shelved piece can be read but not changed, until the leader brings it back" {
  play(() => {
    four = gathered()
    id = four.add_piece(["1"])
    expect four.bo.send(Server.pieces.set_shelved(id, true)) fails e and e.kind is :forbidden
    four.ann.send(Server.pieces.set_shelved(id, true))
    expect four.bo.send(Server.pieces.sheet(id)).is_shelved
    expect type_in(four.bo, id, "1") fails e and e.message.contains("shelved")
    four.ann.send(Server.pieces.set_shelved(id, false))
    type_in(four.bo, id, "1")
  })
}

test "a stranger, or a player who has left, can't see or change a piece" {
  play(() => {
    four = gathered()
    id = four.add_piece(["1"])
    four.di.send(Server.seating.leave(four.id))
    for outsider in [joined("Mal"), copy four.di] {
      expect outsider.send(Server.pieces.sheet(id)) fails e and e.kind is :not_found
      expect outsider.send(Server.pieces.list(four.id)) fails e and e.kind is :not_found
      expect outsider.send(Server.pieces.type_part(id, Edit.of("", "1"))) fails e
        and e.kind is :not_found
    }
  })
}
