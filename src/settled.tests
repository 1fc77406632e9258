// The ways round the other players' consent that the owner allows, as NOTES.md records.
import server/scenarios
import ../share/change { rebowing, together }
import ../share/score { violins }
import ./ensemble { accept_oldest, anns_slur, duet, gathered, propose, seated, strokes, type_in }
import ./main { play }
import ./seating

with scenarios

test "retyping to another rhythm and back sheds an agreed slur, and the clashes are shown" {
  play(() => {
    four = gathered()
    id = duet(four, "4*4", "4*4", 1)
    _ = propose(four.ann, id, together(violins.map(seat => rebowing(seat, 1, :slurred))))
    _ = accept_oldest(four.bo, id)
    for typed in ["1", "4*4"] { type_in(four.bo, id, typed) }
    expect strokes(four, id, :second_violin) == "dudu" and four.score(id).clashes().size == 3
  })
}

test "the leader can lift a passage, rebow their own part unasked, and mark it again" {
  play(() => {
    four = gathered()
    id = duet(four, "4*4", "4*4", 1)
    four.remove_passage(id)
    expect propose(four.ann, id, anns_slur) is :adopted
    four.mark(id, 1, 1, violins)
    expect four.score(id).clashes().size == 3
  })
}

test "the leader can give a seat to another account, which then answers for that part" {
  play(() => {
    four = gathered()
    id = duet(four, "4*4", "4*4", 1)
    _ = propose(four.ann, id, rebowing(:second_violin, 1, :slurred))
    four.ann.send(Server.seating.free_seat(four.id, four.seen_seat(:second_violin)))
    expect accept_oldest(seated(four.ann, four.id, "Ed", :second_violin), id) is :adopted
  })
}
