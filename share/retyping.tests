import ./bowing { directions, empty_part, part_at }

test "retyping keeps the marks on notes that haven't moved, and the slurs between them" {
  earlier = part_at([0, 2, 4, 6], [:marked(:up), :slurred, :marked(:up), :slurred])
  part = with_kept_bowings(part_at([0, 1, 2, 4, 6], []), earlier)
  expect part.notes.map(note => note.bow)
    == [:marked(:up), :alternating, :alternating, :marked(:up), :slurred]
}

test "retyping doesn't stretch a slur over a note that's gone, or keep one from the start" {
  earlier = part_at([0, 2, 4], [:alternating, :slurred, :slurred])
  expect directions(with_kept_bowings(part_at([0, 4], []), earlier)) == "du"
  expect directions(with_kept_bowings(part_at([2, 4], []), earlier)) == "dd"
  expect with_kept_bowings(part_at([], []), earlier) == empty_part
}
