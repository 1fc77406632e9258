// How a part with repeats is bowed.
import ./bowing { directions }
import ./notation { part_of, read_part }
import ./rhythm { Bars }

test "a repeat is played twice, and skips its first ending the second time" {
  expect directions(part_of("4*4 | 2 4 4 :|")) == "dududud" + "udududu"
  ended = part_of("|: 4*4 [1 1 :| [2 2 2")
  expect directions(ended) == "dudu" + "d" + "udud" + "ud"
  expect ended.turns().map(it => it.index) == [0, 1, 2, 3, 4, 0, 1, 2, 3, 5, 6]
}

test "repeats may begin and end inside a bar, as with upbeats" {
  part = read_part("r2 |: 4 | 4*3 | 2 :|: 4 | 2. | 4 4 :|", Bars { meter: :three_four }).part
  expect directions(part) == "dudud" + "ududu" + "dudu" + "dudu"
}

test "going back to a slurred note starts a new stroke" {
  var part = part_of("4 4 |: 4 4 | 4*4 :|")
  part.set_bow(2, :slurred)
  expect directions(part) == "du" + "ududud" + "ududud"
}

test "a slur out of a repeat holds the second time, and one over a repeat of rests holds too" {
  var part = part_of("4*3 :| 4")
  part.set_bow(3, :slurred)
  expect directions(part) == "dud" + "udu" + "u"
  part = part_of("4 |: r4 :| 4")
  part.set_bow(1, :slurred)
  expect directions(part) == "dd"
}
