import /share/notation { part_of }

fn symbols(typed: Str) -> List<Symbol> { spacing.symbols_of(part_of(typed)) }

test "a beam stops at a rest, a long note or the end of a pulse" {
  expect beamed_groups(symbols("8 16 16 8. 16 16 r16 8 4"), :four_four).map(it => it.size)
    == [3, 2, 1, 1]
  expect beamed_groups(symbols("8*6"), :six_eight).map(it => it.size) == [3, 3]
}

test "a tuplet's bracket covers one whole group, with its rests" {
  expect tuplet_groups(symbols("r8t 8t*5 4t 8t 16t5*5")).map(it => it.size) == [3, 3, 2, 5]
}
