import /share/notation { part_of }

fn symbols(typed: Str) -> List<Symbol> { spacing.symbols_of(part_of(typed)) }

test "a beam stops at a rest, a long note or the end of a pulse" {
  expect beamed_groups(symbols("8 16 16 8. 16 16 r16 8 4"), :four_four).map(it => it.size)
    == [3, 2, 1, 1]
  expect beamed_groups(symbols("8*6"), :six_eight).map(it => it.size) == [3, 3]
}

test "a tuplet's bracket covers one whole group, with its rests" {
  expect tuplet_groups(symbols("r8t 8t*5 4t 8t 16t5*5")).map(it => it.size) == [3, 3, 2, 5]
}

// Whole groups, as a composer would bracket them.
const whole_groups: List<Text> = [
  "8t*3", "4t 8t", "8t 4t", "8.t 16t 8t", "r8.t 16t 8t", "8.t 8.t", "16.t 32t 16t", "16t5*5",
  "8.t5 8t5", "16t7*7", "4t7 8.t7",
]

type GroupNumber = Int where 0 <= it < 11

test "each whole group gets one bracket, whatever comes before and after it" (
  chosen: [(GroupNumber, Bool); 3],
) {
  typed =
    chosen.map(((number, is_apart)) => whole_groups[number] + if is_apart { " 32" } else { "" })
  expect tuplet_groups(symbols(typed.join(" "))).map(group => group.map(it => it.length))
    == chosen.map(it => symbols(whole_groups[it.0]).map(symbol => symbol.length))
}

test "a dotted note that no more of its tuplet follows has a bracket to itself" {
  expect tuplet_groups(symbols("8.t 8 8.t 16t5*5")).map(it => it.size) == [1, 1, 5]
}

test "a group whose first notes add up to a plain length still gets two brackets" {
  expect tuplet_groups(symbols("8t 16t 8.t")).map(it => it.size) == [2, 1]
}
