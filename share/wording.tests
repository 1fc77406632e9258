import ./bowing { Bow }
import ./change { Change, Rebowing }
import ./score { beat, score_of }

fn described(rebowings: [(Int, Bow)]) -> List<Text> {
  var score = score_of(["4*16"], [])
  score.parts[0].set_bow(9, :slurred)
  score.parts[0].set_bow(12, :marked(:up))
  change = Change {
    rebowings: rebowings.map(((beats, bow)) => Rebowing {
      seat: :first_violin,
      start: beats * beat,
      bow,
    }),
  }

  edits(change.trace(score), Bars {})
}

test "a list reads as a sentence" {
  expect listed([]) == "" and listed(["Ann"]) == "Ann"
  expect listed(["Ann", "Bo", "Cy"]) == "Ann, Bo and Cy"
}

test "a slur is described from the note that it starts on" {
  expect described([(3, :slurred), (4, :slurred)])
    == ["Violin I: slur from bar 1, beat 3 to bar 2, beat 1"]
  expect described([(0, :marked(:up)), (9, :alternating), (12, :alternating)]) == [
    "Violin I: up-bow at bar 1, beat 1",
    "Violin I: no slur from bar 3, beat 1 to bar 3, beat 2",
    "Violin I: no mark at bar 4, beat 1",
  ]
}

test "a mark that breaks a slur says so, and so does a slur that takes a mark off" {
  expect described([(9, :marked(:down))]) == [
    "Violin I: no slur from bar 3, beat 1 to bar 3, beat 2",
    "Violin I: down-bow at bar 3, beat 2",
  ]
  expect described([(12, :slurred)])
    == ["Violin I: slur from bar 3, beat 4 to bar 4, beat 1", "Violin I: no mark at bar 4, beat 1"]
}

test "many edits to one part are summed up" {
  expect described([(1, :slurred), (3, :slurred), (5, :slurred), (7, :marked(:down))])
    == ["Violin I: 4 changes to slurs and marks, from bar 1, beat 1 to bar 2, beat 4"]
}
