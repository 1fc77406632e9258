import ./bowing { Bow, Part }
import ./change { Change, Rebowing, rebowing, together }
import ./notation { part_of }
import ./retyping { lost_bowings, with_kept_bowings }
import ./score { beat, between_violins, score_of, second_time }

// Rebows these beats of a part that has a slur onto beat 9 and an up-bow on beat 12.
fn traced(bows: [(Int, Bow)]) -> Trace {
  var score = score_of(["4*16"], [])
  score.parts[0].set_bow(9, :slurred)
  score.parts[0].set_bow(12, :marked(:up))
  together(bows.map(((beats, bow)) => rebowing(:first_violin, beats, bow))).trace(score)
}

fn described(bows: [(Int, Bow)]) -> List<Text> { edits(traced(bows), Bars {}) }

test "a list reads as a sentence" {
  expect listed([]) == "" and listed(["Ann"]) == "Ann"
  expect listed(["Ann", "Bo", "Cy"]) == "Ann, Bo and Cy"
}

test "a count says how many are on the second time" {
  expect counted([:first, :first], "note", "notes") == "2 notes"
  expect counted([:second], "note", "notes") == "1 note the second time"
  expect counted([:second, :first, :first], "note", "notes") == "3 notes (1 the second time)"
}

test "each time has a sentence of its own" {
  expect differences(second_time([2, 0]) + [between_violins(1)], "clash", Bars {}) == [
    "Violin I and Violin II clash on 1 note, at bar 1, beat 2.",
    "Violin I and Violin II clash on 2 notes the second time, from bar 1, beat 1 to bar 1, beat 3.",
  ]
}

// Where the violins' repeats are said to differ, in an excerpt that begins at bar 11.
fn unlike(first: Str, second: Str) -> Text {
  said = unlike_repeats(score_of([first, second], []), Bars { first: 11 }).join("")
  said.replace("The repeats of Violin I and Violin II differ in ", "")
}

test "unlike repeats are placed by the signs that only one part has" {
  expect unlike("1*2 :|", "|: 2*4 :|") == ""
  expect unlike("1*2 :|", "1*2") == "bars 11 and 12."
  expect unlike("1*3 :| 1", "1*4 :|") == "bars 13 and 14."
  expect unlike("1 4 |: 2. :|", "1 2 |: 2 :|") == "bar 12."
  expect unlike("1 [1 1 :| [2 1", "1 1 :| 1") == "bars 12 and 13."
}

test "repeats are only compared in the bars that both parts reach" {
  expect unlike("1 |: 1 :|", each("", "4", "1")) == ""
  expect unlike("1 :|: 1 :|", "1 :|") == ""
  expect unlike("1 |: 1 :|", "1 r4") == "bar 12."
  expect unlike("1*4 :|", "1*2") == "bar 11."
}

test "each two parts whose repeats differ are named" {
  expect unlike_repeats(score_of(["1 :|", "", "1", "1 :|"], []), Bars {}) == [
    "The repeats of Violin I and Viola differ in bar 1.",
    "The repeats of Viola and Cello differ in bar 1.",
  ]
}

test "a slur is described from the note that it starts on" {
  expect described([(3, :slurred), (4, :slurred)])
    == ["Violin I: slur from bar 1, beat 3 to bar 2, beat 1"]
  expect described([(0, :marked(:up)), (9, :alternating), (12, :alternating)]) == [
    "Violin I: up-bow at bar 1, beat 1",
    "Violin I: no slur from bar 3, beat 1 to bar 3, beat 2",
    "Violin I: no mark at bar 4, beat 1",
  ]
}

test "a mark that breaks a slur says so, and so does a slur that takes a mark off" {
  expect described([(9, :marked(:down))]) == [
    "Violin I: no slur from bar 3, beat 1 to bar 3, beat 2",
    "Violin I: down-bow at bar 3, beat 2",
  ]
  expect described([(12, :slurred)])
    == ["Violin I: slur from bar 3, beat 4 to bar 4, beat 1", "Violin I: no mark at bar 4, beat 1"]
}

test "a mark that another replaces is named only in the part that's given in full" {
  expect described([(12, :marked(:down))]) == ["Violin I: down-bow at bar 4, beat 1"]
  expect change_for(:first_violin, traced([(12, :marked(:down))]), Bars {})
    == ["Violin I: down-bow at bar 4, beat 1, in place of the up-bow"]
}

test "many edits to one part are summed up" {
  expect described([(1, :slurred), (3, :slurred), (5, :slurred), (7, :marked(:down))])
    == ["Violin I: 4 changes to slurs and marks, from bar 1, beat 1 to bar 2, beat 4"]
}

// Each slur is read back as the beats that it joins, and each mark as its beat.
pub fn read_back(sentence: Str) -> List<(Text, Int)> {
  words = sentence.replace(",", "").words().list()
  beats = words.filter_map(word => word.to_int()).chunks(2).map(it => it[0] * 4 + it[1] - 5)
  phrase = words[2..].join(" ").cut_text(if beats.size == 1 { " at " } else { " from " }).0
  (from, to) = (beats[0], beats[beats.size - 1])
  if from == to { [(phrase, to)] } else { List.filled_by(to - from, i => (phrase, from + i + 1)) }
}

test "the words name every slur and mark that comes or goes, and no other" (
  was: [Bow; 3],
  now: [Bow; 3],
) {
  var score = score_of(["4*8"], []), change = Change {}, expected = List<(Text, Int)>()
  for i, at in [3, 4, 5] {
    score.parts[0].set_bow(at, was[i])
    change.rebowings.push(Rebowing { seat: :first_violin, start: at * beat, bow: now[i] })
    if was[i] == now[i] { continue }
    if now[i] is :slurred { expected.push(("slur", at)) }
    if was[i] is :slurred { expected.push(("no slur", at)) }
    if now[i] is :marked(direction) {
      expected.push(("{direction.name}-bow", at))
    } else if was[i] is :marked(_) {
      expected.push(("no mark", at))
    }
  }

  sentences = edits(change.trace(score), Bars {})
  if sentences.any(it => it.contains("changes to slurs and marks")) {
    expect expected.size > most_edits_spelled_out
  } else {
    expect sentences.flat_map(read_back).sorted() == expected.sorted()
  }
}

fn losses_in_retyping(earlier: Part, typed: Str, bars: Bars = Bars {}) -> List<Text> {
  losses(lost_bowings(earlier, with_kept_bowings(part_of(typed), earlier)), bars)
}

test "a retyping's losses are named exactly, and a slur that's cut only by the stretch that it lost" {
  var part = part_of("8t*3 4*3")
  part.set_bow(1, :marked(:up))
  for index in 2..6 { part.set_bow(index, :slurred) }
  expect losses_in_retyping(part, "8t 8t 8t 4 4 4") == []
  expect losses_in_retyping(part, "4 4 8 8 4", bars: Bars { first: 57 }) == [
    "Took off the up-bow at bar 57, beat 1⅓",
    "Took off the slur from bar 57, beat 1⅓ to bar 57, beat 2",
    "Took off the slur from bar 57, beat 3 to bar 57, beat 4",
  ]
}

test "new signs keep every slur and mark, except a slur into a second ending, which is named" {
  var part = part_of("4*12")
  part.set_bow(1, :marked(:down))
  part.set_bow(8, :slurred)
  typed = part_of(each("4*8 :| 4*4", "4*8 |: 4*4 :|", "4*8 [1 4*2 :| [2 4*2"))
  expect with_kept_bowings(typed, part).notes == part.notes
  expect losses_in_retyping(part, "4*4 [1 4*4 :| [2 4*4")
    == ["Took off the slur from bar 2, beat 4 to bar 3, beat 1"]
}

type Retyped = same | split | silent

test "the words name every slur and mark that a retyping takes off, and no other" (
  beats: [(Bow, Retyped); 12],
) {
  var earlier = part_of("4*12"), expected = List<(Text, Int)>()
  for at, (bow, retyped) in beats {
    if at == 0 and bow is :slurred { continue }
    earlier.set_bow(at, bow)
    if bow is :marked(direction) and retyped is :silent {
      expected.push(("the {direction.name}-bow", at))
    } else if bow is :slurred and (retyped is :silent or beats[at - 1].1 is not :same) {
      expected.push(("the slur", at))
    }
  }

  typed = beats.map(it => ["4", "8 8", "r4"][Int(it.1)]).join(" ")
  expect losses_in_retyping(earlier, typed).flat_map(read_back) == expected
}
