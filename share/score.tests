import ./notation { part_of }
import ./rhythm { whole_note }

pub const beat = whole_note / 4

// A passage from one beat until just before another, counting from 0.
pub fn passage(from: Int, until: Int, seats: List<Seat>) -> Passage {
  Passage { id: "{from}", name: "Passage", start: from * beat, end: until * beat, seats }
}

pub fn score_of(typed: [Str], passages: List<Passage>) -> Score {
  var score = Score { passages }
  for i, text in typed { score.parts[i] = part_of(text) }
  score
}

pub const violins: List<Seat> = [:first_violin, :second_violin]

pub fn between_violins(beats: Int, time: Time = :first) -> Difference {
  Difference { tick: beats * beat, upper: :first_violin, lower: :second_violin, time }
}

// The violins differ on these beats the second time.
pub fn second_time(beats: [Int]) -> List<Difference> {
  beats.map(at => between_violins(at, time: :second))
}

test "notes are compared only if they start on exactly the same fraction of a beat" {
  // Two against three: D U | D U against D U D | U D U, which meet only on the beats.
  two_on_three = score_of(["8*4", "8t*6"], [passage(0, 4, violins)])
  expect two_on_three.clashes() == [between_violins(1)]

  // The second notes go opposite ways, and start 1/56 of a beat apart.
  var near_miss = score_of(["16t7 4", "32 4"], [passage(0, 4, violins)])
  near_miss.parts[1].set_bow(1, :marked(:down))
  expect near_miss.clashes() == []
}

test "a note that's held or tied isn't compared with one that starts during it" {
  score = score_of(["2~4 4", "4 4 4 4"], [passage(0, 4, violins)])
  expect score.clashes() == []
}

test "a passage has its first beat and not the one after its last, and only its own players" {
  // The violins differ on every beat from the third. The viola plays with the first violin.
  typed: [Str] = ["4*8", "2 4*6", "4*8"]
  expect score_of(typed, []).clashes() == []
  expect score_of(typed, [passage(3, 5, violins)]).clashes()
    == [between_violins(3), between_violins(4)]

  // Each violin should match the viola here, which doesn't ask them to match each other.
  apart = [passage(0, 3, [:first_violin, :viola]), passage(0, 3, [:second_violin, :viola])]
  expect score_of(typed, apart).clashes()
    == [Difference { tick: 2 * beat, upper: :second_violin, lower: :viola }]
}

test "a clash in two overlapping passages is reported once" {
  score = score_of(["4*3", "2 4"], [passage(0, 4, violins), passage(2, 3, violins)])
  expect score.clashes() == [between_violins(2)]
}

test "an agreed difference isn't a clash, but the same note still clashes with a third player" {
  var score = score_of(["4*3", "2 4", "2 4"], [passage(0, 4, Seat.all)])
  score.agreed.add(between_violins(2))
  expect score.agreed_differences() == [between_violins(2)]
  expect score.clashes() == [Difference { tick: 2 * beat, upper: :first_violin, lower: :viola }]
}

test "first times are compared with first, and second with second" {
  shared = passage(0, 12, violins)
  expect score_of(["4*4 | 2 4 4 :|", "4*4 | 2 2 :|"], [shared]).clashes()
    == second_time([0, 1, 2, 3, 4, 6])
  expect score_of(["4*4 | 2 4 4 :|", "4*4 | 2 2"], [shared]).clashes() == []
}

test "a note in either ending counts as a first time" {
  score = score_of(["|: 4*4 [1 1 :| [2 2 2", "|: 4*4 [1 2 2 :| [2 2 2"], [passage(0, 12, violins)])
  expect score.clashes() == second_time([0, 1, 2, 3]) + [between_violins(8), between_violins(10)]
}

test "agreeing on one time doesn't hide the other" {
  var score = score_of(["4*4 :|", "4*4 :|"], [passage(0, 1, violins)])
  score.parts[0].set_bow(0, :marked(:up))
  (agreed, other) = each((Time.first, Time.second), (Time.second, Time.first))
  score.agreed.add(between_violins(0, time: agreed))
  expect score.clashes() == [between_violins(0, time: other)]
}
