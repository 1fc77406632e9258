import ../../share/score { beat, score_of }

fn first_violin_at(beats: Int) -> Spot { Spot { seat: :first_violin, start: beats * beat } }

test "a slur grows a note at a time, takes its mark on its first note, and comes off whole" {
  score = score_of(["4*4"], [])
  var draft = Change {}
  expect extend_slur(edit draft, score, first_violin_at(1)) == first_violin_at(2)
  expect extend_slur(edit draft, score, first_violin_at(1)) == first_violin_at(3)
  expect extend_slur(edit draft, score, first_violin_at(2)) is none
  toggle_mark(edit draft, score, first_violin_at(3), :down)
  expect drafted_part(draft, score, :first_violin).notes.map(note => note.bow)
    == [:alternating, :marked(:down), :slurred, :slurred]

  remove_slur(edit draft, score, first_violin_at(2))
  toggle_mark(edit draft, score, first_violin_at(1), :down)
  expect draft == Change {}
}
