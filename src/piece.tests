// Pieces that an earlier release saved.
import bytes
import codec
import ../share/change { rebowing }
import ../share/notation { part_of }
import ../share/score { between_violins, passage, score_of, violins }
import ./ensemble { anns_slur }

const ann = Player { seat: :first_violin, user_id: "ann" }
const bo = Player { seat: :second_violin, user_id: "bo" }

const four = Quartet {
  name: "Meridian",
  leader: :first_violin,
  chairs: [:taken("ann"), :taken("bo"), :taken("cy"), :taken("di")],
}

// The violins share two bars of quarters, which match.
fn plain_score() -> Score { score_of(["4*8", "4*8"], [passage(0, 8, violins)]) }

// The violins agreed to differ from the second beat on, and the score has since become this one.
fn with_old_agreements(score: Score) -> PieceV1 {
  agreed = anns_slur.adopted(plain_score()).agreed
  PieceV1 { title: "Duet", bars: Bars { first: 57 }, score: Score { ..score, agreed } }
}

fn read_back(saved: PieceV1) -> Piece {
  var cell = List<u8>()
  bytes.write_row(saved, edit cell)
  bytes.read_row<Piece>(cell) else panic("it should be readable")
}

fn accepted_by_ann(change: Change, shown: Score) -> Proposal {
  trace = change.trace(shown)
  made_at = Moment.epoch()
  Proposal { id: "1", by: ann, made_at, comment: "", change, trace, accepted_by: [ann] }
}

test "a saved agreement whose notes match has ended, so a retyping that parts them makes clashes" {
  var piece = read_back(with_old_agreements(plain_score()))
  piece.retype(part_of("2 4 4 | 4*4"), bo, four)
  expect piece.score.clashes() == [2, 3, 4, 5, 6, 7].map(at => between_violins(at))
  expect piece.score.agreed.is_empty()
}

test "a saved agreement has ended if a note is gone, and stands if they differ, even in no passage" {
  var score = anns_slur.rebow(score_of(["4*8", "4*4 | r1"], []))
  piece = read_back(with_old_agreements(score))
  score.agreed = Set.of([1, 2, 3].map(at => between_violins(at)))
  expect piece.score == score
}

test "a saved piece with no ended agreement is read as it was, acceptances and all" {
  score = anns_slur.adopted(plain_score())
  (title, bars) = ("Duet", Bars { meter: :two_two, first: 57 })
  proposals = [accepted_by_ann(rebowing(:second_violin, 4, :marked(:up)), score)]
  expect read_back(PieceV1 { title, bars, score, proposals, is_shelved: true })
    == Piece { title, bars, score, proposals, is_shelved: true }
}

test "a saved acceptance doesn't count if it had lapsed, or its clashes were hidden from it" {
  var saved = with_old_agreements(plain_score())
  saved.proposals = [accepted_by_ann(anns_slur, each(plain_score(), copy saved.score))]
  piece = read_back(saved)
  expect piece.proposals[0].waiting_for(anns_slur.trace(piece.score), four) == violins
}

// The row that the release before repeats wrote for this piece. Three players share two bars of
// quarters, and have adopted Ann's slur. Cy has proposed an up-bow, and Bo has accepted it.
const trio_before_repeats = """
  hgAAkScYKGwtukLkbgKCwJCD2gHAl2WhCNhdIHO/mPijKqd5wNPIk/RBMYLpB+QdYKEDOAz0YS3xwK71GQBpwVmC
  wGNIgjgMfUzArvVCY3lAAKICOAx9TMCu9UJjecBuCUJib+CGXCAzPRU/X4V9iJ6JY8DBg8BuCcCu9aEFOAz0YUay
  ENei48Cu9RkAacFZgsBjSMAMrOCkA8tg8munscBuCRkAacCu9cBuCRlAg8Cu9cBuCRmAncCu9cBuCRnAt8Cu9aQD
  OAwHGPRhwK71wGNIGQBpwK71wKyEGUCDwK71wGNIGYCdwK71wKyEGcC3YGBEVHJpb4Pd5xH8GPxug8tg8munscDB
  gxlAGsBuCYPLYPJrp7HAwYMZQBrArvWDy2Dya6exwMGDGYA0wG4Jg8tg8munscDBgxmANMCu9YPLYPJrp7HAwYMZ
  wE7AbgmDy2Dya6exwMGDGcBOwK71g8tg8munscDBgxkAacBuCYPLYPJrp7HAwYMZAGnArvWDy2Dya6exwMGDGUCD
  wG4Jg8tg8munscDBgxlAg8Cu9YPLYPJrp7HAwYMZgJ3AbgmDy2Dya6exwMGDGYCdwK71g8tg8munscDBgxnAt8Bu
  CYPLYPJrp7HAwYMZwLfArvWhBSQf3zDYXfRhMrcZANJHUGFzc2FnZUEwAGPAwYPAbgnArvWkAwQGa0lL3WBDNCo4
  qANXRPRhLfGhAzJLlJEb78DZ7MAlk8DcrwDADKyhAzJLlJEb78DZ7MAlk8DcrxlAGsCJTaEDMkuUkRvvwNnswCWT
  wNyvGYA0wAysoQMyS5SRG+/A2ezAJZPA3K8ZwE7ADKyhAzJLlJEb78DZ7MAlk8DcrxkAacAMrKEDMkuUkRvvwNns
  wCWTwNyvGUCDwAysoQMyS5SRG+/A2ezAJZPA3K8ZgJ3ADKyhAzJLlJEb78DZ7MAlk8DcrxnAt8AMrGBDNCo4qANX
  RPRhLfGhAzJLlJEb78DZ7MAlk8DcrwDADKyhAzJLlJEb78DZ7MAlk8DcrxlAGsAMrKEDMkuUkRvvwNnswCWTwNyv
  GYA0wAysoQMyS5SRG+/A2ezAJZPA3K8ZwE7ADKyhAzJLlJEb78DZ7MAlk8DcrxkAacAMrKEDMkuUkRvvwNnswCWT
  wNyvGUCDwAysoQMyS5SRG+/A2ezAJZPA3K8ZgJ3ADKyhAzJLlJEb78DZ7MAlk8DcrxnAt8AMrGBDNCo4qANXRPRh
  LfGhAzJLlJEb78DZ7MAlk8DcrwDADKyhAzJLlJEb78DZ7MAlk8DcrxlAGsAMrKEDMkuUkRvvwNnswCWTwNyvGYA0
  wAysoQMyS5SRG+/A2ezAJZPA3K8ZwE7ADKyhAzJLlJEb78DZ7MAlk8DcrxkAacAMrKEDMkuUkRvvwNnswCWTwNyv
  GUCDwAysoQMyS5SRG+/A2ezAJZPA3K8ZgJ3ADKyhAzJLlJEb78DZ7MAlk8DcrxnAt8AMrGBAYAA=
  """

test "a piece from before repeats keeps its agreements, and its proposal needs only the last player" {
  row = codec.from_base64(trio_before_repeats.replace("\n", "")) else panic("it's base64")
  var piece = bytes.read_row<Piece>(row) else panic("it should be readable")
  trio = [passage(0, 8, violins + [Seat.viola])]
  expect piece.score == anns_slur.adopted(score_of(["4*8", "4*8", "4*8"], trio))
  expect piece.score.agreed_differences().size == 14 and piece.score.clashes() == []
  expect piece.accept(0, ann, four) is :adopted
  expect piece.score.part(:viola).notes[4].bow == :marked(:up)
}
