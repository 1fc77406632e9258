// A piece as it's saved, with the proposals that are waiting for its players' consent.
import ../share/change { Change, Trace }
import ../share/rhythm { Bars }
import ../share/score { Score }
import ../share/seats { Seat }
import ./quartet { Player, Quartet }

pub type Title = Text
  where not it.is_blank() and it.char_count() <= 80, "Enter a title of up to 80 characters."

pub type Comment = Text where it.char_count() <= 300, "Keep it to 300 characters."

pub data Decline { by: Player, reason: Comment }

// `accepted_by` has those who accepted `trace`. If the score has moved on, so that the change would
// now do something else, none of them counts. A declined proposal stays until it's been read.
pub data Proposal {
  id: Text,
  by: Player,
  made_at: Moment,
  comment: Comment,
  change: Change,
  trace: Trace,
  accepted_by: List<Player> = [],
  decline: Decline? = none,
}

// A piece is shelved and never deleted, since that would take away the other players' parts.
pub data Piece {
  title: Title,
  bars: Bars,
  score: Score = Score {},
  proposals: List<Proposal> = [],
  is_shelved: Bool = false,
}

// Those whose acceptance stands, now that the change would do `trace`.
fn Proposal.consenting(self, trace: Trace, quartet: Quartet) -> List<Player> {
  @accepted_by.filter(player => trace == @trace and quartet.seats(player))
}

pub fn Proposal.waiting_for(self, trace: Trace, quartet: Quartet) -> List<Seat> {
  consenting = @consenting(trace, quartet)
  trace.asked.filter(seat => not consenting.any(player => player.seat == seat))
}

pub type Outcome = adopted | waiting

// Records a player's acceptance, and adopts the change if theirs was the last that it needed. This
// is the only way that a slur or a mark gets into a part.
pub fn Piece.accept(edit self, index: Int, player: Player, quartet: Quartet) -> Outcome {
  var proposal = copy @proposals[index]
  trace = proposal.change.trace(@score)
  proposal.accepted_by = proposal.consenting(trace, quartet).filter(it => it != player) + [player]
  proposal.trace = trace
  if not proposal.waiting_for(trace, quartet).is_empty() {
    @proposals[index] = proposal
    return :waiting
  }

  @score = proposal.change.adopted(@score)
  _ = @proposals.remove(index)
  :adopted
}
