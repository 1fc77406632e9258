// A piece as it's saved, with the proposals that are waiting for its players' consent.
import server/store
import ../share/bowing { Part }
import ../share/change { Change, Trace }
import ../share/retyping
import ../share/rhythm { Bars }
import ../share/score { Difference, Score }
import ../share/seats { Seat }
import ./quartet { Player, Quartet }
import ./rules { Update }

pub type Title = Text
  where not it.is_blank() and it.char_count() <= 80, "Enter a title of up to 80 characters."

pub type Comment = Text where it.char_count() <= 300, "Keep it to 300 characters."

pub data Decline { by: Player, reason: Comment }

// `accepted_by` has those who accepted `trace`. If the score has moved on, so that the change would
// now do something else, none of them counts. A declined proposal stays until it's been read.
pub data Proposal {
  id: Text,
  by: Player,
  made_at: Moment,
  comment: Comment,
  change: Change,
  trace: Trace,
  accepted_by: List<Player> = [],
  decline: Decline? = none,
}

// A piece is shelved and never deleted, since that would take away the other players' parts.
pub data Piece {
  title: Title,
  bars: Bars,
  score: Score = Score {},
  proposals: List<Proposal> = [],
  is_shelved: Bool = false,
}

// Those whose acceptance stands, now that the change would do `trace`.
fn Proposal.consenting(self, trace: Trace, quartet: Quartet) -> List<Player> {
  @accepted_by.filter(player => trace == @trace and quartet.seats(player))
}

pub fn Proposal.waiting_for(self, trace: Trace, quartet: Quartet) -> List<Seat> {
  claim every seat: Seat {
    result.has(seat) == (trace.asked.has(seat) and not has_accepted(seat, self, trace, quartet))
  }

  consenting = @consenting(trace, quartet)
  trace.asked.filter(seat => not consenting.any(player => player.seat == seat))
}

// The seat's player has accepted these very terms, and still sits there.
spec fn has_accepted(seat: Seat, proposal: Proposal, terms: Trace, quartet: Quartet) -> Bool {
  proposal.trace == terms and any it in proposal.accepted_by {
    it.seat == seat and quartet.chairs[Int(seat)] == :taken(it.user_id)
  }
}

// Every change to a score is made here. Acceptances that have lapsed are dropped first, since the
// new score might fit them again.
pub fn Piece.set_score(edit self, score: Score) {
  claim identical(self, Piece { ..old self, score, proposals: @proposals })
  claim @proposals.size == (old @proposals).size
  claim every i, proposal in old @proposals {
    @proposals[i] == Proposal { ..proposal, accepted_by: @proposals[i].accepted_by }
  }

  claim every proposal in @proposals {
    proposal.accepted_by.is_empty()
      or ((old @proposals).has(proposal) and proposal.trace == proposal.change.trace(old @score))
  }

  @proposals = @proposals.map(proposal => {
    is_current = proposal.trace == proposal.change.trace(@score)
    Proposal { ..proposal, accepted_by: if is_current { proposal.accepted_by } else { [] } }
  })

  @score = score
}

pub type Outcome = adopted | waiting

// Records a player's acceptance, and adopts the change if theirs was the last that it needed. This
// is the only way that a slur or a mark gets into a part.
pub fn Piece.accept(edit self, index: Int, player: Player, quartet: Quartet) -> Outcome {
  require quartet.seats(player)
  proved require @proposals[index].decline is none  // One decline ends a proposal.

  // Apart from its proposer, only a player whom it asks may accept it.
  proved require @proposals[index].by == player
    or @proposals[index].change.trace(@score).asked.has(player.seat)
  spec offer = old @proposals[index]
  spec terms = offer.change.trace(old @score)

  // It's adopted exactly when everyone who is asked consents, and until then the score is as it
  // was.
  claim (result is :adopted) == every seat in terms.asked {
    seat == player.seat or has_accepted(seat, offer, terms, quartet)
  }

  claim identical(
    @score,
    if result is :adopted { offer.change.adopted(old @score) } else { old @score },
  )

  // Nobody's part changes without their consent.
  claim every seat: Seat {
    @score.part(seat) == (old @score).part(seat)
      or seat == player.seat
      or has_accepted(seat, offer, terms, quartet)
  }

  // It retypes no part, and declines no proposal.
  claim every seat: Seat { @score.part(seat).typed == (old @score).part(seat).typed }
  claim every proposal in @proposals {
    any it in old @proposals { it.id == proposal.id and it.decline == proposal.decline }
  }

  // It keeps the rules about a piece, which are worded apart from this code.
  claim Update { quartet, seat: player.seat, was: old self, now: self }.is_fair()

  var proposal = copy @proposals[index]
  trace = proposal.change.trace(@score)
  proposal.accepted_by = proposal.consenting(trace, quartet).filter(it => it != player) + [player]
  proposal.trace = trace
  prove every seat: Seat {
    has_accepted(seat, proposal, trace, quartet)
      == (seat == player.seat or has_accepted(seat, offer, trace, quartet))
  }

  if not proposal.waiting_for(trace, quartet).is_empty() {
    spec missing = proposal.waiting_for(trace, quartet)[0]
    prove trace.asked.has(missing) and not has_accepted(missing, proposal, trace, quartet)
    @proposals[index] = proposal
    spec waited = Update { quartet, seat: player.seat, was: old self, now: self }
    proof rules.same_score_needs_no_consent(waited)
    prove waited.forges_no_acceptance()
    return :waiting
  }

  _ = @proposals.remove(index)
  @set_score(proposal.change.adopted(@score))
  spec update = Update { quartet, seat: player.seat, was: old self, now: self }
  prove every seat in trace.asked { update.has_consent_of_spec(seat) }
  proof rules.adopting_needs_only_those_asked(update, offer.change)
  prove update.forges_no_acceptance()
  prove every i, earlier in old @proposals {
    spec kept = if i < index { i } else { i - 1 }
    i == index
      or (@proposals[kept].id == earlier.id and @proposals[kept].decline == earlier.decline)
  }

  prove update.removes_proposals_fairly_spec()
  :adopted
}

// Proposing a change accepts it, so one that needs nobody else is adopted at once.
pub fn Piece.propose(edit self, proposal: Proposal, quartet: Quartet) -> Outcome {
  proved require proposal.accepted_by.is_empty() and proposal.decline is none
  claim Update { quartet, seat: proposal.by.seat, was: old self, now: self }.is_fair()
  claim every seat: Seat { @score.part(seat).typed == (old @score).part(seat).typed }

  @proposals.push(proposal)
  spec offered = self
  outcome = @accept(@proposals.size - 1, proposal.by, quartet)
  spec update = Update { quartet, seat: proposal.by.seat, was: old self, now: self }
  proof rules.new_proposal_gives_no_consent(update, offered, proposal)
  outcome
}

// Replaces a player's note lengths, and keeps the bowings and agreements that still fit.
pub fn Piece.retype(edit self, typed: Part, player: Player, quartet: Quartet) {
  proved require typed.typed != @score.part(player.seat).typed
  claim Update { quartet, seat: player.seat, was: old self, now: self }.is_fair()

  @set_score(retyping.retyped(@score, player.seat, typed))
  spec update = Update { quartet, seat: player.seat, was: old self, now: self }
  proof rules.retyping_needs_no_consent(update, typed)
}

// ## Pieces that an earlier release saved

pub Piece is store.Row {
  version = 2

  // Version 1 kept an agreement after its notes had come to match, or had gone.
  fn upgrade(take saved: PieceV1) -> Piece {
    claim every place: Difference {
      result.score.agreed.has(place)
        == (saved.score.agreed.has(place) and result.score.is_opposed_at(place))
    }

    // Acceptances have lapsed if a clash that they were for has been agreed since. They're dropped,
    // since they might fit again once that agreement has gone.
    proposals = saved.proposals.map(proposal => {
      has_lapsed = proposal.trace.new_clashes.any(it => saved.score.agreed.has(it))
      Proposal { ..proposal, accepted_by: if has_lapsed { [] } else { proposal.accepted_by } }
    })

    var score = copy saved.score
    score.drop_ended_agreements()
    Piece { title: saved.title, bars: saved.bars, score, proposals, is_shelved: saved.is_shelved }
  }
}

data PieceV1 {
  title: Title,
  bars: Bars,
  score: Score = Score {},
  proposals: List<Proposal> = [],
  is_shelved: Bool = false,
}

pub PieceV1 is store.Row
