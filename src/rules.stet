// The checks that `State.rules` makes on each save, in the same groups as in state.stet.
//
// They're written from the rules in NOTES.md and README.md, apart from the mutations, so that a
// slip in a mutation is caught. But both call the code in share/, where one slip could fool both.
// The music there has claims of its own. The wording is only tested, as `retyping_losses` says.
//
// Where a check `x` claims to equal `x_spec`, that's its meaning, which proofs/rules.stet states
// for the prover. The check is what runs. Keep both, so that a slip in either fails that claim. The
// proofs read the other checks as they are.
part proofs/rules

import ../share/bowing { Direction, Part, Played, has_same_rhythm }
import ../share/change { Change, Reversal, is_reversal }
import ../share/repeats { enters_second_ending }
import ../share/retyping { lost_agreements, lost_bowings, with_kept_bowings }
import ../share/score { Difference, Passage, Score }
import ../share/seats { Seat }
import ../share/wording
import ./piece { Comment, Decline, Piece, Proposal }
import ./quartet { Player, Quartet }

// ## Seats

// People take an empty seat by themselves, and lose one only by leaving or to the leader.
pub fn seats_change_fairly(was: Quartet?, now: Quartet?, user_id: Str) -> Bool {
  is_leader = was?.is_led_by(user_id) else false
  Seat.all.all(seat => {
    (before, after) = (was?.occupant(seat), now?.occupant(seat))
    before == after
      or (before is none and after == user_id)
      or (after is none and (before == user_id or is_leader))
  })
}

// Whoever sits down has no other seat, or they could consent for two players.
pub fn seats_nobody_twice(was: Quartet?, now: Quartet?) -> Bool {
  after = now else return true
  every i, chair in after.chairs {
    is_newly_taken = chair is :taken(_) and (was is not some(before) or before.chairs[i] != chair)
    not is_newly_taken or every j, other in after.chairs { j == i or other != chair }
  }
}

pub fn only_leader_directs(was: Quartet?, now: Quartet?, user_id: Str) -> Bool {
  before = was else return true
  before.is_led_by(user_id) or (now?.name == before.name and now?.leader == before.leader)
}

// ## Consent

// A piece before and after a change that the player in `seat` made. A new piece was an empty one.
pub data Update { quartet: Quartet, seat: Seat, was: Piece, now: Piece }

// A player consents by making the change, or by having accepted a proposal that gives exactly this
// score, with the consequences that they were shown.
fn Update.has_consent_of(self, seat: Seat) -> Bool {
  claim result == @has_consent_of_spec(seat)

  if seat == @seat { return true }
  user_id = @quartet.occupant(seat) else return false
  @was.proposals.any(proposal => {
    proposal.decline is none
      and proposal.accepted_by.has(Player { seat, user_id })
      and proposal.trace == proposal.change.trace(@was.score)
      and @now.score == proposal.change.adopted(@was.score)
  })
}

pub fn Update.has_consent_for_parts(self) -> Bool {
  claim result == @has_consent_for_parts_spec()

  Seat.all.all(seat => @now.score.part(seat) == @was.score.part(seat) or @has_consent_of(seat))
}

pub fn Update.has_consent_for_passages(self) -> Bool {
  claim result == @has_consent_for_passages_spec()

  affected =
    @was.score.passages.filter(passage => passage.seats.any(seat => @reverses(seat, passage)))
  Seat.all.all(seat => {
    notes = @was.score.part(seat).notes
    is_affected = affected.any(passage => notes.any(note => passage.covers(seat, note.start)))
    not is_affected or @has_consent_of(seat)
  })
}

// Retyping a part so that its notes start at other moments, or repeat differently, isn't a change
// of bowing.
fn Update.reverses(self, seat: Seat, passage: Passage) -> Bool {
  (was, now) = (@was.score.part(seat), @now.score.part(seat))
  has_new_rhythm =
    was.typed != now.typed and (was.starts() != now.starts() or was.repeats != now.repeats)
  not has_new_rhythm and strokes_in(passage, was) != strokes_in(passage, now)
}

fn strokes_in(passage: Passage, part: Part) -> List<Played> {
  part.played().filter(note => passage.start <= note.start < passage.end)
}

// Otherwise a new slur or mark could be slipped in with a retyping, which asks nobody.
pub fn Update.retypes_only_lengths(self) -> Bool {
  Seat.all.all(seat => {
    (was, now) = (@was.score.part(seat), @now.score.part(seat))
    was.typed == now.typed or carries_bowings(was, now)
  })
}

fn carries_bowings(was: Part, now: Part) -> Bool {
  (now.notes.all(note => {
    Direction.all.all(direction => {
      (note.bow == :marked(direction)) == was.has_mark(note.start, direction)
    })
  }))
    and every i in 1..now.notes.size {
      (from, to) = (now.notes[i - 1].start, now.notes[i].start)
      (now.notes[i].bow is :slurred)
        == (was.has_slur(from, to) and not enters_second_ending(now.repeats, from, to))
    }
}

// ## Agreements

pub fn Update.keeps_agreements_mutual(self) -> Bool {
  claim result == @keeps_agreements_mutual_spec()

  (was, now) = (@was.score.agreed, @now.score.agreed)
  parties = Seat.all.filter(seat => now.any(it => it.involves(seat) and not was.has(it)))
  parties.all(seat => @has_consent_of(seat))
}

// While its notes are opposed, an agreement only goes if one of its players does nothing but reopen
// it.
pub fn Update.keeps_standing_agreements(self) -> Bool {
  claim result == @keeps_standing_agreements_spec()

  (was, now) = (@was.score, @now.score)
  is_reopening = now.parts == was.parts and now.passages == was.passages
  dropped =
    was.agreed.filter(it => not now.agreed.has(it) and not (is_reopening and it.involves(@seat)))
  dropped.is_empty() or not now.opposed().any(it => dropped.has(it))
}

// An agreement that outlived its difference would hide the next one at that moment. So whenever a
// part changes or something is agreed, every agreement has to be about two notes that are opposed.
pub fn Update.leaves_no_stale_agreement(self) -> Bool {
  claim result == @leaves_no_stale_agreement_spec()

  (was, now) = (@was.score, @now.score)
  (now.parts == was.parts and was.agreed.has_all(now.agreed))
    or Set.of(now.opposed()).has_all(now.agreed)
}

// ## Proposals

// Another player's acceptance can only be carried over, and only to the very same terms.
pub fn Update.forges_no_acceptance(self) -> Bool {
  claim if @now.proposals == @was.proposals { result }
  claim if @now.proposals.all(it => it.accepted_by.is_empty() or @was.proposals.has(it)) { result }

  @now.proposals.all(proposal => proposal.accepted_by.all(player => {
    (player.seat == @seat and @quartet.seats(player)) or @was.proposals.any(earlier => {
      earlier.id == proposal.id
        and (earlier.decline is none or proposal.decline is not none)
        and earlier.change == proposal.change
        and earlier.trace == proposal.trace
        and earlier.accepted_by.has(player)
    })
  }))
}

// A new decline is by a player whom the proposal asks, in their own name, whoever leads.
pub fn Update.declines_only_when_asked(self) -> Bool {
  claim result == @declines_only_when_asked_spec()

  @now.proposals.all(proposal => {
    decline = proposal.decline else return true
    is_own = decline.by.seat == @seat and @quartet.seats(decline.by)
    @was.proposals.any(earlier => {
      earlier.id == proposal.id
        and (earlier.decline == proposal.decline or (is_own and @may_answer(earlier)))
    })
  })
}

// A proposal stays, with any decline, until it's adopted or its proposer withdraws it. Once they
// have left, anyone may.
pub fn Update.removes_proposals_fairly(self) -> Bool {
  claim result == @removes_proposals_fairly_spec()

  @was.proposals.all(earlier => {
    stays = @now.proposals.any(it => {
      it.id == earlier.id and (earlier.decline is none or it.decline == earlier.decline)
    })

    stays
      or earlier.by.seat == @seat
      or not @quartet.seats(earlier.by)
      or (@may_answer(earlier) and @now.score == earlier.change.adopted(@was.score))
  })
}

fn Update.may_answer(self, proposal: Proposal) -> Bool {
  claim result == @may_answer_spec(proposal)

  proposal.decline is none and proposal.change.trace(@was.score).asked.has(@seat)
}

// A player whose acceptance has lapsed may have agreed to something else since. So an acceptance
// only outlasts a change to the score if it stood until then.
pub fn Update.revives_no_acceptance(self) -> Bool {
  claim result == @revives_no_acceptance_spec()

  @now.score == @was.score or @now.proposals.all(proposal => {
    proposal.accepted_by.is_empty() or proposal.trace == proposal.change.trace(@was.score)
  })
}

// ## What's left to the leader

pub fn Update.leaves_the_rest_to_the_leader(self) -> Bool {
  @seat == @quartet.leader
    or ((@now.title, @now.bars, @now.is_shelved) == (@was.title, @was.bars, @was.is_shelved)
      and @now.score.passages == @was.score.passages)
}

pub fn Update.leaves_a_shelved_piece_alone(self) -> Bool {
  not @was.is_shelved or Piece { ..@now, is_shelved: true } == @was
}

// All that's in a score is placed by its tick, which another meter would put in another bar. An
// agreement needs notes, so a blank score has none.
pub fn Update.moves_no_bar_line(self) -> Bool {
  Score { parts, passages, agreed: _ } = @was.score  // A new field won't compile until it's here.
  is_blank = parts.all(part => part.end() <= 0) and passages.is_empty()
  is_blank or @now.bars.meter == @was.bars.meter
}

// ## A retyping's line in the history

// What the history has to say of this change, if it's a retyping that took off slurs or marks, or
// ended agreements. It's worked out from the two saved pieces, apart from `pieces.type_part`. The
// two lists are proved to be exact, but that mutation words them with the same functions, so a slip
// in the wording would pass this check. Only the tests would catch it.
pub fn Update.retyping_losses(self) -> List<Text> {
  (was, now) = (@was.score.part(@seat), @now.score.part(@seat))
  if was.typed == now.typed { return [] }
  wording.losses(lost_bowings(was, now), @now.bars)
    + wording.ended_agreements(lost_agreements(@was.score, @now.score), @now.bars)
}
