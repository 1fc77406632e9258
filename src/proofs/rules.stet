// What the rules about a piece mean, and why the ways of changing one keep them. Nothing here runs.
// Each `x_spec` is the meaning of the check `x` in rules.stet, which claims to equal it.
part of rules

// ## What the rules mean

// All that `State.rules` asks of a change to a piece in use, apart from its meter and its history.
pub spec fn Update.is_fair(self) -> Bool {
  @is_score_consented()
    and @forges_no_acceptance()
    and @declines_only_when_asked_spec()
    and @removes_proposals_fairly_spec()
    and @revives_no_acceptance_spec()
    and @leaves_the_rest_to_the_leader()
}

pub spec fn Update.is_score_consented(self) -> Bool {
  @has_consent_for_parts_spec()
    and @has_consent_for_passages_spec()
    and @keeps_agreements_mutual_spec()
    and @keeps_standing_agreements_spec()
    and @leaves_no_stale_agreement_spec()
    and @retypes_only_lengths()
}

pub spec fn Update.has_consent_of_spec(self, seat: Seat) -> Bool {
  opaque

  seat == @seat or any proposal in @was.proposals {
    proposal.decline is none
      and (any it in proposal.accepted_by {
        it.seat == seat and @quartet.chairs[Int(seat)] == :taken(it.user_id)
      })
      and proposal.trace == proposal.change.trace(@was.score)
      and @now.score == proposal.change.adopted(@was.score)
  }
}

pub spec fn Update.has_consent_for_parts_spec(self) -> Bool {
  opaque

  every seat: Seat {
    @now.score.part(seat) == @was.score.part(seat) or @has_consent_of_spec(seat)
  }
}

pub spec fn Update.has_consent_for_passages_spec(self) -> Bool {
  opaque

  every seat: Seat {
    every passage in @was.score.passages {
      plays_in_it = any note in @was.score.part(seat).notes { passage.covers(seat, note.start) }
      is_affected = any other in passage.seats { @reverses(other, passage) }
      if plays_in_it and is_affected { @has_consent_of_spec(seat) }
    }
  }
}

pub spec fn Update.keeps_agreements_mutual_spec(self) -> Bool {
  opaque

  (was, now) = (@was.score.agreed, @now.score.agreed)
  every it in now {
    was.has(it) or (@has_consent_of_spec(it.upper) and @has_consent_of_spec(it.lower))
  }
}

pub spec fn Update.keeps_standing_agreements_spec(self) -> Bool {
  opaque

  (was, now) = (@was.score, @now.score)
  is_reopening = now.parts == was.parts and now.passages == was.passages
  every it in was.agreed {
    now.agreed.has(it)
      or not now.is_opposed_at(it)
      or (is_reopening and (it.upper == @seat or it.lower == @seat))
  }
}

pub spec fn Update.leaves_no_stale_agreement_spec(self) -> Bool {
  opaque

  (was, now) = (@was.score, @now.score)
  (now.parts == was.parts and every it in now.agreed { was.agreed.has(it) })
    or every it in now.agreed { now.is_opposed_at(it) }
}

pub spec fn Update.declines_only_when_asked_spec(self) -> Bool {
  opaque

  every proposal in @now.proposals {
    if proposal.decline is some(decline) {
      any earlier in @was.proposals {
        earlier.id == proposal.id
          and (earlier.decline == proposal.decline
            or (decline.by.seat == @seat
              and @quartet.seats(decline.by)
              and @may_answer_spec(earlier)))
      }
    }
  }
}

pub spec fn Update.removes_proposals_fairly_spec(self) -> Bool {
  opaque

  every earlier in @was.proposals {
    stays = any it in @now.proposals {
      it.id == earlier.id and (earlier.decline is none or it.decline == earlier.decline)
    }

    stays
      or earlier.by.seat == @seat
      or not @quartet.seats(earlier.by)
      or (@may_answer_spec(earlier) and @now.score == earlier.change.adopted(@was.score))
  }
}

spec fn Update.may_answer_spec(self, proposal: Proposal) -> Bool {
  proposal.decline is none and proposal.change.trace(@was.score).asked.has(@seat)
}

pub spec fn Update.revives_no_acceptance_spec(self) -> Bool {
  @now.score == @was.score or every proposal in @now.proposals {
    proposal.accepted_by.is_empty() or proposal.trace == proposal.change.trace(@was.score)
  }
}

// ## What they give the players

// An agreement hides a difference only if that has lasted ever since both players agreed to it:
// each save that keeps or makes one leaves its notes opposed, and making one takes both players.
pub proof fn agreement_has_lasted(update: Update, place: Difference) {
  require update.is_score_consented()
  require every it in update.was.score.agreed { update.was.score.is_opposed_at(it) }
  require update.now.score.agreed.has(place)
  claim update.now.score.is_opposed_at(place)
  claim update.was.score.agreed.has(place)
    or (update.has_consent_of_spec(place.upper) and update.has_consent_of_spec(place.lower))
}

// An agreement ends only by something that one of its two players does or accepts.
pub proof fn agreement_ends_by_its_own_player(update: Update, place: Difference) {
  require update.is_score_consented()
  require update.was.score.agreed.has(place) and update.was.score.is_opposed_at(place)
  claim update.now.score.agreed.has(place)
    or update.has_consent_of_spec(place.upper)
    or update.has_consent_of_spec(place.lower)
}

// ## Why they're kept

pub proof fn same_score_needs_no_consent(update: Update) {
  require identical(update.now.score, update.was.score)
  claim update.is_score_consented()
}

// The players whom a trace asks are all the players whom the rules protect.
pub proof fn adopting_needs_only_those_asked(update: Update, change: Change) {
  require identical(update.now.score, change.adopted(update.was.score))
  require every seat in change.trace(update.was.score).asked { update.has_consent_of_spec(seat) }
  claim update.is_score_consented()

  trace = change.trace(update.was.score)
  prove update.has_consent_for_parts_spec()
  prove update.retypes_only_lengths()
  prove every it in trace.agreements() { trace.asked.has(it.upper) and trace.asked.has(it.lower) }
  prove every it in update.now.score.agreed {
    update.was.score.agreed.has(it) or trace.agreements().has(it)
  }

  prove every it in trace.agreements() {
    update.has_consent_of_spec(it.upper) and update.has_consent_of_spec(it.lower)
  }

  prove update.keeps_agreements_mutual_spec()
  prove every passage in update.was.score.passages {
    every seat in passage.seats {
      if update.reverses(seat, passage) {
        any it in trace.reversals { passage.covers(it.seat, it.start) }
      }
    }
  } by {
    reversal_is_listed(
      passage,
      seat,
      update.was.score.part(seat),
      update.now.score.part(seat),
      trace.reversals,
    )
  }

  prove update.has_consent_for_passages_spec()
}

proof fn reversal_is_listed(
  passage: Passage,
  seat: Seat,
  was: Part,
  now: Part,
  listed: [Reversal],
) {
  require passage.seats.has(seat) and has_same_rhythm(was, now)
  require every it: Reversal {
    if it.seat == seat { listed.has(it) == is_reversal(it, was, now) }
  }

  claim strokes_in(passage, was) == strokes_in(passage, now)
    or any it in listed { passage.covers(it.seat, it.start) }

  if not listed.any(it => passage.covers(it.seat, it.start)) {
    prove every i, note in now.played() {
      note == was.played()[i] or listed.has(Reversal {
        seat,
        start: note.start,
        direction: note.direction,
        time: note.time,
      })
    }

    same_strokes_within(passage, was.played(), now.played())
  }
}

proof fn same_strokes_within(passage: Passage, was: [Played], now: [Played]) {
  require was.size == now.size
  require every i, note in now {
    note.start == was[i].start
      and (note == was[i] or not (passage.start <= note.start < passage.end))
  }

  claim was.filter(note => passage.start <= note.start < passage.end)
    == now.filter(note => passage.start <= note.start < passage.end)

  if was.size > 0 {
    same_strokes_within(passage, was[..was.size - 1], now[..now.size - 1])
  }
}

pub proof fn retyping_needs_no_consent(update: Update, typed: Part) {
  require typed.typed != update.was.score.part(update.seat).typed
  require update.now.score.part(update.seat)
    == with_kept_bowings(typed, update.was.score.part(update.seat))
  require every seat: Seat {
    seat == update.seat or update.now.score.part(seat) == update.was.score.part(seat)
  }

  require every it: Difference {
    update.now.score.agreed.has(it)
      == (update.was.score.agreed.has(it) and update.now.score.is_opposed_at(it))
  }

  claim update.is_score_consented()

  prove carries_bowings(update.was.score.part(update.seat), update.now.score.part(update.seat))
  prove update.retypes_only_lengths()
  prove every seat: Seat {
    every passage: Passage { not update.reverses(seat, passage) }
  }
}

pub proof fn declining_is_fair(update: Update, index: Int, player: Player, reason: Comment) {
  spec (was, now) = (update.was.proposals, update.now.proposals)

  require 0 <= index < was.size and update.may_answer_spec(was[index])
  require player.seat == update.seat and update.quartet.seats(player)
  require now.size == was.size and every i, it in was {
    now[i]
      == if i == index { Proposal { ..it, decline: Decline { by: player, reason } } } else { it }
  }

  claim update.forges_no_acceptance()
  claim update.declines_only_when_asked_spec() and update.removes_proposals_fairly_spec()
}

// A proposal that nobody has accepted gives no consent, so it may as well not have been there.
pub proof fn new_proposal_gives_no_consent(update: Update, offered: Piece, proposal: Proposal) {
  require proposal.accepted_by.is_empty()
  require offered.proposals == update.was.proposals + [proposal]
  require identical(offered, Piece { ..update.was, proposals: offered.proposals })
  require Update { ..update, was: offered }.is_fair() and update.declines_only_when_asked_spec()
  claim update.is_fair()

  prove every seat: Seat {
    if Update { ..update, was: offered }.has_consent_of_spec(seat) {
      update.has_consent_of_spec(seat)
    }
  }

  prove every seat: Seat {
    every passage: Passage {
      Update { ..update, was: offered }.reverses(seat, passage) == update.reverses(seat, passage)
    }
  }
}
