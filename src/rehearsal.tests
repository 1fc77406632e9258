// Generated rehearsals, in which the four players do things in any order through the real server.
// A step that broke one of `State.rules` would get a 500, and so fail the test.
import server/scenarios
import ../share/bowing { Bow, TypedPart }
import ../share/change { Change, rebowing }
import ../share/score { Difference, Score }
import ../share/seats { Seat }
import ./ensemble {
  Ensemble, accept_oldest, anns_slur, gathered, oldest_proposal, propose, type_in, unison,
}
import ./main { play }
import ./proposals

with scenarios

type Beat = Int where 0 <= it < 8

const rhythms: List<TypedPart> = [
  "4*8",
  "4 8 8 2 | 8t*3 4*3",
  "4*7 :| 4",
  "4 |: 4*3 [1 2 :| [2 4 4",
]

type Rhythm = Int where 0 <= it < 4

type Step =
  | suggest(Seat, Beat, Bow)
  | ask_to_differ
  | accept
  | all_accept
  | decline
  | withdraw
  | reopen
  | retype(Rhythm)
  | mark(Seat, Seat)
  | unmark

fn begun(four: Ensemble, has_repeats: Bool) -> Text {
  id = unison(four)
  if has_repeats {
    for player in [four.ann, four.bo, four.cy] { type_in(player, id, "4*7 :| 4") }
  }

  id
}

fn perform(four: Ensemble, id: Str, seat: Seat, step: Step) {
  players = four.players()
  player = players[Int(seat)]
  is_any_open = not player.send(Server.proposals.list(id)).is_empty()
  match step {
    :suggest(part, beat, bow) => _ = propose(player, id, rebowing(part, beat, bow))
    :ask_to_differ => _ = propose(player, id, Change { differences: four.score(id).clashes() })
    :retype(rhythm) => type_in(player, id, rhythms[rhythm])
    :mark(a, b) => four.mark(id, 1, 2, [a, b])
    :unmark => if not four.score(id).passages.is_empty() { four.remove_passage(id) }
    :reopen => player.send(
      Server.proposals.reopen(id, four.score(id).agreed.keys().filter(it => it.involves(seat)))
    )
    _ if not is_any_open => {}
    :accept => _ = accept_oldest(player, id)
    :all_accept => for other in oldest_proposal(player, id).waiting_for {
      _ = accept_oldest(players[Int(other)], id)
    }
    :decline => player.send(Server.proposals.decline(id, oldest_proposal(player, id).terms.id, ""))
    :withdraw => player.send(Server.proposals.withdraw(id, oldest_proposal(player, id).terms.id))
  }
}

test "no order of steps breaks a rule, and only retyping, marking or reopening makes a clash" (
  steps: [(Seat, Step); 16],
  has_repeats: Bool,
) {
  set_time_limit(3m)
  play(() => {
    four = gathered()
    id = begun(four, has_repeats)
    for (seat, step) in steps {
      before = four.score(id)
      perform(four, id, seat, step) catch refusal { expect refusal.kind is :invalid | :forbidden }
      if step is not :retype(_) | :mark(_, _) | :reopen {
        expect Set.of(before.clashes()).has_all(Set.of(four.score(id).clashes()))
      }
    }
  })
}

fn is_opposed(score: Score, place: Difference) -> Bool {
  directions = [place.upper, place.lower].filter_map(seat => {
    score.part(seat)
      .played()
      .first_where(note => note.start == place.tick and note.time == place.time)?.direction
  })

  directions.has(:down) and directions.has(:up)
}

test "an agreement lasts until its notes stop being opposed, or one of its players reopens it" (
  steps: [(Seat, Step); 12],
  has_repeats: Bool,
) {
  set_time_limit(3m)
  play(() => {
    four = gathered()
    id = begun(four, has_repeats)
    _ = propose(four.ann, id, anns_slur)
    perform(four, id, :first_violin, :all_accept)
    for (seat, step) in steps {
      before = four.score(id)
      perform(four, id, seat, step) catch refusal { expect refusal.kind is :invalid | :forbidden }
      after = four.score(id)
      expect after.agreed.all(it => is_opposed(after, it))
      expect before.agreed.all(it => {
        after.agreed.has(it)
          == (is_opposed(after, it) and not (step is :reopen and it.involves(seat)))
      })
    }
  })
}
