// Generated rehearsals, in which the four players do things in any order through the real server.
// A step that broke one of `State.rules` would get a 500, and so fail the test.
import calls { Seen }
import server/scenarios { TestClient }
import ../share/bowing { Bow, TypedPart }
import ../share/change { Change, rebowing }
import ../share/seats { Seat }
import ./ensemble { Ensemble, accept_oldest, gathered, oldest_proposal, propose, type_in }
import ./main { play }
import ./proposals { unison }

with scenarios

type Beat = Int where 0 <= it < 8

type Step =
  | suggest(Seat, Beat, Bow)
  | ask_to_differ
  | accept
  | all_accept
  | decline
  | withdraw
  | reopen
  | retype(Bool)
  | mark(Seat, Seat)

fn perform(four: Ensemble, id: Str, seat: Seat, step: Step) {
  players = [four.ann, four.bo, four.cy, four.di]
  player = players[Int(seat)]
  is_any_open = not player.send(Server.proposals.list(id)).is_empty()
  match step {
    :suggest(part, beat, bow) => _ = propose(player, id, rebowing(part, beat, bow))
    :ask_to_differ => _ = propose(player, id, Change { differences: four.score(id).clashes() })
    :retype(is_even) => type_in(player, id, if is_even { "4*8" } else { "4 8 8 2 | 8t*3 4*3" })
    :mark(a, b) => four.mark(id, 1, 2, [a, b])
    :reopen => player.send(
      Server.proposals.reopen(id, four.score(id).agreed.keys().filter(it => it.involves(seat)))
    )
    _ if not is_any_open => {}
    :accept => _ = accept_oldest(player, id)
    :all_accept => for other in oldest_proposal(player, id).waiting_for {
      _ = accept_oldest(players[Int(other)], id)
    }
    :decline => player.send(Server.proposals.decline(id, oldest_proposal(player, id).terms.id, ""))
    :withdraw => player.send(Server.proposals.withdraw(id, oldest_proposal(player, id).terms.id))
  }
}

test "no order of steps breaks a rule, and only retyping, marking or reopening makes a clash" (
  steps: [(Seat, Step); 16],
) {
  set_time_limit(3m)
  play(() => {
    four = gathered()
    id = unison(four)
    for (seat, step) in steps {
      before = four.score(id)
      perform(four, id, seat, step) catch refusal { expect refusal.kind is :invalid | :forbidden }
      if step is not :retype(_) | :mark(_, _) | :reopen {
        expect Set.of(before.clashes()).has_all(Set.of(four.score(id).clashes()))
      }
    }
  })
}
