// How long an agreement to differ lasts.
import calls { Edit }
import test_tabs { css }
import server/scenarios
import ../share/change { Change, rebowing, together }
import ../share/score { Difference, between_violins, violins }
import ./ensemble {
  Ensemble, accept_oldest, anns_slur, gathered, note, oldest_proposal, propose, seated,
  slurred_duet, type_in,
}
import ./main { play }
import ./pieces { Details }
import ./proposals
import ./seating

with scenarios

const anns_unslur = rebowing(:first_violin, 1, :alternating)

// The violins differ on these beats, counting from 0.
fn on_beats(beats: [Int]) -> List<Difference> { beats.map(at => between_violins(at)) }

const all_seven = on_beats([1, 2, 3, 4, 5, 6, 7])

fn adopt(four: Ensemble, id: Str, change: Change) {
  _ = propose(four.ann, id, change)
  expect accept_oldest(four.bo, id) is :adopted
}

test "once the players have come to match, a draft that parts them draws new clashes"
    with test_tabs {
  play(() => {
    four = gathered()
    id = slurred_duet(four)
    adopt(four, id, anns_unslur)
    tab = four.bo.open_tab("/pieces/{id}")
    tab.click(note(:second_violin, 4))
    tab.click("Up-bow")
    expect tab.texts(css(".draft .is-clash"))
      == ["Violin I and Violin II would clash on 4 notes, from bar 2, beat 1 to bar 2, beat 4."]
    expect tab.count(css(".link-line.is-new_clash")) == 4 and tab.count(css(".link-line")) == 4
  })
}

test "once the players have come to match, a retyping that parts them makes clashes" {
  play(() => {
    four = gathered()
    id = slurred_duet(four)
    adopt(four, id, anns_unslur)
    type_in(four.bo, id, "2 4 4 | 4*4")
    expect four.score(id).clashes() == on_beats([2, 3, 4, 5, 6, 7])
    expect four.score(id).agreed.is_empty()
  })
}

test "an agreement ends with its note, and doesn't come back with it" {
  play(() => {
    four = gathered()
    id = slurred_duet(four)
    for typed in ["4*4 | r1", "4*8"] { type_in(four.bo, id, typed) }
    expect four.score(id).agreed_differences() == on_beats([1, 2, 3])
    expect four.score(id).clashes() == on_beats([4, 5, 6, 7])
  })
}

test "an agreement ends even while no passage covers it, and nobody is asked for that" {
  play(() => {
    four = gathered()
    id = slurred_duet(four)
    four.remove_passage(id)
    for change in [anns_unslur, anns_slur] { expect propose(four.ann, id, change) is :adopted }
    four.mark(id, 1, 2, violins)
    expect four.score(id).clashes() == all_seven
  })
}

test "an agreement outlasts a change that reverses both notes, its passage and its player" {
  play(() => {
    four = gathered()
    id = slurred_duet(four)
    marks = [rebowing(:first_violin, 4, :marked(:down)), rebowing(:second_violin, 4, :marked(:up))]
    adopt(four, id, together(marks))
    four.remove_passage(id)
    four.mark(id, 1, 2, violins)
    expect four.score(id).agreed_differences() == all_seven and four.score(id).clashes() == []

    four.bo.send(Server.seating.leave(four.id))
    _ = seated(four.ann, four.id, "Ed", :second_violin)
    expect four.score(id).agreed_differences() == all_seven
  })
}

test "a proposal that's waiting, or was declined, ends no agreement" {
  play(() => {
    four = gathered()
    id = slurred_duet(four)
    expect propose(four.ann, id, anns_unslur) is :waiting
    expect four.score(id).agreed_differences() == all_seven
    four.bo.send(Server.proposals.decline(id, oldest_proposal(four.bo, id).terms.id, ""))
    expect four.score(id).agreed_differences() == all_seven
  })
}

test "a piece that's cleared of notes, rests and passages may change its meter" {
  play(() => {
    four = gathered()
    id = slurred_duet(four)
    for player in [four.ann, four.bo] { type_in(player, id, "") }
    four.remove_passage(id)
    to_waltz = Edit.of(Details { title: "Haydn" }, Details { title: "Haydn", meter: :three_four })
    expect four.ann.send(Server.pieces.update(id, to_waltz)).meter is :three_four
    expect four.score(id).agreed.is_empty()
  })
}
