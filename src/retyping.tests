// Retyping a part: what it keeps, and what it says of the rest, before the save and in the history.
import test_tabs { css }
import server/scenarios { TestClient }
import ../share/bowing { TypedPart }
import ../share/change { Change, rebowing, together }
import ../share/repeats as signs { Time }
import ../share/score { beat, between_violins, violins }
import ../share/seats { Seat }
import ../share/wording
import ./ensemble {
  accept_oldest, all_quarters, anns_slur, duet, gathered, latest_details, propose, slurred_duet,
  strokes, type_in,
}
import ./main { play }
import ./proposals

with scenarios, test_tabs

// What the typing screen said before the save, and the details of the new line in the history.
fn retype(player: TestClient, id: Str, typed: TypedPart) -> (Text, List<Text>) {
  tab = player.open_tab("/pieces/{id}/my-part")
  tab.type("Note lengths", typed)
  warning = tab.texts(css("form > p[role=status]")).join("")
  tab.click("Save my part")
  tab.click("History")
  [sentence, ..] = tab.texts(css(".history li:first-child p")) else panic("no line")
  expect sentence.contains(" retyped the ")
  (warning, tab.texts(css(".history li:first-child p.muted")))
}

// ## Slurs and marks

test "retyping keeps the bowings that were agreed, and asks nobody" {
  play(() => {
    four = gathered()
    id = duet(four, "4*4", "4*4", 1)
    _ = propose(four.ann, id, anns_slur)
    _ = accept_oldest(four.bo, id)
    type_in(four.ann, id, "4 4  4 4 |")
    expect strokes(four, id, :first_violin) == "ddud"
    type_in(four.ann, id, "4 4 8 8 4")
    expect strokes(four, id, :first_violin) == "ddudu"
    type_in(four.ann, id, "8 8 4 8 8 4")
    expect strokes(four, id, :first_violin) == "dududu"
  })
}

test "retyping keeps the bowings that still fit, and says first what's lost and what will clash" {
  play(() => {
    four = gathered()
    id = four.add_piece(["4*4", "", "", "4*4"])
    _ = propose(four.di, id, rebowing(:cello, 0, :marked(:down)))
    _ = propose(four.di, id, rebowing(:cello, 1, :marked(:up)))
    four.mark(id, 1, 1, [:first_violin, :cello])
    tab = four.di.open_tab("/pieces/{id}/my-part")
    tab.type("Note lengths", "2 4 4")
    expect tab.is_visible(
      "3 notes in 1 bar. 1 note loses its slur or mark. This makes 2 new clashes."
    )
    tab.click("Save my part")
    expect four.score(id).part(:cello).notes.map(it => it.bow)
      == [:marked(:down), :alternating, :alternating]
    expect tab.is_visible("2 clashes")
  })
}

test "a retyping's line names each slur and mark that it took off, and none that it kept" {
  play(() => {
    four = gathered()
    id = duet(four, "4*8", "4*8", 2)
    bowings = violins.flat_map(seat => {
      [rebowing(seat, 1, :slurred)] + [3, 4, 5, 6].map(at => rebowing(seat, at, :marked(:down)))
    })

    _ = propose(four.ann, id, together(bowings))
    _ = accept_oldest(four.bo, id)
    type_in(four.bo, id, "1 1")

    tab = four.ann.open_tab("/pieces/{id}")
    tab.click("History")
    expect tab.texts(css(".history li:first-child p")) == [
      "Bo retyped the Violin II part",
      "Took off the slur from bar 1, beat 1 to bar 1, beat 2",
      "Took off the down-bow at bar 1, beat 4",
      "Took off the down-bow at bar 2, beat 2",
      "Took off the down-bow at bar 2, beat 3",
    ]
  })
}

test "the screen counts the notes that lose a slur or mark, and the history has a long slur once" {
  play(() => {
    four = gathered()
    id = four.add_piece(all_quarters)
    slur = [1, 2].map(at => rebowing(:cello, at, :slurred))
    _ = propose(four.di, id, together(slur + [rebowing(:cello, 5, :marked(:up))]))
    (warning, details) = retype(four.di, id, "1 1")
    expect warning == "2 notes in 2 bars. 3 notes lose their slur or mark."
    expect details == [
      "Took off the slur from bar 1, beat 1 to bar 1, beat 3",
      "Took off the up-bow at bar 2, beat 2",
    ]
  })
}

test "new signs ask nobody, and the history names a slur that led into a second ending" {
  play(() => {
    four = gathered()
    id = four.add_piece(["4*12", "4*12"])
    for change in [
      rebowing(:second_violin, 1, :marked(:down)),
      rebowing(:second_violin, 8, :slurred),
    ] {
      _ = propose(four.bo, id, change)
    }

    four.mark(id, 1, 3, violins)
    var notes = copy four.score(id).part(:second_violin).notes
    type_in(four.bo, id, "4*8 :| 4*4")
    expect four.score(id).part(:second_violin).notes == notes and latest_details(four, id) == []

    type_in(four.bo, id, "4*4 [1 4*4 :| [2 4*4")
    notes[8].bow = :alternating
    expect four.score(id).part(:second_violin).notes == notes
    expect latest_details(four, id) == ["Took off the slur from bar 2, beat 4 to bar 3, beat 1"]
  })
}

// ## Agreements

test "agreements whose notes go are counted first, and placed in the history" {
  play(() => {
    four = gathered()
    id = slurred_duet(four)
    (warning, details) = retype(four.bo, id, "4*4")
    expect warning == "4 notes in 1 bar. This ends 4 agreed differences with Violin I."
    expect details == [
      "Ended 4 agreed differences between Violin I and Violin II, from bar 2, beat 1 to bar 2, beat 4",
    ]
    expect four.score(id).agreed == Set.of([1, 2, 3].map(at => between_violins(at)))
  })
}

test "so are those whose notes now match, whether or not a passage covers them" {
  has_passage = each(true, false)
  play(() => {
    four = gathered()
    id = slurred_duet(four)
    if not has_passage { four.remove_passage(id) }
    (warning, details) = retype(four.bo, id, "2 4 4 | 4*4")
    expect warning == "7 notes in 2 bars. This ends 7 agreed differences with Violin I."
    expect details == [
      "Ended 7 agreed differences between Violin I and Violin II, from bar 1, beat 2 to bar 2, beat 4",
    ]
    expect four.score(id).agreed.is_empty()
  })
}

test "nothing is said of agreements if none ends" {
  play(() => {
    four = gathered()
    id = slurred_duet(four)
    expect retype(four.bo, id, "4 4 4 4 | 4*4") == ("8 notes in 2 bars.", [])
    expect four.score(id).agreed.size == 7
  })
}

test "an agreement about the second time is named as that" {
  play(() => {
    four = gathered()
    id = duet(four, "4*4 :|", "4*4 :|", 1)
    _ = propose(four.ann, id, anns_slur)
    _ = accept_oldest(four.bo, id)

    expect four.score(id).agreed.size == 4
    (warning, details) = retype(four.bo, id, "4*4")
    expect warning
      == "4 notes in 1 bar. This ends 1 agreed difference the second time with Violin I."
    expect details == [
      "Ended 1 agreed difference between Violin I and Violin II the second time, at bar 1, beat 1",
    ]
    expect four.score(id).agreed == Set.of([1, 2, 3].map(at => between_violins(at)))
  })
}

test "with several players and both times, the screen has a total and the history a line for each" {
  play(() => {
    four = gathered()
    id = four.add_piece(["4*4 :|", "4*4 :|", "4*2"])
    four.mark(id, 1, 1, Seat.all)
    _ = propose(four.ann, id, anns_slur)
    for player in [four.bo, four.cy] { _ = accept_oldest(player, id) }
    (warning, details) = retype(four.ann, id, "")
    expect warning
      == "0 notes in 0 bars. 1 note loses its slur or mark. This ends 5 agreed differences (1 the second time): 4 with Violin II and 1 with Viola."
    expect details == [
      "Took off the slur from bar 1, beat 1 to bar 1, beat 2",
      "Ended 3 agreed differences between Violin I and Violin II, from bar 1, beat 2 to bar 1, beat 4",
      "Ended 1 agreed difference between Violin I and Violin II the second time, at bar 1, beat 1",
      "Ended 1 agreed difference between Violin I and Viola, at bar 1, beat 2",
    ]
  })
}

// Every note of these starts on a beat.
const rhythms: List<TypedPart> = [
  "4*8", "2 4 4 | 4*4", "4 2 4 | 2 2", "4*4", "r4 4*3 :| 4*4", "4*4 :| 2 4 4", "2 4 4 | 4*4 :|", "",
]

type Rhythm = Int where 0 <= it < 8

fn place(tick: Int) -> Text { "bar {tick / beat / 4 + 1}, beat {tick / beat % 4 + 1}" }

test "the screen and the history give just the agreements that the save then ends" (
  parts: [Rhythm; 4],
  seat: Seat,
  retyped: Rhythm,
  has_passage: Bool,
) {
  if retyped == parts[Int(seat)] or rhythms[parts[Int(seat)]].is_empty() { return }
  play(() => {
    four = gathered()
    players = four.players()
    id = four.add_piece(parts.map(it => rhythms[it]))
    four.mark(id, 1, 2, Seat.all)
    clashes = four.score(id).clashes()
    if not clashes.is_empty() { _ = propose(four.ann, id, Change { differences: clashes }) }
    for player in players {
      listed = player.send(Server.proposals.list(id))
      if listed.any(it => it.may_accept) { _ = accept_oldest(player, id) }
    }

    if not has_passage { four.remove_passage(id) }
    expect four.score(id).agreed == Set.of(clashes)
    (warning, details) = retype(players[Int(seat)], id, rhythms[retyped])
    kept = four.score(id).agreed
    ended = clashes.filter(it => not kept.has(it))
    expect ended.all(it => it.involves(seat))
    expect warning.contains("agreed") != ended.is_empty()
    expect ended.is_empty() or warning.contains("This ends {ended.size} agreed")

    var lines = List<Text>(), shares = List<Text>()
    for other in Seat.all.filter(it => it != seat) {
      theirs = ended.filter(it => it.involves(other))
      if not theirs.is_empty() {
        shares.push("{if theirs == ended { "" } else { "{theirs.size}" }} with {other.title}")
      }

      for time in Time.all {
        ticks = theirs.filter(it => it.time == time).map(it => it.tick).sorted()
        (some(first), some(last)) = (ticks.first(), ticks.last()) else continue
        pair = "{theirs[0].upper.title} and {theirs[0].lower.title}"
        when = if time is :second { " the second time" } else { "" }
        lines.push(
          if first == last {
            "Ended 1 agreed difference between {pair}{when}, at {place(first)}"
          } else {
            "Ended {ticks.size} agreed differences between {pair}{when}, from {place(first)} to {place(last)}"
          }
        )
      }
    }

    expect warning.contains("{wording.listed(shares)}.") and details == lines
  })
}
