// What's printed. test/printing.py has how it fits on a sheet.
import test_tabs { css }
import server/scenarios
import ./ensemble { anns_slur, bos_up_bow, drawn_directions, gathered, propose, strokes, unison }
import ./main { play }
import ./pieces

with scenarios, test_tabs

test "a proposal that's printed says whose it is" {
  play(() => {
    four = gathered()
    id = unison(four)
    _ = propose(four.ann, id, anns_slur)
    tab = four.bo.open_tab("/pieces/{id}")
    tab.set_printing(true)
    expect tab.is_visible("As it would be with Ann's proposal")
    expect not tab.is_visible("Back to the score")
  })
}

test "what's printed says so exactly when its bowings aren't the agreed ones" {
  clicks = each<List<Text>>(
    [],
    ["Back to the score"],
    ["Rework"],
    ["Rework", "My part"],
    ["Rework", "Discard"],
  )

  play(() => {
    four = gathered()
    id = unison(four)
    _ = propose(four.ann, id, bos_up_bow)
    (tab, sheet) = (four.bo.open_tab("/pieces/{id}"), four.bo.send(Server.pieces.sheet(id)))
    for label in clicks { tab.click(label) }
    tab.set_printing(true)
    is_agreed = drawn_directions(tab, sheet, :second_violin) == strokes(four, id, :second_violin)
    expect tab.screen().contains("As it would be with") != is_agreed
  })
}

test "at a line break, a repeat closes on one line and the next opens on the other, also in print" {
  play(() => {
    four = gathered()
    tab = four.ann.open_tab("/pieces/{four.add_piece(["16*16 :|: 16*16 :|"])}")
    tab.resize(390, 800)
    tab.set_printing(true)
    for bar in [1, 2] {
      for sign in ["start", "end"] {
        expect tab.is_visible(css("[aria-label='From bar {bar}'] .repeat-{sign}"))
      }
    }

    expect tab.count(css(".repeat-start, .repeat-end")) == 4
  })
}
