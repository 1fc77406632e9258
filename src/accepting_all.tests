// "Accept all", in the page.
import test_tabs { BrowserTab, css }
import server/scenarios
import ../share/change { rebowing }
import ../share/score { violins }
import ./drafting { slur_from }
import ./ensemble { Ensemble, accept_oldest, gathered, oldest_proposal, propose }
import ./history
import ./main { play }
import ./pieces
import ./proposals { anns_slur, strokes }

with scenarios, test_tabs

// Bo shares bar 1 with Ann, bar 2 with Cy and both with Di. Ann's slur and Cy's up-bow need only
// him. The third, which is Ann's up-bow in the cello part, needs Di too.
fn with_proposals(four: Ensemble, count: Int) -> Text {
  id = four.add_piece(["4*8", "4*8", "4*8", "4*8"])
  four.mark(id, 1, 1, violins)
  four.mark(id, 2, 2, [:second_violin, :viola])
  four.mark(id, 1, 2, [:second_violin, :cello])
  _ = propose(four.ann, id, anns_slur)
  if count >= 2 { _ = propose(four.cy, id, rebowing(:viola, 4, :marked(:up))) }
  if count >= 3 { _ = propose(four.ann, id, rebowing(:cello, 0, :marked(:up))) }
  id
}

fn accept_all(tab: BrowserTab, count: Int) {
  tab.click("Accept all {count}")
  tab.click("Accept them")
}

// The toasts, without the sign on their Dismiss buttons.
fn told(tab: BrowserTab) -> List<Text> {
  tab.texts(css("[data-kind]")).map(it => it.replace(" ×", ""))
}

// Bo's acceptances in the history, oldest first.
fn bos_lines(four: Ensemble, id: Str) -> List<Text> {
  lines = four.ann.send(Server.history.recent(id)).map(it => it.sentence)
  lines.filter(it => it.starts_with("Bo accepted")).reversed()
}

const adopted_anns = "Bo accepted Ann's proposal, and it was adopted"
const adopted_cys = "Bo accepted Cy's proposal, and it was adopted"
const accepted_anns = "Bo accepted Ann's proposal"

test "Accept all adopts those that needed only this player, oldest first" {
  play(() => {
    four = gathered()
    id = with_proposals(four, 2)
    tab = four.bo.open_tab("/pieces/{id}")
    accept_all(tab, 2)
    expect told(tab) == ["2 are in the score."]
    expect tab.count(css(".proposal")) == 0 and tab.count(css(".accept-all")) == 0
    expect four.score(id).agreed_differences().size == 7 and four.score(id).clashes() == []
    expect bos_lines(four, id) == [adopted_anns, adopted_cys]
  })
}

test "Accept all leaves the same score and history as Accept does for each" {
  play(() => {
    four = gathered()
    (together, singly) = (with_proposals(four, 3), with_proposals(four, 3))
    accept_all(four.bo.open_tab("/pieces/{together}"), 3)
    for _ in 0..3 { _ = accept_oldest(four.bo, singly) }
    [a, b] = [together, singly].map(id => {
      entries = four.ann.send(Server.history.recent(id)).map(it => (it.sentence, it.details))
      (four.score(id).parts, four.score(id).agreed, entries)
    }) else panic("two")

    expect a == b
  })
}

test "on a phone too, and one that also needs someone else goes on waiting for them" {
  play(() => {
    four = gathered()
    id = with_proposals(four, 3)
    tab = four.bo.open_tab("/pieces/{id}")
    tab.resize(390, 800)
    accept_all(tab, 3)
    expect told(tab) == ["2 are in the score, and 1 waits for others."]
    expect strokes(four, id, :cello) == "dudududu"
    expect oldest_proposal(four.di, id).waiting_for == [:cello]

    di = four.di.open_tab("/pieces/{id}")
    di.click("Accept")
    expect four.score(id).agreed_differences().size == 15
  })
}

test "a declined proposal isn't counted, and stays declined" {
  play(() => {
    four = gathered()
    id = with_proposals(four, 3)
    third = four.di.send(Server.proposals.list(id))[2].terms.id
    four.di.send(Server.proposals.decline(id, third, ""))
    accept_all(four.bo.open_tab("/pieces/{id}"), 2)
    expect four.bo.send(Server.proposals.list(id)).map(it => it.decline?.name) == [some("Di")]
    expect bos_lines(four, id) == [adopted_anns, adopted_cys]
  })
}

test "one that the player has accepted already isn't counted, or accepted again" {
  play(() => {
    four = gathered()
    id = with_proposals(four, 3)
    third = four.bo.send(Server.proposals.list(id))[2].terms.id
    tab = four.bo.open_tab("/pieces/{id}?proposal={third}")
    tab.click("Accept")
    accept_all(tab, 2)
    expect told(tab) == ["2 are in the score."]
    expect bos_lines(four, id) == [accepted_anns, adopted_anns, adopted_cys]
  })
}

test "one that doesn't ask the player isn't counted, or accepted" {
  play(() => {
    four = gathered()
    id = with_proposals(four, 2)
    _ = propose(four.di, id, rebowing(:viola, 0, :marked(:down)))
    accept_all(four.bo.open_tab("/pieces/{id}"), 2)
    expect oldest_proposal(four.bo, id).waiting_for == [:viola]
    expect bos_lines(four, id) == [adopted_anns, adopted_cys]
  })
}

// Whether each player's screen has the button, in score order.
fn is_offered(four: Ensemble, id: Str) -> List<Bool> {
  [four.ann, four.bo, four.cy, four.di].map(player => {
    player.open_tab("/pieces/{id}").screen().contains("Accept all")
  })
}

test "it's offered only to a player whom two or more need, and not on a shelved piece" {
  play(() => {
    four = gathered()
    expect is_offered(four, with_proposals(four, 1)) == [false, false, false, false]
    id = with_proposals(four, 3)
    expect is_offered(four, id) == [false, true, false, false]
    four.ann.send(Server.pieces.set_shelved(id, true))
    expect is_offered(four, id) == [false, false, false, false]
  })
}

test "the player's draft stays, with its reason" {
  play(() => {
    four = gathered()
    id = with_proposals(four, 2)
    tab = four.bo.open_tab("/pieces/{id}")
    tab.click("Back to the score")
    slur_from(tab, :second_violin, 6)
    tab.type("Say why (optional)", "A softer ending")
    accept_all(tab, 2)
    expect bos_lines(four, id) == [adopted_anns, adopted_cys]
    expect tab.texts(css(".draft .edits"))
      == ["Violin II: slur from bar 2, beat 3 to bar 2, beat 4"]
    expect tab.value("Say why (optional)") == "A softer ending"
    expect four.score(id).part(:second_violin).notes.all(note => note.bow is :alternating)
  })
}

test "it touches no other piece" {
  play(() => {
    four = gathered()
    (id, other) = (with_proposals(four, 2), with_proposals(four, 2))
    tab = four.bo.open_tab("/pieces/{id}")
    accept_all(tab, 2)
    tab.click("Bowings")
    expect tab.count(css(".inbox li")) == 2
    expect tab.count(css(".inbox a[href^='/pieces/{other}']")) == 2
  })
}

test "the question says what each would do, and Cancel accepts none" {
  play(() => {
    four = gathered()
    id = with_proposals(four, 2)
    tab = four.bo.open_tab("/pieces/{id}")
    tab.click("Accept all 2")
    expect tab.texts(css(".accept-all :is(h3, li, .meaning)")) == [
      "Ann proposes",
      "Violin I: slur from bar 1, beat 1 to bar 1, beat 2",
      "Reverses 7 notes in Violin I, from bar 1, beat 2 to bar 2, beat 4.",
      "Violin I and Violin II would clash on 3 notes, from bar 1, beat 2 to bar 1, beat 4.",
      "Your part stays as it is. It affects you in Theme. By accepting, you agree to differ on 3 notes. To match instead, rework it.",
      "Cy proposes",
      "Viola: up-bow at bar 2, beat 1",
      "Reverses 4 notes in Viola, from bar 2, beat 1 to bar 2, beat 4.",
      "Violin II and Viola would clash on 4 notes, from bar 2, beat 1 to bar 2, beat 4.",
      "Your part stays as it is. It affects you in Theme. By accepting, you agree to differ on 4 notes. To match instead, rework it.",
    ]
    tab.click("Cancel")
    expect bos_lines(four, id) == [] and tab.is_visible("Accept all 2")
  })
}
