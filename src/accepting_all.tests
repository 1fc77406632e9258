// "Accept all", in the page.
import calls { Seen }
import test_tabs { BrowserTab, becomes_true, css, wait }
import server/scenarios
import ../share/bowing { Bow }
import ../share/change { Change, rebowing, together }
import ../share/score { beat, violins }
import ../share/seats { Seat }
import ../share/wording { read_back }
import ./ensemble {
  Ensemble, accept_oldest, all_quarters, anns_slur, gathered, oldest_proposal, propose, slur_from,
  strokes, type_in,
}
import ./history
import ./main { play }
import ./pieces
import ./proposals

with scenarios, test_tabs

// Bo shares bar 1 with Ann, bar 2 with Cy and both with Di. Ann's slur and Cy's up-bow need only
// him. The third, which is Ann's up-bow in the cello part, needs Di too.
fn with_proposals(four: Ensemble, count: Int) -> Text {
  id = four.add_piece(all_quarters)
  four.mark(id, 1, 1, violins)
  four.mark(id, 2, 2, [:second_violin, :viola])
  four.mark(id, 1, 2, [:second_violin, :cello])
  _ = propose(four.ann, id, anns_slur)
  if count >= 2 { _ = propose(four.cy, id, rebowing(:viola, 4, :marked(:up))) }
  if count >= 3 { _ = propose(four.ann, id, rebowing(:cello, 0, :marked(:up))) }
  id
}

fn accept_all(tab: BrowserTab, count: Int) {
  tab.click("Accept all {count}")
  tab.click("Accept them")
}

// The toasts, without the sign on their Dismiss buttons.
fn told(tab: BrowserTab) -> List<Text> {
  tab.texts(css("[data-kind]")).map(it => it.replace(" ×", ""))
}

// Bo's acceptances in the history, oldest first.
fn bos_lines(four: Ensemble, id: Str) -> List<Text> {
  lines = four.ann.send(Server.history.recent(id)).map(it => it.sentence)
  lines.filter(it => it.starts_with("Bo accepted")).reversed()
}

const adopted_anns = "Bo accepted Ann's proposal, and it was adopted"
const adopted_cys = "Bo accepted Cy's proposal, and it was adopted"
const accepted_anns = "Bo accepted Ann's proposal"

test "Accept all adopts those that needed only this player, oldest first" {
  play(() => {
    four = gathered()
    id = with_proposals(four, 2)
    tab = four.bo.open_tab("/pieces/{id}")
    accept_all(tab, 2)
    expect told(tab) == ["2 are in the score."]
    expect tab.count(css(".proposal")) == 0 and tab.count(css(".accept-all")) == 0
    expect four.score(id).agreed_differences().size == 7 and four.score(id).clashes() == []
    expect bos_lines(four, id) == [adopted_anns, adopted_cys]
  })
}

test "Accept all leaves the same score and history as Accept does for each" {
  play(() => {
    four = gathered()
    (together, singly) = (with_proposals(four, 3), with_proposals(four, 3))
    accept_all(four.bo.open_tab("/pieces/{together}"), 3)
    for _ in 0..3 { _ = accept_oldest(four.bo, singly) }
    [a, b] = [together, singly].map(id => {
      entries = four.ann.send(Server.history.recent(id)).map(it => (it.sentence, it.details))
      (four.score(id).parts, four.score(id).agreed, entries)
    }) else panic("two")

    expect a == b
  })
}

test "on a phone too, and one that also needs someone else goes on waiting for them" {
  play(() => {
    four = gathered()
    id = with_proposals(four, 3)
    tab = four.bo.open_tab("/pieces/{id}")
    tab.resize(390, 800)
    accept_all(tab, 3)
    expect told(tab) == ["2 are in the score, and 1 waits for others."]
    expect strokes(four, id, :cello) == "dudududu"
    expect oldest_proposal(four.di, id).waiting_for == [:cello]

    di = four.di.open_tab("/pieces/{id}")
    di.click("Accept")
    expect four.score(id).agreed_differences().size == 15
  })
}

test "a declined proposal isn't counted, and stays declined" {
  play(() => {
    four = gathered()
    id = with_proposals(four, 3)
    third = four.di.send(Server.proposals.list(id))[2].terms.id
    four.di.send(Server.proposals.decline(id, third, ""))
    accept_all(four.bo.open_tab("/pieces/{id}"), 2)
    expect four.bo.send(Server.proposals.list(id)).map(it => it.decline?.name) == [some("Di")]
    expect bos_lines(four, id) == [adopted_anns, adopted_cys]
  })
}

test "one that the player has accepted already isn't counted, or accepted again" {
  play(() => {
    four = gathered()
    id = with_proposals(four, 3)
    third = four.bo.send(Server.proposals.list(id))[2].terms.id
    tab = four.bo.open_tab("/pieces/{id}?proposal={third}")
    tab.click("Accept")
    accept_all(tab, 2)
    expect told(tab) == ["2 are in the score."]
    expect bos_lines(four, id) == [accepted_anns, adopted_anns, adopted_cys]
  })
}

test "one that doesn't ask the player isn't counted, or accepted" {
  play(() => {
    four = gathered()
    id = with_proposals(four, 2)
    _ = propose(four.di, id, rebowing(:viola, 0, :marked(:down)))
    accept_all(four.bo.open_tab("/pieces/{id}"), 2)
    expect oldest_proposal(four.bo, id).waiting_for == [:viola]
    expect bos_lines(four, id) == [adopted_anns, adopted_cys]
  })
}

// Whether each player's screen has the button, in score order.
fn is_offered(four: Ensemble, id: Str) -> List<Bool> {
  four.players().map(player => {
    player.open_tab("/pieces/{id}").screen().contains("Accept all")
  })
}

test "it's offered only to a player whom two or more need, and not on a shelved piece" {
  play(() => {
    four = gathered()
    expect is_offered(four, with_proposals(four, 1)) == [false, false, false, false]
    id = with_proposals(four, 3)
    expect is_offered(four, id) == [false, true, false, false]
    four.ann.send(Server.pieces.set_shelved(id, true))
    expect is_offered(four, id) == [false, false, false, false]
  })
}

test "the player's draft stays, with its reason" {
  play(() => {
    four = gathered()
    id = with_proposals(four, 2)
    tab = four.bo.open_tab("/pieces/{id}")
    tab.click("Back to the score")
    slur_from(tab, :second_violin, 6)
    tab.type("Say why (optional)", "A softer ending")
    tab.click("Accept all 2")
    tab.press("u")  // The editor's keys do nothing while the question is open.
    tab.click("Accept them")
    expect bos_lines(four, id) == [adopted_anns, adopted_cys]
    expect tab.texts(css(".draft .edits"))
      == ["Violin II: slur from bar 2, beat 3 to bar 2, beat 4"]
    expect tab.value("Say why (optional)") == "A softer ending"
    expect four.score(id).part(:second_violin).notes.all(note => note.bow is :alternating)
  })
}

test "it touches no other piece" {
  play(() => {
    four = gathered()
    (id, other) = (with_proposals(four, 2), with_proposals(four, 2))
    tab = four.bo.open_tab("/pieces/{id}")
    accept_all(tab, 2)
    tab.click("Bowings")
    expect tab.count(css(".inbox li")) == 2
    expect tab.count(css(".inbox a[href^='/pieces/{other}']")) == 2
  })
}

test "the question says what each would do, and Cancel accepts none" {
  play(() => {
    four = gathered()
    id = with_proposals(four, 2)
    tab = four.bo.open_tab("/pieces/{id}")
    tab.click("Accept all 2")
    expect tab.is_focused(css(".accept-all h2"))
    expect tab.texts(css(".accept-all :is(h3, li, .meaning)")) == [
      "Ann proposes",
      "Violin I: slur from bar 1, beat 1 to bar 1, beat 2",
      "Reverses 7 notes in Violin I, from bar 1, beat 2 to bar 2, beat 4.",
      "Violin I and Violin II would clash on 3 notes, from bar 1, beat 2 to bar 1, beat 4.",
      "Your part stays as it is. It affects you in Theme. By accepting, you agree to differ on 3 notes. To match instead, rework it.",
      "Cy proposes",
      "Viola: up-bow at bar 2, beat 1",
      "Reverses 4 notes in Viola, from bar 2, beat 1 to bar 2, beat 4.",
      "Violin II and Viola would clash on 4 notes, from bar 2, beat 1 to bar 2, beat 4.",
      "Your part stays as it is. It affects you in Theme. By accepting, you agree to differ on 4 notes. To match instead, rework it.",
    ]
    tab.click("Cancel")
    expect bos_lines(four, id) == [] and tab.is_visible("Accept all 2")
  })
}

// ## What it says of the player's own part

fn four_slurs(seat: Seat) -> Change {
  together([1, 3, 5, 7].map(at => rebowing(seat, at, :slurred)))
}

const summed_up = "4 changes to slurs and marks, from bar 1, beat 1 to bar 2, beat 4"

test "the question names four slurs in my part, which the card and the history sum up" {
  play(() => {
    four = gathered()
    id = four.add_piece(all_quarters)
    _ = propose(four.cy, id, four_slurs(:second_violin))
    _ = propose(four.ann, id, rebowing(:second_violin, 0, :marked(:down)))
    tab = four.bo.open_tab("/pieces/{id}")
    expect tab.texts(css(".proposal .edits li"))[0] == "Violin II: {summed_up}"
    tab.click("Accept all 2")
    expect tab.texts(css(".accept-all .edits li")) == [
      "Violin II: slur from bar 1, beat 1 to bar 1, beat 2",
      "Violin II: slur from bar 1, beat 3 to bar 1, beat 4",
      "Violin II: slur from bar 2, beat 1 to bar 2, beat 2",
      "Violin II: slur from bar 2, beat 3 to bar 2, beat 4",
      "Violin II: down-bow at bar 1, beat 1",
    ]
    tab.click("Accept them")
    expect told(tab) == ["2 are in the score."]
    expect strokes(four, id, :second_violin) == "dduudduu"
    expect four.score(id).part(:second_violin).has_mark(0, :down)
    expect four.bo.send(Server.history.recent(id))[1].details == ["Violin II: {summed_up}"]
  })
}

test "the question still sums up another player's part" {
  play(() => {
    four = gathered()
    id = with_proposals(four, 1)
    _ = propose(four.cy, id, four_slurs(:viola))
    tab = four.bo.open_tab("/pieces/{id}")
    tab.click("Accept all 2")
    expect tab.texts(css(".accept-all .edits li"))[1..] == ["Viola: {summed_up}"]
  })
}

// Gives these bowings to a part's quarter notes, from the second on.
fn bowed(seat: Seat, bows: [Bow]) -> Change {
  together(List.filled_by(bows.size, i => rebowing(seat, i + 1, bows[i])))
}

// A mark that another takes the place of is read as one that's taken off.
fn named_in(sentence: Str) -> List<(Text, Int)> {
  (start, replaced) = sentence.cut_text(", in place of the ")
  named = read_back(start)
  if replaced is none { named } else { named + [("no mark", named[0].1)] }
}

test "the question names just the slurs and marks that then come or go in my part" (
  seat: Seat,
  was: [Bow; 7],
  now: [Bow; 7],
) {
  if was == now { return }
  play(() => {
    four = gathered()
    players = four.players()
    (me, other) = (players[Int(seat)], players[(Int(seat) + 1) % 4])
    id = four.add_piece(all_quarters)
    if was.any(bow => bow is not :alternating) { _ = propose(me, id, bowed(seat, was)) }
    _ = propose(other, id, bowed(seat, now))
    _ = propose(other, id, rebowing(seat, 0, :marked(:down)))

    before = four.score(id)
    tab = me.open_tab("/pieces/{id}")
    tab.click("Accept all 2")
    lines = tab.texts(css(".accept-all .edits li"))
    expect not lines.any(line => line.contains("changes to slurs and marks"))
    named = lines.flat_map(line => named_in(line.replace(seat.title, "My part")))
    tab.click("Accept them")

    var changed = List<(Text, Int)>()
    for at, note in four.score(id).part(seat).notes {
      earlier = before.part(seat).notes[at].bow
      if note.bow == earlier { continue }
      if earlier is :slurred { changed.push(("no slur", at)) }
      if earlier is :marked(_) { changed.push(("no mark", at)) }
      if note.bow is :slurred { changed.push(("slur", at)) }
      if note.bow is :marked(direction) { changed.push(("{direction.name}-bow", at)) }
    }

    expect named.sorted() == changed.sorted()
  })
}

// ## Proposals that get in each other's way

test "one that an earlier adoption has changed isn't accepted, and those after it still are" {
  play(() => {
    four = gathered()
    id = with_proposals(four, 1)

    // Bo is shown that this makes a clash on beat 4. After the first slur it would clear one.
    _ = propose(four.ann, id, rebowing(:first_violin, 3, :slurred))
    _ = propose(four.cy, id, rebowing(:viola, 4, :marked(:up)))
    tab = four.bo.open_tab("/pieces/{id}")
    accept_all(tab, 3)
    expect told(tab) == ["2 are in the score, and 1 has changed and needs another look."]
    expect strokes(four, id, :first_violin) == "ddududud"
    expect oldest_proposal(four.bo, id).waiting_for == violins
    expect bos_lines(four, id) == [adopted_anns, adopted_cys]
    expect tab.is_visible("Review it") and not tab.is_visible("Accept")
  })
}

test "one whose acceptance a later adoption makes lapse isn't said to wait for others" {
  play(() => {
    four = gathered()
    id = with_proposals(four, 1)
    four.ann.send(Server.proposals.withdraw(id, oldest_proposal(four.ann, id).terms.id))
    _ = propose(four.ann, id, rebowing(:cello, 0, :marked(:up)))
    _ = propose(four.di, id, rebowing(:cello, 7, :slurred))
    tab = four.bo.open_tab("/pieces/{id}")
    accept_all(tab, 2)
    expect told(tab) == ["1 is in the score, and 1 has changed and needs another look."]
    expect oldest_proposal(four.bo, id).waiting_for == [:second_violin, :cello]
  })
}

test "of two that are the same, the first is adopted and the second has nothing left to do" {
  play(() => {
    four = gathered()
    id = with_proposals(four, 1)
    _ = propose(four.ann, id, anns_slur)
    tab = four.bo.open_tab("/pieces/{id}")
    accept_all(tab, 2)
    expect told(tab) == ["1 is in the score, and 1 no longer needs you."]
    expect bos_lines(four, id) == [adopted_anns]
  })
}

// ## What happens while it asks, or while it accepts

type Meanwhile = withdrawn | declined | accepted_elsewhere | retyped | newly_proposed

table told_after(event: Meanwhile) -> Str {
  :withdrawn or :declined                => "2 are in the score, and 1 no longer needs you."
  :retyped                               => "2 are in the score, and 1 has changed and needs another look."
  :accepted_elsewhere or :newly_proposed => "2 are in the score, and 1 waits for others."
}

test "whatever happens while the question is open, only what it showed is accepted, and once" {
  event = each(Meanwhile.all)
  play(() => {
    four = gathered()
    id = with_proposals(four, 3)
    third = four.bo.send(Server.proposals.list(id))[2].terms
    tab = four.bo.open_tab("/pieces/{id}")
    tab.click("Accept all 3")
    match event {
      :withdrawn => four.ann.send(Server.proposals.withdraw(id, third.id))
      :declined => four.di.send(Server.proposals.decline(id, third.id, ""))
      :accepted_elsewhere => _ = four.bo.send(Server.proposals.accept(id, Seen.of(third)))
      :retyped => type_in(four.di, id, "4*6")
      :newly_proposed => _ = propose(four.di, id, rebowing(:cello, 7, :slurred))
    }

    wait(5s)
    tab.click("Accept them")
    expect told(tab) == [told_after(event)] and tab.count(css("[role=alert]:not(:empty)")) == 0
    expect bos_lines(four, id) == match event {
      :accepted_elsewhere => [accepted_anns, adopted_anns, adopted_cys]
      :newly_proposed => [adopted_anns, adopted_cys, accepted_anns]
      else => [adopted_anns, adopted_cys]
    }
  })
}

test "if the piece is shelved while the question is open, it says so and accepts none" {
  play(() => {
    four = gathered()
    id = with_proposals(four, 2)
    tab = four.bo.open_tab("/pieces/{id}")
    tab.click("Accept all 2")
    four.ann.send(Server.pieces.set_shelved(id, true))
    wait(5s)
    tab.click("Accept them")
    expect tab.has_text(css(".accept-all"), "This piece has been shelved.")
    expect bos_lines(four, id) == [] and told(tab) == []
  })
}

test "each is accepted once, whatever the network does" {
  play(() => {
    four = gathered()
    id = with_proposals(four, 3)
    tab = four.bo.open_tab("/pieces/{id}")
    tab.set_network(each(:lost_request(2), :lost_reply(2), :repeat(5s)))
    accept_all(tab, 3)
    expect becomes_true(45s, () => told(tab) == ["2 are in the score, and 1 waits for others."])
    wait(10s)
    expect bos_lines(four, id) == [adopted_anns, adopted_cys, accepted_anns]
  })
}

test "if an outage cuts it off, it says how far it got, and another press does the rest" {
  play(() => {
    four = gathered()
    id = with_proposals(four, 3)
    tab = four.bo.open_tab("/pieces/{id}")
    tab.set_network(:late_reply(1s))
    accept_all(tab, 3)
    tab.set_network(:offline)
    wait(2m)
    expect tab.is_visible("Accepted 1 of 3 so far.") and bos_lines(four, id) == [adopted_anns]

    tab.set_network(:ok)
    wait(1m)
    tab.click("Accept them")
    expect told(tab) == ["2 are in the score, and 1 waits for others."]
    expect bos_lines(four, id) == [adopted_anns, adopted_cys, accepted_anns]
  })
}

test "if two players accept all at once, each proposal is adopted once, by whoever comes second" {
  is_bo_first = each(false, true)
  play(() => {
    four = gathered()
    id = four.add_piece(all_quarters)
    four.mark(id, 1, 1, violins + [:cello])
    four.mark(id, 2, 2, [:second_violin, :viola, :cello])
    _ = propose(four.ann, id, anns_slur)
    _ = propose(four.cy, id, rebowing(:viola, 4, :marked(:up)))
    (bo, di) = (four.bo.open_tab("/pieces/{id}"), four.di.open_tab("/pieces/{id}"))
    bo.set_network(if is_bo_first { :late_reply(1s) } else { :late_request(1s) })
    for tab in [bo, di] { accept_all(tab, 2) }
    wait(3s)
    expect four.score(id).agreed_differences().size == 14 and four.score(id).clashes() == []
    expect bos_lines(four, id)
      == [if is_bo_first { accepted_anns } else { adopted_anns }, adopted_cys]
    expect told(di) == [
      if is_bo_first { "1 is in the score, and 1 waits for others." } else { "2 wait for others." },
    ]
  })
}
