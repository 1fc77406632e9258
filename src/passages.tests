import test_tabs { css }
import server/scenarios
import ../share/rhythm { Bars }
import ../share/score { violins }
import ./ensemble { gathered }
import ./main { play }

with scenarios

test "the leader marks a passage, everyone sees its clashes, and it can be narrowed or removed"
    with test_tabs {
  play(() => {
    four = gathered()
    id = four.add_piece(["4*8", "2 4*6", "4*8"])
    ann = four.ann.open_tab("/pieces/{id}")
    expect ann.count(css(".link-line")) == 0
    ann.click("Mark a passage")
    ann.type("Name", "Theme")
    ann.type("From beat", "5")
    ann.click("Mark it")
    expect ann.is_visible("A bar has 4 beats.")
    ann.type("From beat", "4")
    ann.click("Cello")
    ann.click("Mark it")

    di = four.di.open_tab("/pieces/{id}")
    expect di.is_visible("Violin I, Violin II and Viola, bar 1, beat 4 to bar 2, beat 4")
    expect di.is_visible("10 clashes") and di.count(css(".link-line.is-clash")) == 10
    expect di.texts(css(".passage-card li")) == [
      "Violin I and Violin II clash on 5 notes, from bar 1, beat 4 to bar 2, beat 4.",
      "Violin II and Viola clash on 5 notes, from bar 1, beat 4 to bar 2, beat 4.",
    ]
    expect di.is_visible(
      "Violin II, bar 2, beat 1: up-bow, clashes with Violin I, clashes with Viola"
    )
    expect di.count(css(".passage rect")) == 3
    expect not di.is_visible("Mark a passage") and not di.is_visible("Edit Theme")
    di.click("Meridian Quartet")
    expect di.texts(css(".tile .badge")) == ["10 clashes", "To be typed: Vc"]

    ann.click("Edit Theme")
    ann.click("Violin II")
    ann.click("Viola")
    ann.click("Save")
    expect ann.has_text(css("dialog"), "Choose at least two players.")
    ann.click("Viola")
    ann.click("Save")
    expect ann.is_visible("No clashes") and ann.count(css(".link-line")) == 0
    ann.click("Edit Theme")
    ann.click("Remove it")
    expect four.score(id).passages == []
  })
}

test "nobody else can mark, change or remove a passage" {
  play(() => {
    four = gathered()
    id = four.add_piece([])
    four.mark(id, 1, 2, violins)
    passage = four.score(id).passages[0]
    span = Span.of(passage, Bars {})
    expect four.bo.send(Server.passages.add(id, span)) fails e and e.kind is :forbidden
    expect four.bo.send(Server.passages.update(id, passage.id, Edit.of(span, span))) fails e
      and e.kind is :forbidden
    expect four.bo.send(Server.passages.remove(id, Seen.of(passage))) fails e
      and e.kind is :forbidden
  })
}

test "a piece has room for 30 passages" {
  play(() => {
    four = gathered()
    id = four.add_piece([])
    for bar in 1..=30 { four.mark(id, bar, bar, violins) }
    expect four.mark(id, 31, 31, violins) fails e
      and e.message == "A piece can have up to 30 passages."
  })
}
