import ./rhythm { whole_note }

const waltz = Bars { meter: :three_four, first: 57 }

const theme = Span {
  name: "Theme",
  first_bar: 58,
  first_beat: 3,
  last_bar: 59,
  last_beat: 3,
  seats: [:viola, :cello],
}

fn misfit_in(span: Span) -> Text {
  _ = span.passage("1", waltz) catch misfit { return "{misfit.field}: {misfit.message}" }
  ""
}

test "a passage includes the whole of its last beat, and reads back as it was entered" {
  passage = theme.passage("1", waltz)
  expect (passage.start, passage.end) == (5 * whole_note / 4, 9 * whole_note / 4)
  expect Span.of(passage, waltz) == theme
  expect theme.describe(waltz) == "bar 58, beat 3 to bar 59, beat 3"
  expect Span { ..theme, first_beat: 1 }.describe(waltz) == "bars 58–59"
}

test "a passage needs real bars and beats, in order, and two different players" {
  expect misfit_in(Span { ..theme, last_bar: 58 }) == ""
  expect misfit_in(Span { ..theme, first_bar: 56 }) == "first_bar: Enter a bar from 57 to 120."
  expect misfit_in(Span { ..theme, last_bar: 1 << 62 }) == "last_bar: Enter a bar from 57 to 120."
  expect misfit_in(Span { ..theme, last_beat: 4 }) == "last_beat: A bar has 3 beats."
  expect misfit_in(Span { ..theme, last_bar: 58, last_beat: 2 })
    == "last_bar: It can't end before it begins."
  expect misfit_in(Span { ..theme, seats: [:viola, :viola] })
    == "seats: Choose at least two players."
}
