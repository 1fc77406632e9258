const quarter = Length { value: :quarter }.ticks()

test "tuplets and dots add up exactly" {
  expect 3 * Length { value: :eighth, tuplet: :triplet }.ticks() == quarter
  expect 5 * Length { value: :sixteenth, tuplet: :quintuplet }.ticks() == quarter
  expect 7 * Length { value: :sixteenth, tuplet: :septuplet }.ticks() == quarter
  expect 2 * Length { value: :quarter, dots: :dotted }.ticks() == 3 * quarter
  expect 4 * Length { value: :quarter, dots: :double }.ticks() == 7 * quarter
}

test "a place is named by its bar and its exact beat" {
  waltz = Bars { meter: :three_four, first: 57 }
  expect waltz.place(0) == "bar 57, beat 1"
  expect waltz.place(4 * quarter + quarter / 3) == "bar 58, beat 2⅓"
  expect waltz.place(2 * quarter / 5) == "bar 57, beat 1 2/5"
  expect Bars { meter: :six_eight }.place(2 * quarter) == "bar 1, beat 5"
}

test "a bar and a beat are found again from their tick" (bars: Bars, later: u8) {
  for beat in 1..=bars.meter.beats {
    tick = bars.tick_of(bars.first + later, beat)
    expect (bars.number_at(tick), bars.beat_at(tick)) == (bars.first + later, beat)
  }
}
