test "the summary counts each fate in one sentence" {
  expect summary([:waiting, :waiting]) == "2 wait for others."
  expect summary([:settled, :changed, :adopted, :changed, :settled])
    == "1 is in the score, 2 have changed and need another look, and 2 no longer need you."
}
