test "a part counts once, however often it's heard" {
  var tuning = Tuning()
  tuning.mark(0, 600_000)
  tuning.mark(400_000, 1_200_000)
  expect tuning.percent() == 50
}

test "only the whole song is 100 percent" {
  var tuning = Tuning()
  tuning.mark(25_000, 2_400_000)
  expect tuning.percent() == 98
  tuning.mark(0, 25_000)
  expect tuning.percent() == 100
}
