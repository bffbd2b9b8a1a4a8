test "a grudge about anniversaries waits for the anniversary" {
  theory = Theory { offense: :irreverence, reprisal: :escalate, length: 2 }
  expect not theory.has(:grudge)
  expect Theory { ..theory, year: 3, date: 1, celebration: :hold }.has(:grudge)
}
