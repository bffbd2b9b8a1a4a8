test "a grudge about anniversaries waits for the anniversary" {
  theory = Theory { offense: :irreverence, reprisal: :escalate, length: 2 }
  expect not theory.is_checkable(:grudge)
  expect Theory { ..theory, year: 3, date: 1, celebration: :hold }.is_checkable(:grudge)
}
