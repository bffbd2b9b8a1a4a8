import ./helpers { moves, spell, suspicious }

// A dash stands for a morning with no prediction.
fn played(ours: Str, predicted: Str, secret: Policy = suspicious) -> History {
  var history = History(secret)
  for i, move in moves(ours) {
    history.play(move, if predicted[i] == '-' { none } else { moves(predicted[i..i + 1])[0] })
  }

  history
}

test "a wrong prediction or a missing one ends the streak" {
  expect played("", "").streak() == 0
  expect played("rhhh", "hrhh").streak() == 4
  expect played("rhhh", "hhhh").streak() == 2
  expect played("rhhh", "hr-h").streak() == 1
}

test "the talks open at five in a row, and stay open" {
  expect not played("hhhh", "hhhh").are_talks_open()
  expect not played("hhhhhhhhh", "hhhhrhhhh").are_talks_open()
  expect played("hhhhh", "hhhhh").are_talks_open()
  expect played("hhhhhhh", "hhhhhr-").are_talks_open()
}

test "peace takes both low poles and open talks, in either order, and ends the history" {
  // Lowering every other day gives no offense, but they sit out each anniversary.
  ours = "lhlhlhlhlhlhlhlhlh"
  answers = "hlhhhlhhhlhhhlhhhl"
  expect not played(ours[..17], answers).is_at_peace()
  expect played(ours, answers).is_at_peace()
  expect spell(played(ours + "rr", answers + "hr").days.map(day => day.theirs)) == answers

  blind = "-".repeat(18)
  expect not played(ours + "hhhh", blind + "hhhh").is_at_peace()
  expect played(ours + "hhhhh", blind + "hhhhh").is_at_peace()
}

test "a history reads back, unless its days have been tampered with" {
  history = played("rlh", "h-l")
  saved = json.encode(history)
  expect json.try_decode<History>(saved) == history
  expect json.try_decode<History>(saved.replace(`"our_height":9`, `"our_height":2`)) is none
}
