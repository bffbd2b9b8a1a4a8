import ./helpers { posting_after }

const right_anniversary = Theory { year: 4, date: 3, celebration: :lower }
const right_grudge = Theory { offense: :lowering_twice, reprisal: :escalate, length: 2 }

// The neighbor responds "hllrrhl", by habit, habit, anniversary, grudge, habit, habit, anniversary.
fn verdicts(theory: Theory, temper: Temper = :candid) -> Text {
  var posting = posting_after("llhrhhr", temper: temper)
  posting.revise(theory)
  marks = posting.entries().map(entry => match entry.verdict {
    :fits => "+"
    :clashes => "x"
    :unexplained => "."
  })

  marks.join("")
}

test "a blank or half-filled article explains nothing, and clashes with nothing" {
  expect verdicts(Theory {}) == "......."
  expect verdicts(Theory { year: 3, date: 1, offense: :raising }) == "......."
}

test "each right article fits its own days" {
  expect verdicts(right_anniversary) == "..+...+"
  expect verdicts(right_grudge) == "...+..."
  expect verdicts(Theory { habit: :copycat }) == "++..++."
}

test "a wrong article clashes where it applies wrongly, and where it should have applied" {
  expect verdicts(Theory { ..right_anniversary, year: 3 }) == "..+..xx"
  expect verdicts(Theory { ..right_grudge, length: 3 }) == "...+x.."
  expect verdicts(Theory { habit: :echo }) == "+x..xx."
}

test "a hidden grudge excuses a habit until the grudge is filled in" {
  expect verdicts(Theory { habit: :echo }, temper: :guarded) == "+......"
  expect verdicts(Theory { ..right_grudge, habit: :echo }, temper: :guarded) == "+x.+xx."
}

test "an inscrutable neighbor's hidden reasons play no part in a verdict" {
  // Only a sign could show that day 3's lowering wasn't a copy, or that day 2's was no anniversary.
  expect verdicts(Theory { habit: :copycat }, temper: :inscrutable) == "+++.++."
  wrong = Theory { year: 5, date: 2, celebration: :lower }
  expect verdicts(wrong, temper: :inscrutable) == ".+....+"
  expect verdicts(wrong, temper: :candid) == ".xx...+"
}

test "a grudge about anniversaries waits for the anniversary" {
  theory = Theory { ..right_grudge, offense: :irreverence }
  expect not theory.has(:grudge)
  expect Theory { ..theory, year: 3, date: 1, celebration: :hold }.has(:grudge)
}
