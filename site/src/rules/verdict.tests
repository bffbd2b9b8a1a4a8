import random
import ./briefing { Briefing }
import ./helpers { days_of, days_under, every_anniversary, every_grudge, posting_after, written }

const right_anniversary = Theory { year: 4, date: 3, celebration: :lower }
const right_grudge = Theory { offense: :lowering_twice, reprisal: :escalate, length: 2 }

// The neighbor responds "hllrrhl", by habit, habit, anniversary, grudge, habit, habit, anniversary.
fn verdicts(theory: Theory, temper: Temper = :candid) -> Text {
  posting = posting_after("llhrhhr", temper: temper, theory: theory)
  marks = Briefing(posting).entries.map(entry => match entry.verdict {
    :fits => "+"
    :clashes => "x"
    :unexplained => "."
  })

  marks.join("")
}

test "a blank or half-filled article explains nothing, and clashes with nothing" {
  expect verdicts(Theory {}) == "......."
  expect verdicts(Theory { year: 3, date: 1, offense: :raising }) == "......."
}

test "each right article fits its own days" {
  expect verdicts(right_anniversary) == "..+...+"
  expect verdicts(right_grudge) == "...+..."
  expect verdicts(Theory { habit: :copycat }) == "++..++."
}

test "a wrong article clashes where it applies wrongly, and where it should have applied" {
  expect verdicts(Theory { ..right_anniversary, year: 3 }) == "..+..xx"
  expect verdicts(Theory { ..right_grudge, length: 3 }) == "...+x.."
  expect verdicts(Theory { habit: :echo }) == "+x..xx."
}

test "a hidden grudge excuses a habit until the grudge is filled in" {
  // Day 2 has no excuse, since no grudge lowers on the day after we've lowered.
  expect verdicts(Theory { habit: :echo }, temper: :guarded) == "+x....."
  expect verdicts(Theory { ..right_grudge, habit: :echo }, temper: :guarded) == "+x.+xx."
}

test "an inscrutable neighbor's hidden reasons play no part in a verdict" {
  // Only a sign could show that day 3's lowering wasn't a copy, or that day 2's was no anniversary.
  expect verdicts(Theory { habit: :copycat }, temper: :inscrutable) == "+++.++."
  wrong = Theory { year: 5, date: 2, celebration: :lower }
  expect verdicts(wrong, temper: :inscrutable) == ".+....+"
  expect verdicts(wrong, temper: :candid) == ".xx...+"
}

test "an unfinished anniversary excuses a grudge that only a move on it could have caused" {
  // Lowering once while they hold gives no offense but that, and only a grudge would raise here.
  (earlier, theory) = (days_of("l", "h"), Theory { habit: :copycat })
  expect verdict_of(theory, earlier, :raise, none, :guarded) == :unexplained
  for (date, expected) in [(1, Verdict.unexplained), (3, Verdict.clashes)] {
    dated = Theory { ..theory, year: 4, date, celebration: :hold }
    expect verdict_of(dated, earlier, :raise, none, :guarded) == expected
  }
}

// Every policy that keeps the theory's finished articles.
fn finishings(theory: Theory) -> List<Policy> {
  var all = List<Policy>()
  for anniversary in every_anniversary().filter(it => it == (theory.anniversary() else it)) {
    for grudge in every_grudge().filter(it => it == (theory.grudge_if_checkable() else it)) {
      for habit in Habit.all.filter(it => it == (theory.habit else it)) {
        all.push(Policy { anniversary, grudge, habit })
      }
    }
  }

  all
}

test "a day gets a dot exactly when it doesn't fit, and some finishing gives its move and sign" {
  set_time_limit(120s)
  temper = each(Temper.all)
  policies = finishings(Theory {})
  var rng = random.new(1), seen = Set<Verdict>()
  for _ in 0..200 {
    secret = policies[rng.below(policies.size)]
    days = days_under(secret, List.filled_by(8, _ => Move.all[rng.below(3)]))

    // Each article is the true one or a guess, and may have lost one of its blanks.
    var theory = written(policies[rng.below(policies.size)])
    for article in Article.all {
      if rng.below(2) == 0 { theory.copy_from(secret, article) }
    }

    if rng.below(2) == 0 { theory.date = none }
    if rng.below(2) == 0 { theory.length = none }
    if rng.below(2) == 0 { theory.habit = none }

    ways = finishings(theory)
    for i, day in days {
      earlier = days[..i]
      sign = sign_of(temper, secret.answer(earlier).reason)
      shown = (day.theirs, sign)
      expected: Verdict = if theory.answer(earlier) is some(own) and outward(own, temper) == shown {
        :fits
      } else if ways.any(whole => outward(whole.answer(earlier), temper) == shown) {
        :unexplained
      } else {
        :clashes
      }

      expect verdict_of(theory, earlier, day.theirs, sign, temper) == expected
      seen.add(expected)
    }
  }

  expect seen.size == Verdict.all.size
}

fn outward(answer: Answer, temper: Temper) -> (Move, Sign?) {
  (answer.move, sign_of(temper, answer.reason))
}
