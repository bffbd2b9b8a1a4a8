import ./rules/policy { Anniversary, Grudge, Policy }

// The tests of the policy say what each case does, and these tie each case to its words.
test "each offense and habit has its own wording" {
  expect Offense.all.map(it => "{it.name}: {offense(it)}") == [
    "raising: raise",
    "looming: end a day taller than them",
    "showing_up: end a day 3 or more below them",
    "lowering_twice: lower two days running",
    "holding_twice: hold two days running",
    "changing_course: raise then lower, or lower then raise",
    "mimicry: make the same move as them that day",
    "irreverence: fail to hold on their anniversary",
  ]
  expect Habit.all.map(it => "{it.name}: {habit(it)}") == [
    "copycat: copy our last move",
    "echo: copy our move of two days ago",
    "contrary: reverse our last move",
    "level: step toward our height",
    "one_up: step toward one above our height",
    "trend: follow the sum of our last three moves",
    "patient: lower if we just held, else raise",
    "steady: lower if our last two moves match, else raise",
    "restless: lower if our last two moves differ, else raise",
    "flattered: lower if we just matched their move, else raise",
  ]
}

test "a policy reads as three sentences" {
  secret = Policy {
    anniversary: Anniversary { year: 5, date: 2, move: :hold },
    grudge: Grudge { offense: :looming, length: 4, reprisal: :spite },
    habit: :level,
  }

  expect Article.all.map(article => sentence(secret.extract(article))) == [
    "Every 5 days, including day 2, they hold.",
    "After we end a day taller than them, they reverse our last move for the next 4 days.",
    "Otherwise they step toward our height.",
  ]
}
