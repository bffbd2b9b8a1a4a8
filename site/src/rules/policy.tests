import ./helpers { days_of, days_under, moves, spell, suspicious }

fn answers(secret: Policy, ours: Str) -> Text {
  spell(days_under(secret, moves(ours)).map(day => day.theirs))
}

// What a habit would do on each morning of one fixed history, and on the morning after it.
fn habit_answers(habit: Habit) -> Text {
  // Our heights are 9 10 10 9 8 8 7, and theirs are 8 9 10 10 10 9 8.
  days = days_of("rrhllhl", "hrrhhll")
  spell(List.filled_by(days.size + 1, i => habit.move(days[..i])))
}

test "each habit does what its article says" {
  expect habit_answers(:copycat) == "hrrhllhl"
  expect habit_answers(:echo) == "hhrrhllh"
  expect habit_answers(:contrary) == "hllhrrhr"
  expect habit_answers(:level) == "hrrhllll"
  expect habit_answers(:one_up) == "rrrrhlhh"
  expect habit_answers(:trend) == "hrrrhlll"
  expect habit_answers(:patient) == "lrrlrrlr"
  expect habit_answers(:steady) == "lrlrrlrr"
  expect habit_answers(:restless) == "rlrllrll"
  expect habit_answers(:flattered) == "lrlrrrrl"
}

fn offending_days(offense: Offense) -> List<Int> {
  // Our heights are 8 8 9 8 7 6 7 7 7, and theirs are 8 7 7 8 9 9 9 10 10.
  days = days_of("hhrlllrhh", "hlhrrhhrh")
  anniversary = Anniversary { year: 3, date: 3, move: :hold }
  List.filled_by(days.size, i => i + 1).filter(n => offense.is_given(days[..n], anniversary))
}

test "each offense is given on just the days that its article says" {
  expect offending_days(:raising) == [3, 7]
  expect offending_days(:looming) == [2, 3]
  expect offending_days(:showing_up) == [6, 8, 9]
  expect offending_days(:lowering_twice) == [5, 6]
  expect offending_days(:holding_twice) == [2, 9]
  expect offending_days(:changing_course) == [4, 7]
  expect offending_days(:mimicry) == [1, 9]
  expect offending_days(:irreverence) == [3, 6]
}

test "a grudge begins the morning after, and then expires" {
  expect answers(suspicious, "hhhhllhhhh") == "hhhhhlrhhh"
  expect answers(suspicious, "hhllhhhhhh") == "hhhhrrhhhh"
}

test "a grudge lasts its own length, and not the longest" {
  length = GrudgeLength(each(2, 3, 4))
  secret = Policy {
    anniversary: Anniversary { year: 5, date: 1, move: :hold },
    grudge: Grudge { offense: :raising, length, reprisal: :escalate },
    habit: :copycat,
  }

  expect answers(secret, "rllll") == ["hrrll", "hrrrl", "hrrrr"][length - 2]
}

test "a second offense starts a second grudge" {
  expect answers(suspicious, "hhlllhhhhh") == "hhhhrrrhhh"
}

test "a grudge may sulk, or do the opposite of yesterday's move" {
  grudge = Grudge { offense: :raising, length: 3, reprisal: :sulk }
  expect answers(Policy { ..suspicious, grudge }, "rlllll") == "hhhhll"
  spiteful = Policy { ..suspicious, grudge: Grudge { ..grudge, reprisal: :spite } }
  expect answers(spiteful, "rlllll") == "hlrhll"
}

test "an anniversary comes round every year, whichever of its dates names it" {
  anniversary = Anniversary { year: 3, date: each(2, 5), move: :lower }
  expect answers(Policy { ..suspicious, anniversary }, "hhhhhhhhh") == "hlhhlhhlh"
}

test "a pole stops at the end of its travel, but the move still counts" {
  days = days_under(suspicious, moves("rrrrrrr"))
  expect days.map(day => day.our_height) == [9, 10, 11, 12, 12, 12, 12]
  expect days.map(day => day.their_height) == [8, 9, 10, 10, 11, 12, 12]
  expect days[6].theirs == :raise
}
