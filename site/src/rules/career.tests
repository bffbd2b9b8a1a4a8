import random
import ./helpers {
  career_of, peace_with_aloof, peace_with_prickly, peace_with_spiteful, peace_with_touchy,
  posting_after, winning_moves,
}

test "there's no leaving a border before peace" {
  var career = Career(posting_after("rrr"))
  career.move_on(:candid, 1)
  expect career == Career(posting_after("rrr"))
}

test "after peace comes a new neighbor with a new habit, and the old history is kept" {
  var career = Career(posting_after(winning_moves))
  career.move_on(:guarded, Size(each(0..9)))
  expect career.treaties == [posting_after(winning_moves)]
  expect career.current.nation == :snood and career.current.temper == :guarded
  expect career.current.history.policy.habit != :copycat
  expect json.try_decode<Career>(json.encode(career)) == career
}

test "an article is stolen once, can't be overwritten, and can't be stolen after peace" {
  var career = Career(posting_after("r"))
  career.carry_out(:steal(:habit), career.progress())
  career.carry_out(:steal(:habit), career.progress())
  career.carry_out(:fill_in(:habit(:echo)), career.progress())
  career.carry_out(:fill_in(:year(5)), career.progress())
  expect career.current.stolen == [:habit]
  expect career.current.theory == Theory { habit: :copycat, year: 5 }

  var finished = Career(posting_after(winning_moves))
  finished.carry_out(:steal(:grudge), finished.progress())
  expect finished.current.stolen.is_empty()
}

// The policies that are dealt by going on from this same peace, with each of the first seeds.
fn deals_from(career: Career, count: Size, temper: Temper = :candid) -> List<Policy> {
  List.filled_by(count, seed => {
    var next = copy career
    next.carry_out(:move_on(temper, Size(seed)), career.progress())
    expect next.treaties.size == career.treaties.size + 1
    next.current.history.policy
  })
}

fn offenses_in(deals: [Policy]) -> List<Offense> {
  Offense.all.filter(offense => deals.any(it => it.grudge.offense == offense))
}

fn habits_in(deals: [Policy]) -> List<Habit> {
  Habit.all.filter(habit => deals.any(it => it.habit == habit))
}

test "the second neighbor has another offense than the first, and any other habit" {
  set_time_limit(120s)
  career = Career(peace_with_prickly())
  expect career.current.history.days.size == 11 and career.ruled_out() == [:mimicry]
  deals = deals_from(career, 200)
  expect not offenses_in(deals).has(:mimicry)
  expect habits_in(deals) == Habit.all.filter(it => it != :trend)
}

test "the last two offenses are ruled out at any temper, and an older one comes back" {
  set_time_limit(120s)
  treaties: List<Posting> = each([peace_with_touchy()], [peace_with_prickly(), peace_with_touchy()])
  career = career_of(treaties, peace_with_spiteful())
  expect career.current.history.days.size == 19
    and career.ruled_out() == [:lowering_twice, :raising]
  deals = deals_from(career, 200, temper: each(Temper.all))
  expect not offenses_in(deals).any(it => it is :lowering_twice | :raising)
  expect offenses_in(deals).has(:mimicry)
  expect habits_in(deals) == Habit.all.filter(it => it != :contrary)
}

test "an offense that the last two neighbors shared is ruled out once, and no older one is" {
  career = career_of([peace_with_touchy(), peace_with_prickly()], peace_with_aloof())
  expect career.ruled_out() == [:mimicry]
  expect not offenses_in(deals_from(career, 9)).has(:mimicry)
}

// A border at peace, whose neighbor had this offense.
fn peace_over(offense: Offense, habit: Habit = :flattered) -> Posting {
  solution = dealer.deal(0, habit, ruled_out: Offense.all.filter(it => it != offense))
  Posting(:grumbold, :candid, solution).shortest_way()
}

test "after any two offenses there's a deal, and each habit that's left is as likely" {
  set_time_limit(120s)
  (earlier, latest) = (each(Offense.all), each(Offense.all))
  deals = deals_from(career_of([peace_over(earlier)], peace_over(latest)), 9)
  expect not deals.any(it => it.grudge.offense == earlier or it.grudge.offense == latest)
  counts = Habit.all.map(habit => deals.count(it => it.habit == habit))
  if (earlier, latest) is (:mimicry, :irreverence) | (:irreverence, :mimicry) {
    expect counts == [0, 0, 3, 0, 0, 0, 3, 3, 0, 0]
  } else {
    expect counts == [1, 1, 1, 1, 1, 1, 1, 1, 1, 0]
  }
}

test "after the two offenses that six habits depend on, the other four come up alike" {
  career = career_of([peace_with_prickly()], peace_over(:irreverence, habit: :copycat))
  deals = deals_from(career, 12)
  expect Habit.all.map(habit => deals.count(it => it.habit == habit))
    == [0, 0, 3, 0, 0, 0, 3, 3, 0, 3]
}

test "no neighbor in a long career has the offense of either of the two before" {
  set_time_limit(120s)
  var rng = random.new(each(0..3)), career = begin(Size(rng.below(1_000_000_000)))
  for _ in 0..30 {
    for day in copy career.current.solution.days {
      career.carry_out(:order(day.ours, day.theirs), career.progress())
    }

    career.carry_out(:move_on(:candid, Size(rng.below(1_000_000_000))), career.progress())
  }

  offenses = career.treaties.map(past => past.history.policy.grudge.offense)
  expect offenses.size == 30
  for i, offense in offenses { expect not offenses[max(i - 2, 0)..i].has(offense) }
}
