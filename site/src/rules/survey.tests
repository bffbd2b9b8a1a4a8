import ./helpers { days_of, days_under, moves, suspicious }
import ./policy { Anniversary, Grudge }

// The slow way to a shortest route: this tries every list of up to `limit` moves.
fn can_settle(secret: Policy, edit days: List<Day>, limit: Int) -> Bool {
  if latest(days).is_sensible() { return true }
  if max(latest(days).our_height, latest(days).their_height) - limit > 3 { return false }
  for move in Move.all {
    days.push(secret.next_day(days, move))
    is_found = can_settle(secret, edit days, limit - 1)
    _ = days.pop()
    if is_found { return true }
  }

  false
}

test "a route ends with both poles sensible, and no shorter one does" {
  (habit, offense) = (each(policy.Habit.all), each(policy.Offense.all))
  secret = Policy { ..suspicious, habit, grudge: Grudge { ..suspicious.grudge, offense } }
  opening = moves(each("", "llh"))
  var start = days_under(secret, opening)
  route = Survey(secret, start).route()
  if route is some(found) {
    expect latest(days_under(secret, opening + found)).is_sensible()
  }

  expect not can_settle(secret, edit start, min(route?.size else 99, 13) - 1)
}

test "there's no route past a neighbor who can never be brought to lower" {
  secret = Policy {
    anniversary: Anniversary { year: 3, date: 1, move: :raise },
    grudge: Grudge { offense: :holding_twice, length: 4, reprisal: :escalate },
    habit: :patient,
  }

  expect Survey(secret, []).route() is none
  expect not Survey(secret, []).always_recovers_within(1000)
}

test "poles that are sensible already need no moves" {
  expect Survey(suspicious, days_of("lllll", "lllll")).route() == List<Move>()
}

test "recovery is measured from the worst that can be done, and not from the start" {
  survey = Survey(suspicious, [])
  from_start = survey.route() else panic("there's no route")
  worst = days_under(suspicious, moves("llllllllllllll"))
  from_worst = Survey(suspicious, worst).route() else panic("there's no route")
  expect from_worst.size > from_start.size
  expect not survey.always_recovers_within(from_worst.size - 1)
  expect survey.always_recovers_within(60)
}
