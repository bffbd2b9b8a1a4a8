import ./helpers { days_under, spell }

test "every habit can be dealt, with a solution that a player could follow" {
  habit = each(Habit.all)
  solution = deal(each(0..5), habit)
  expect solution.policy.habit == habit and solution.days.size <= 14
  days = days_under(solution.policy, solution.days.map(day => day.ours))
  expect latest(days).our_height <= 3 and latest(days).their_height <= 3
}

test "no dealt policy gives in to one move made for ever" {
  secret = deal(each(0..3), each(Habit.all)).policy
  for move in Move.all {
    days = days_under(secret, List.filled(400, move))
    expect not days.any(day => day.is_sensible())
    responses = spell(days.map(day => day.theirs))
    expect not ["rrrrr", "hhhhh", "lllll"].any(run => responses.contains(run))
  }
}

test "peace is still within reach after a long run of blunders" {
  seed = each(0..3)
  secret = deal(seed, each(Habit.all)).policy
  var rng = random.new(seed), game = History(secret)
  for _ in 0..100 {
    game.play(pick(edit rng, [Move.raise, Move.raise, Move.hold, Move.lower]), none)
  }

  for _ in 0..5 { game.play(:raise, secret.answer(game.days).move) }
  route = Survey(secret, game.days).route() else panic("the player is stuck")
  for move in route { game.play(move, none) }
  expect game.is_at_peace() and route.size <= 30
}

test "different seeds deal different policies" {
  expect Set.of(List.filled_by(20, seed => deal(seed, :patient).policy)).size >= 15
}
