import ./helpers { days_under, every_anniversary, every_grudge, moves, spell, touchy }

test "every habit can be dealt, with a solution that a player could follow" {
  habit = each(Habit.all)
  solution = deal(each(0..5), habit)
  expect solution.policy.habit == habit and solution.days.size <= 14
  days = days_under(solution.policy, solution.days.map(day => day.ours))
  expect latest(days).our_height <= 3 and latest(days).their_height <= 3
}

test "no dealt policy gives in to one move made for ever" {
  secret = deal(each(0..3), each(Habit.all)).policy
  for move in Move.all {
    days = days_under(secret, List.filled(400, move))
    expect not days.any(day => day.is_sensible())
    responses = spell(days.map(day => day.theirs))
    expect not ["rrrrr", "hhhhh", "lllll"].any(run => responses.contains(run))
  }
}

test "no dealt policy gives in to two moves made in turn" {
  secret = deal(each(0..3), each(Habit.all)).policy
  for pair in ["rh", "rl", "hr", "hl", "lr", "lh"] {
    expect not days_under(secret, moves(pair.repeat(30))).any(day => day.is_sensible())
  }
}

test "the tests' usual neighbor gives in to lower and hold, so it's thrown back" {
  last = latest(days_under(touchy, moves("lhlhlhlhl")))
  expect (last.our_height, last.their_height) == (3, 2)
  expect yields_to_alternating(touchy, :lower, :hold)
  expect not yields_to_alternating(touchy, :raise, :hold)
}

test "peace is still within reach after a long run of blunders" {
  seed = each(0..3)
  secret = deal(seed, each(Habit.all)).policy
  var rng = random.new(seed), game = History(secret)
  for _ in 0..100 {
    game.play(pick(edit rng, [Move.raise, Move.raise, Move.hold, Move.lower]), none)
  }

  for _ in 0..5 { game.play(:raise, secret.answer(game.days).move) }
  route = Survey(secret, game.days).route() else panic("the player is stuck")
  for move in route { game.play(move, none) }
  expect game.is_at_peace() and route.size <= 30
}

// But for the dealer's check, these seeds would deal policies that take 35, 37 and 31 days.
test "a policy that could leave a blunderer over 30 days off is thrown back" {
  (seed, habit) = each((1119, Habit.flattered), (357, Habit.flattered), (102, Habit.patient))
  expect Survey(deal(seed, habit).policy, []).always_recovers_within(30)
}

// The slow way to tell whether one move, made for 200 days, wins half the game.
fn gives_in(secret: Policy, move: Move) -> Bool {
  var days = List<Day>()
  for i in 0..200 {
    day = secret.next_day(days, move)
    days.push(day)
    if day.our_height <= 3 and day.their_height <= 3 { return true }
    if i >= 4 and days[i - 4..].all(other => other.theirs == day.theirs) { return true }
  }

  false
}

test "the check on repeating one move is right for every policy that there is" {
  (habit, offense) = (each(Habit.all), each(Offense.all))
  for anniversary in every_anniversary() {
    for grudge in every_grudge().filter(it => it.offense == offense) {
      secret = Policy { anniversary, grudge, habit }
      for move in Move.all {
        expect yields_to_repeating(secret, move) == gives_in(secret, move)
      }
    }
  }
}

test "different seeds deal different policies" {
  expect Set.of(List.filled_by(20, seed => deal(seed, :patient).policy)).size >= 15
}

// A wrong yes would leave the dealer searching for ever, and a wrong no would waste good policies.
test "a habit goes with an offense just when some policy with both is fit to deal" {
  set_time_limit(120s)
  (habit, offense) = (each(Habit.all), each(Offense.all))
  grudges = every_grudge().filter(it => it.offense == offense)
  has_fit_policy = every_anniversary().any(
    anniversary => grudges.any(
      grudge => solve_if_fit(Policy { anniversary, grudge, habit }) is not none
    )
  )

  expect goes_with(habit, offense) == has_fit_policy
}

test "the dealer finds a policy with the one offense that's left, for each habit that goes with it" {
  set_time_limit(120s)
  (habit, left) = (each(Habit.all), each(Offense.all))
  ruled_out = Offense.all.filter(offense => offense != left)
  expect can_deal(habit, ruled_out) == goes_with(habit, left)
  if can_deal(habit, ruled_out) {
    secret = deal(0, habit, ruled_out: ruled_out).policy
    expect (secret.habit, secret.grudge.offense) == (habit, left)
  }
}
