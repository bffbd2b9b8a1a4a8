// Deals policies. Chance proposes one, and it's kept only if it makes a fair puzzle.
import random { Rng }
import ./history { History, streak_needed }
import ./poles { Day, Move, latest }
import ./policy { Anniversary, Grudge, Habit, Offense, Policy, Reprisal }
import ./promises { after_move, always_can_get_low, can_get_low, ends_low }
import ./survey { Survey }

// Someone who knew the policy could make peace in this many days.
pub const longest_solution = 14

// There's no reset, so no blunder may leave sensible poles further off than this many days.
pub const longest_recovery = 30

// Play that takes no thought is tried for this many days. One move made every morning has settled
// into a cycle well before then.
const mindless_days = 60

// The solution takes at most 14 days, no game takes fewer, and no blunder leaves low poles more
// than 30 days off. The numbers are written out, so that loosening a limit above breaks the proof.
pub spec fn is_fair(solution: History) -> Bool {
  solution.days.size <= 14
    and not can_get_low(solution.policy, [], solution.days.size - 1)
    and always_can_get_low(solution.policy, [], 30)
}

// The first `count` days, if we make these two moves in turn.
spec fn alternating(secret: Policy, first: Move, second: Move, count: Int) -> [Day] {
  decreases max(count, 0)

  if count <= 0 { return [] }
  move = if count % 2 == 1 { first } else { second }
  after_move(secret, alternating(secret, first, second, count - 1), move)
}

// No two moves, made in turn from the start, bring both poles to 3 or lower within 60 days.
pub spec fn resists_alternating(secret: Policy) -> Bool {
  every first: Move, second: Move {
    every count in 1..=60 { not ends_low(alternating(secret, first, second, count)) }
  }
}

// Whether any policy with this habit and this offense is fit to deal. A test tries them all.
table goes_with(habit: Habit, offense: Offense) -> Bool {
  :contrary              | :raising or :looming or :irreverence => true
  :contrary              | _                                    => false
  :patient               | :holding_twice                       => false
  :patient or :flattered | _                                    => true
  :steady                | :showing_up or :lowering_twice       => true
  _                      | :mimicry or :irreverence             => true
  _                      | _                                    => false
}

// Whether there's a policy to deal that has this habit, and none of these offenses.
pub fn can_deal(habit: Habit, ruled_out: [Offense]) -> Bool {
  Offense.all.any(offense => goes_with(habit, offense) and not ruled_out.has(offense))
}

// Returns a whole game that ends in peace, as evidence that its policy is fit to deal.
pub fn deal(seed: Int, habit: Habit, ruled_out: [Offense] = []) -> History {
  // Otherwise the search would never end.
  proved require can_deal(habit, ruled_out)
  claim result.is_at_peace() and result.policy.habit == habit
  claim not ruled_out.has(result.policy.grudge.offense)
  claim is_fair(result) and resists_alternating(result.policy)
  claim every move: Move { not yields_to_repeating(result.policy, move) }

  var rng = random.new(seed)
  loop {
    secret = Policy { anniversary: any_anniversary(edit rng), grudge: any_grudge(edit rng), habit }
    offense = secret.grudge.offense
    if ruled_out.has(offense) or not goes_with(habit, offense) { continue }
    if solve_if_fit(secret) is some(solution) { return solution }
  }
}

fn solve_if_fit(secret: Policy) -> History? {
  claim if result is some(game) {
    game.is_at_peace() and game.policy == secret and is_fair(game) and resists_alternating(secret)
  }

  claim if result is not none {
    every move: Move { not yields_to_repeating(secret, move) }
  }

  if Move.all.any(move => yields_to_repeating(secret, move)) { return none }
  if Move.all.any(first => Move.all.any(second => yields_to_alternating(secret, first, second))) {
    return none
  }

  survey = Survey(secret, [])
  route = try survey.route()
  if route.size > longest_solution or not survey.always_recovers_within(longest_recovery) {
    return none
  }

  solution = play_knowingly(secret, route)
  if solution.is_at_peace() { solution } else { none }
}

fn any_anniversary(edit rng: Rng) -> Anniversary {
  year = rng.between(policy.shortest_year, policy.longest_year)
  Anniversary { year, date: rng.between(1, year), move: pick(edit rng, Move.all) }
}

fn any_grudge(edit rng: Rng) -> Grudge {
  Grudge {
    offense: pick(edit rng, Offense.all),
    length: rng.between(policy.shortest_grudge, policy.longest_grudge),
    reprisal: pick(edit rng, Reprisal.all),
  }
}

fn pick<T: Copy>(edit rng: Rng, choices: [T]) -> T { choices[rng.below(choices.size)] }

// Whether making one move every morning would bring the poles down, or would draw the same response
// five times running. Either would let the player win half the game without learning anything.
fn yields_to_repeating(secret: Policy, move: Move) -> Bool {
  var days = List<Day>(), alike = 0
  for _ in 0..mindless_days {
    day = secret.next_day(days, move)
    alike = if day.theirs == latest(days).theirs { alike + 1 } else { 1 }
    if day.is_sensible() or alike == streak_needed { return true }
    days.push(day)
  }

  false
}

fn yields_to_alternating(secret: Policy, first: Move, second: Move) -> Bool {
  claim result == any count in 1..=60 { ends_low(alternating(secret, first, second, count)) }

  var days = List<Day>()
  for i in 0..mindless_days {
    day = secret.next_day(days, if i % 2 == 0 { first } else { second })
    if day.is_sensible() { return true }
    days.push(day)
  }

  false
}

fn play_knowingly(secret: Policy, route: [Move]) -> History {
  claim result.policy == secret and result.days.size <= route.size

  var game = History(secret)
  for move in route { game.play(move, secret.answer(game.days).move) }
  game
}
