// What each article promises, in the terms of the notebook and the treaty. Claims judge the policy
// by these, so they mustn't call its code or borrow its constants. Days are numbered from 1.
import ./poles { Day, Move }
import ./policy { Article, Policy }

// Before day 1, both poles had held at 8.
pub spec fn day_at(days: [Day], number: Int) -> Day {
  if 1 <= number <= days.size { return days[number - 1] }
  Day { ours: :hold, theirs: :hold, our_height: 8, their_height: 8 }
}

// "Every 4 days, including day 3."
pub spec fn is_anniversary(secret: Policy, number: Int) -> Bool {
  (number - secret.anniversary.date) % secret.anniversary.year == 0
}

// "After we …". What happened before day 1 offended nobody, and isn't half of an offense either.
pub spec fn gave_offense(secret: Policy, days: [Day], number: Int) -> Bool {
  (day, eve) = (day_at(days, number), day_at(days, number - 1))
  1 <= number <= days.size and match secret.grudge.offense {
    :raising => day.ours == :raise
    :looming => day.our_height > day.their_height
    :showing_up => day.their_height - day.our_height >= 3
    :lowering_twice => eve.ours == :lower and day.ours == :lower
    :holding_twice => number >= 2 and eve.ours == :hold and day.ours == :hold
    :changing_course => (eve.ours, day.ours) is (:raise, :lower) | (:lower, :raise)
    :mimicry => day.ours == day.theirs
    :irreverence => is_anniversary(secret, number) and day.ours != :hold
  }
}

// Whether any of the last `count` of these days gave offense.
pub spec fn gave_offense_within(secret: Policy, days: [Day], count: Int) -> Bool {
  any age in 0..count { gave_offense(secret, days, days.size - age) }
}

// The first article that applies on the morning after `earlier`. A grudge runs "for the next 3
// days", or whatever its own length is.
pub spec fn article_due(secret: Policy, earlier: [Day]) -> Article {
  if is_anniversary(secret, earlier.size + 1) { return :anniversary }
  if gave_offense_within(secret, earlier, secret.grudge.length) { :grudge } else { :habit }
}

// The move that an article calls for on the morning after `earlier`.
pub spec fn move_due(secret: Policy, article: Article, earlier: [Day]) -> Move {
  match (article, secret.grudge.reprisal) {
    (:anniversary, _) => secret.anniversary.move
    (:grudge, :escalate) => :raise
    (:grudge, :sulk) => :hold
    (:grudge, :spite) => reverse_of(day_at(earlier, earlier.size).ours)
    (:habit, _) => habitual_move(secret, earlier)
  }
}

spec fn habitual_move(secret: Policy, earlier: [Day]) -> Move {
  last = day_at(earlier, earlier.size)
  (second, third) = (day_at(earlier, earlier.size - 1), day_at(earlier, earlier.size - 2))
  match secret.habit {
    :copycat => last.ours
    :echo => second.ours
    :contrary => reverse_of(last.ours)
    :level => step_between(last.their_height, last.our_height)
    :one_up => step_between(last.their_height, last.our_height + 1)
    :trend => step_between(0, rise_of(last.ours) + rise_of(second.ours) + rise_of(third.ours))
    :patient => lower_if(last.ours == :hold)
    :steady => lower_if(last.ours == second.ours)
    :restless => lower_if(last.ours != second.ours)
    :flattered => lower_if(last.ours == last.theirs)
  }
}

spec fn reverse_of(move: Move) -> Move {
  match move {
    :raise => :lower
    :hold => :hold
    :lower => :raise
  }
}

spec fn rise_of(move: Move) -> Int {
  match move {
    :raise => 1
    :hold => 0
    :lower => -1
  }
}

spec fn step_between(from: Int, to: Int) -> Move {
  if from < to { :raise } else if from > to { :lower } else { :hold }
}

spec fn lower_if(is_pleased: Bool) -> Move {
  if is_pleased { :lower } else { :raise }
}

// These days and one more, on which we make this move and the neighbor keeps to its articles.
pub spec fn after_move(secret: Policy, earlier: [Day], ours: Move) -> [Day] {
  theirs = move_due(secret, article_due(secret, earlier), earlier)
  earlier + [day_at(earlier, earlier.size).followed_by(ours, theirs)]
}

pub spec fn after_moves(secret: Policy, earlier: [Day], moves: [Move]) -> [Day] {
  last = moves.last() else return earlier
  after_move(secret, after_moves(secret, earlier, moves[..moves.size - 1]), last)
}

pub spec fn ends_low(days: [Day]) -> Bool {
  day_at(days, days.size).our_height <= 3 and day_at(days, days.size).their_height <= 3
}

// Whether some way of playing on gets both poles to 3 or lower within `limit` more days.
pub spec fn can_get_low(secret: Policy, days: [Day], limit: Int) -> Bool {
  decreases max(limit, 0)

  if limit <= 0 { return limit == 0 and ends_low(days) }
  ends_low(days)
    or can_get_low(secret, after_move(secret, days, :raise), limit - 1)
    or can_get_low(secret, after_move(secret, days, :hold), limit - 1)
    or can_get_low(secret, after_move(secret, days, :lower), limit - 1)
}

// Whether that's so after any blunders at all, however many.
pub spec fn always_can_get_low(secret: Policy, start: [Day], limit: Int) -> Bool {
  every blunders: List<Move> {
    can_get_low(secret, after_moves(secret, start, blunders), limit)
  }
}
