// Why a survey's answers are true of every history, though it looks at just one for each outlook.
part of survey

// What `outlook_of` works out, for a history of any length.
pub spec fn outlook_at(secret: Policy, days: [Day]) -> Outlook {
  opaque

  last = day_at(days, days.size)
  Outlook {
    date: days.size % secret.anniversary.year,
    our_height: last.our_height,
    their_height: last.their_height,
    yesterday: days.last()?.ours,
    day_before: day_at(days, days.size - 1).ours,
    grudge_left: grudge_left_at(secret, days),
    response: move_due(secret, article_due(secret, days), days),
  }
}

spec fn grudge_left_at(secret: Policy, days: [Day]) -> Int {
  length = secret.grudge.length
  if gave_offense(secret, days, days.size) { return length }
  if gave_offense(secret, days, days.size - 1) { return length - 1 }
  if gave_offense(secret, days, days.size - 2) { return length - 2 }
  if gave_offense(secret, days, days.size - 3) { max(length - 3, 0) } else { 0 }
}

// Histories with the same outlook keep the same outlook after any move, so the survey loses nothing
// by treating them as one place.
pub proof fn outlook_is_enough(secret: Policy, one: [Day], other: [Day], move: Move) {
  require outlook_at(secret, one) == outlook_at(secret, other)
  claim ends_low(one) == ends_low(other)
  claim outlook_at(secret, after_move(secret, one, move))
    == outlook_at(secret, after_move(secret, other, move))
}

// Each exit that the place has so far leads where its move does.
spec fn has_true_exits(secret: Policy, places: [Place], at: Int) -> Bool {
  require 0 <= at < places.size

  every exit, to in places[at].exits {
    exit < 3
      and 0 <= to < places.size
      and outlook_at(secret, places[to].example)
        == outlook_at(secret, after_move(secret, places[at].example, Move.all[exit]))
  }
}

spec fn is_explored(secret: Policy, places: [Place], at: Int) -> Bool {
  require 0 <= at < places.size

  places[at].exits.size == 3 and has_true_exits(secret, places, at)
}

spec fn is_unmeasured(place: Place) -> Bool {
  if ends_low(place.example) { place.distance == 0 } else { place.distance is none }
}

// The first place is the start, and `known` finds places by their outlooks.
spec fn is_charted(
  secret: Policy,
  start: [Day],
  places: [Place],
  known: Map<Outlook, Int>,
) -> Bool {
  places.size > 0
    and places[0].example == start
    and (every i in 0..places.size { is_unmeasured(places[i]) })
    and every outlook, i in known {
      0 <= i < places.size and outlook_at(secret, places[i].example) == outlook
    }
}

// The last places are waiting in order, and have no exits yet.
spec fn is_queued(places: [Place], waiting: [(Int, List<Day>)]) -> Bool {
  first = places.size - waiting.size
  first >= 0
    and (every i in first..places.size { places[i].exits.is_empty() })
    and every k in 0..waiting.size {
      waiting[k].0 == first + k and waiting[k].1 == places[first + k].example
    }
}

spec fn stays_on_map(places: [Place], at: Int) -> Bool {
  require 0 <= at < places.size

  every to in places[at].exits { 0 <= to < places.size }
}

spec fn has_same_paths(one: [Place], other: [Place]) -> Bool {
  one.size == other.size and every i in 0..one.size {
    one[i].exits == other[i].exits and one[i].example == other[i].example
  }
}

spec fn is_within(place: Place, limit: Int) -> Bool {
  place.distance is some(distance) and distance <= limit
}

// A sensible place is 0 days off, and any other that has a distance is a day beyond an exit.
spec fn is_not_too_near(places: [Place], at: Int) -> Bool {
  require 0 <= at < places.size

  if ends_low(places[at].example) { return places[at].distance == 0 }
  distance = places[at].distance else return true
  distance > 0 and any to in places[at].exits {
    0 <= to < places.size and places[to].distance == distance - 1
  }
}

// A place is at most a day beyond any of its exits.
spec fn is_not_too_far(places: [Place], at: Int) -> Bool {
  require 0 <= at < places.size

  every to in places[at].exits {
    if 0 <= to < places.size and places[to].distance is some(distance) {
      is_within(places[at], distance + 1)
    }
  }
}

// The same, for just the exits that are nearer than `reached`.
spec fn is_spread_to(places: [Place], at: Int, reached: Int) -> Bool {
  require 0 <= at < places.size

  every to in places[at].exits {
    if 0 <= to < places.size and places[to].distance is some(distance) and distance < reached {
      is_within(places[at], distance + 1)
    }
  }
}

spec fn is_complete(secret: Policy, places: [Place]) -> Bool {
  every i in 0..places.size {
    is_explored(secret, places, i) and is_not_too_near(places, i) and is_not_too_far(places, i)
  }
}

spec fn stands_for(secret: Policy, place: Place, days: [Day]) -> Bool {
  outlook_at(secret, place.example) == outlook_at(secret, days)
}

// An exit is true of every history that ends at its place, and not only of the example.
proof fn exit_is_true(secret: Policy, places: [Place], at: Int, days: [Day], move: Move) {
  require 0 <= at < places.size
    and is_explored(secret, places, at)
    and stands_for(secret, places[at], days)

  spec to = places[at].exits[Int(move)]
  claim 0 <= to < places.size and stands_for(secret, places[to], after_move(secret, days, move))
  claim ends_low(days) == ends_low(places[at].example)

  outlook_is_enough(secret, places[at].example, days, move)
}

// A place's distance is the fewest days that it takes to get low, from any history that ends there.
proof fn distance_is_true(secret: Policy, places: [Place], at: Int, days: [Day], limit: Int) {
  require is_complete(secret, places)
    and 0 <= at < places.size
    and stands_for(secret, places[at], days)
  decreases max(limit, 0)
  claim can_get_low(secret, days, limit) == is_within(places[at], limit)

  exit_is_true(secret, places, at, days, :raise)
  exit_is_true(secret, places, at, days, :hold)
  exit_is_true(secret, places, at, days, :lower)
  if limit > 0 {
    exits = places[at].exits
    distance_is_true(secret, places, exits[0], after_move(secret, days, :raise), limit - 1)
    distance_is_true(secret, places, exits[1], after_move(secret, days, :hold), limit - 1)
    distance_is_true(secret, places, exits[2], after_move(secret, days, :lower), limit - 1)
  }
}

// Where these moves lead from the first place.
spec fn place_reached(places: [Place], moves: [Move]) -> Int {
  last = moves.last() else return 0
  places.get(place_reached(places, moves[..moves.size - 1]))?.exits.get(Int(last)) else 0
}

// No moves lead to a history that the survey has no place for.
proof fn moves_stay_on_map(secret: Policy, places: [Place], moves: [Move]) {
  require places.size > 0 and is_complete(secret, places)

  spec start = places[0].example
  spec end = place_reached(places, moves)
  claim 0 <= end < places.size
    and stands_for(secret, places[end], after_moves(secret, start, moves))

  if moves.last() is some(last) {
    rest = moves[..moves.size - 1]
    moves_stay_on_map(secret, places, rest)
    exit_is_true(
      secret,
      places,
      place_reached(places, rest),
      after_moves(secret, start, rest),
      last,
    )
  }
}
