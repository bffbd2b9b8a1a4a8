// Why a survey's answers are true of every history, though it looks at just one for each outlook.
part of survey

// What `outlook_of` works out, for a history of any length.
spec fn outlook_at(secret: Policy, days: [Day]) -> Outlook {
  opaque

  last = day_at(days, days.size)
  Outlook {
    date: days.size % secret.anniversary.year,
    our_height: last.our_height,
    their_height: last.their_height,
    yesterday: days.last()?.ours,
    day_before: day_at(days, days.size - 1).ours,
    grudge_left: grudge_left_at(secret, days),
    response: move_due(secret, article_due(secret, days), days),
  }
}

spec fn grudge_left_at(secret: Policy, days: [Day]) -> Int {
  length = secret.grudge.length
  if gave_offense(secret, days, days.size) { return length }
  if gave_offense(secret, days, days.size - 1) { return length - 1 }
  if gave_offense(secret, days, days.size - 2) { return length - 2 }
  if gave_offense(secret, days, days.size - 3) { max(length - 3, 0) } else { 0 }
}

// Histories with the same outlook keep the same outlook after any move, so the survey loses nothing
// by treating them as one place.
pub proof fn outlook_is_enough(secret: Policy, one: [Day], other: [Day], move: Move) {
  require outlook_at(secret, one) == outlook_at(secret, other)
  claim ends_low(one) == ends_low(other)
  claim outlook_at(secret, after_move(secret, one, move))
    == outlook_at(secret, after_move(secret, other, move))
}

// Each exit that the place has so far leads where its move does.
spec fn has_true_exits(secret: Policy, places: [Place], at: Int) -> Bool {
  require 0 <= at < places.size

  every exit, to in places[at].exits {
    exit < 3
      and 0 <= to < places.size
      and outlook_at(secret, places[to].example)
        == outlook_at(secret, after_move(secret, places[at].example, Move.all[exit]))
  }
}

spec fn is_explored(secret: Policy, places: [Place], at: Int) -> Bool {
  require 0 <= at < places.size

  places[at].exits.size == 3 and has_true_exits(secret, places, at)
}

spec fn is_unmeasured(place: Place) -> Bool {
  if ends_low(place.example) { place.distance == 0 } else { place.distance is none }
}

// The first place is the start, and `known` finds places by their outlooks.
spec fn is_charted(
  secret: Policy,
  start: [Day],
  places: [Place],
  known: Map<Outlook, Int>,
) -> Bool {
  places.size > 0
    and places[0].example == start
    and (every i in 0..places.size { is_unmeasured(places[i]) })
    and every outlook, i in known {
      0 <= i < places.size and outlook_at(secret, places[i].example) == outlook
    }
}

// The last places are waiting in order, and have no exits yet.
spec fn is_queued(places: [Place], waiting: [(Int, List<Day>)]) -> Bool {
  first = places.size - waiting.size
  first >= 0
    and (every i in first..places.size { places[i].exits.is_empty() })
    and every k in 0..waiting.size {
      waiting[k].0 == first + k and waiting[k].1 == places[first + k].example
    }
}
