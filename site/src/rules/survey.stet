// Maps every situation that a policy can lead to, to find the ways down to a sensible height.
import ./poles { Day, Height, Move, ago, latest }
import ./policy { Policy }
import ./promises {
  after_move, after_moves, always_can_get_low, article_due, can_get_low, day_at, ends_low,
  gave_offense, move_due,
}

part proofs/survey

// All of a history that still matters to the neighbor. Histories never end, but there are only a
// few thousand outlooks.
pub data Outlook {
  date: Int,
  our_height: Height,
  their_height: Height,
  yesterday: Move?,
  day_before: Move,
  grudge_left: Int,
  response: Move,
}

pub fn outlook_of(secret: Policy, days: [Day]) -> Outlook {
  claim result == outlook_at(secret, days)

  Outlook {
    date: days.size % secret.anniversary.year,
    our_height: latest(days).our_height,
    their_height: latest(days).their_height,
    yesterday: days.last()?.ours,
    day_before: ago(days, 2).ours,
    grudge_left: secret.grudge.days_left(days, secret.anniversary),
    response: secret.answer(days).move,
  }
}

// `exits` has the place that each of `Move.all` leads to. `distance` is the fewest days that it
// takes to make both poles sensible, and is none if they never can be. `example` is one history
// that ends here.
data Place { exits: List<Int> = [], distance: Int?, example: ProofOnly<List<Day>> }

fn place_after(days: [Day]) -> Place {
  Place { distance: if latest(days).is_sensible() { 0 } else { none }, example: proof_only(days) }
}

// The first place is where the survey set out from.
pub type Survey {
  pub readonly secret: ProofOnly<Policy>,
  pub readonly start: ProofOnly<List<Day>>,
  places: List<Place>,
}
  claim @places.size > 0 and @places[0].example == @start and is_complete(@secret, @places)

pub fn Survey.new(secret: Policy, start: [Day]) -> Survey {
  claim result.secret == secret and result.start == start

  var places = explore(secret, start)
  measure(edit places)
  Survey { secret: proof_only(secret), start: proof_only(start), places }
}

fn explore(secret: Policy, start: [Day]) -> List<Place> {
  claim result.size > 0 and result[0].example == start
  claim every i in 0..result.size { is_explored(secret, result, i) and is_unmeasured(result[i]) }

  var places: List<Place> = [place_after(start)]
  var known = Map<Outlook, Int>()
  known[outlook_of(secret, start)] = 0
  var waiting = Deque<(Int, List<Day>)>()
  waiting.push_back((0, start.list()))

  while waiting.pop_front() is some((from, earlier)) {
    invariant is_charted(secret, start, places, known) and is_queued(places, waiting.items())
    invariant every i in 0..places.size - waiting.size { is_explored(secret, places, i) }

    var days = copy earlier
    for taken, move in Move.all {
      invariant is_charted(secret, start, places, known) and is_queued(places, waiting.items())
      invariant 0 <= from and from + 1 + waiting.size == places.size
      invariant every i in 0..from { is_explored(secret, places, i) }
      invariant days == earlier and places[from].example == earlier
      invariant places[from].exits.size == taken and has_true_exits(secret, places, from)

      days.push(secret.next_day(days, move))
      to = known.get_or_insert(outlook_of(secret, days), places.size)
      if to == places.size {
        places.push(place_after(days))
        waiting.push_back((to, days))
      }

      places[from].exits.push(to)
      days.truncate(earlier.size)
    }
  }

  places
}

// Spreads the distances outward from the sensible places, by one day in each round.
fn measure(edit places: List<Place>) {
  proved require every i in 0..places.size { is_unmeasured(places[i]) and stays_on_map(places, i) }
  claim has_same_paths(places, old places)
  claim every i in 0..places.size { is_not_too_near(places, i) and is_not_too_far(places, i) }

  var reached = 0, is_spreading = true
  while is_spreading {
    // Nothing lies beyond the latest round, so one that finds nothing is the last that's needed.
    invariant every j in 0..places.size {
      if places[j].distance is some(d) { d < reached or (is_spreading and d == reached) }
    }

    is_spreading = false
    for i in 0..places.size {
      invariant every j in 0..places.size {
        is_not_too_near(places, j)
          and is_spread_to(places, j, if j < i { reached + 1 } else { reached })
      }

      if places[i].distance is none and places[i].exits.any(to => places[to].distance == reached) {
        places[i].distance = reached + 1
        is_spreading = true
      }
    }

    reached += 1
  }
}

// The fewest moves that make both poles sensible, or none if no moves do.
pub fn Survey.route(self) -> List<Move>? {
  claim if result is some(moves) { ends_low(after_moves(@secret, @start, moves)) }
  claim every limit: Int {
    can_get_low(@secret, @start, limit) == (result is some(moves) and moves.size <= limit)
  }

  prove every limit: Int {
    can_get_low(@secret, @start, limit) == is_within(@places[0], limit)
  } by {
    distance_is_true(@secret, @places, 0, @start, limit)
  }

  var moves = List<Move>(), here = 0
  for left in reverse 0..(try @places[0].distance) {
    invariant 0 <= here < @places.size
      and @places[here].distance == left
      and @places[0].distance == moves.size + left
    invariant stands_for(@secret, @places[here], after_moves(@secret, @start, moves))

    exits = @places[here].exits
    exit = exits.find_where(to => @places[to].distance == left) else panic("a route broke off")
    proof exit_is_true(@secret, @places, here, after_moves(@secret, @start, moves), Move.all[exit])
    moves.push(Move.all[exit])
    here = exits[exit]
  }

  moves
}

// Whether both poles can be made sensible within this many days, whatever has been done first.
pub fn Survey.always_recovers_within(self, days: Int) -> Bool {
  claim if result { always_can_get_low(@secret, @start, days) }

  prove every blunders: List<Move> {
    if every place in @places { is_within(place, days) } {
      can_get_low(@secret, after_moves(@secret, @start, blunders), days)
    }
  } by {
    moves_stay_on_map(@secret, @places, blunders)
    distance_is_true(
      @secret,
      @places,
      place_reached(@places, blunders),
      after_moves(@secret, @start, blunders),
      days,
    )
  }

  @places.all(place => place.distance is some(distance) and distance <= days)
}
