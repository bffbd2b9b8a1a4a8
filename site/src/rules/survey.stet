// Maps every situation that a policy can lead to, to find the ways down to a sensible height.
import ./poles { Day, Height, Move, ago, latest }
import ./policy { Policy }
import ./promises { after_move, article_due, day_at, ends_low, gave_offense, move_due }

part proofs/survey

// All of a history that still matters to the neighbor. Histories never end, but there are only a
// few thousand outlooks.
data Outlook {
  date: Int,
  our_height: Height,
  their_height: Height,
  yesterday: Move?,
  day_before: Move,
  grudge_left: Int,
  response: Move,
}

fn outlook_of(secret: Policy, days: [Day]) -> Outlook {
  claim result == outlook_at(secret, days)

  Outlook {
    date: days.size % secret.anniversary.year,
    our_height: latest(days).our_height,
    their_height: latest(days).their_height,
    yesterday: days.last()?.ours,
    day_before: ago(days, 2).ours,
    grudge_left: secret.grudge.days_left(days, secret.anniversary),
    response: secret.answer(days).move,
  }
}

// `exits` has the place that each of `Move.all` leads to. `distance` is the fewest days that it
// takes to make both poles sensible, and is none if they never can be. `example` is one history
// that ends here.
data Place { exits: List<Int> = [], distance: Int?, example: ProofOnly<List<Day>> }

fn place_after(days: [Day]) -> Place {
  Place { distance: if latest(days).is_sensible() { 0 } else { none }, example: proof_only(days) }
}

// The first place is where the survey set out from.
pub type Survey { places: List<Place> }

pub fn Survey.new(secret: Policy, start: [Day]) -> Survey {
  var places = explore(secret, start)
  measure(edit places)
  Survey { places }
}

fn explore(secret: Policy, start: [Day]) -> List<Place> {
  claim result.size > 0 and result[0].example == start
  claim every i in 0..result.size { is_explored(secret, result, i) and is_unmeasured(result[i]) }

  var places: List<Place> = [place_after(start)]
  var known = Map<Outlook, Int>()
  known[outlook_of(secret, start)] = 0
  var waiting = Deque<(Int, List<Day>)>()
  waiting.push_back((0, start.list()))

  while waiting.pop_front() is some((from, earlier)) {
    invariant is_charted(secret, start, places, known) and is_queued(places, waiting.items())
    invariant every i in 0..places.size - waiting.size { is_explored(secret, places, i) }

    var days = copy earlier
    for taken, move in Move.all {
      invariant is_charted(secret, start, places, known) and is_queued(places, waiting.items())
      invariant 0 <= from and from + 1 + waiting.size == places.size
      invariant every i in 0..from { is_explored(secret, places, i) }
      invariant days == earlier and places[from].example == earlier
      invariant places[from].exits.size == taken and has_true_exits(secret, places, from)

      days.push(secret.next_day(days, move))
      to = known.get_or_insert(outlook_of(secret, days), places.size)
      if to == places.size {
        places.push(place_after(days))
        waiting.push_back((to, days))
      }

      places[from].exits.push(to)
      days.truncate(earlier.size)
    }
  }

  places
}

// Spreads the distances outward from the sensible places, by one day in each round.
fn measure(edit places: List<Place>) {
  var reached = 0, is_spreading = true
  while is_spreading {
    is_spreading = false
    for i in 0..places.size {
      if places[i].distance is none and places[i].exits.any(to => places[to].distance == reached) {
        places[i].distance = reached + 1
        is_spreading = true
      }
    }

    reached += 1
  }
}

// The fewest moves that make both poles sensible, or none if no moves do.
pub fn Survey.route(self) -> List<Move>? {
  var moves = List<Move>(), here = 0
  for left in reverse 0..(try @places[0].distance) {
    exits = @places[here].exits
    exit = exits.find_where(to => @places[to].distance == left) else panic("a route broke off")
    moves.push(Move.all[exit])
    here = exits[exit]
  }

  moves
}

// Whether both poles can be made sensible within this many days, whatever has been done first.
pub fn Survey.always_recovers_within(self, days: Int) -> Bool {
  @places.all(place => place.distance is some(distance) and distance <= days)
}
