// Maps every situation that a policy can lead to, to find the ways down to a sensible height.
import ./poles { Day, Height, Move, ago, latest }
import ./policy { Policy }

// All of a history that still matters to the neighbor. Histories never end, but there are only a
// few thousand outlooks.
data Outlook {
  date: Int,
  our_height: Height,
  their_height: Height,
  yesterday: Move?,
  day_before: Move,
  grudge_left: Int,
  response: Move,
}

fn outlook_of(secret: Policy, days: [Day]) -> Outlook {
  Outlook {
    date: days.size % secret.anniversary.year,
    our_height: latest(days).our_height,
    their_height: latest(days).their_height,
    yesterday: days.last()?.ours,
    day_before: ago(days, 2).ours,
    grudge_left: secret.grudge.days_left(days, secret.anniversary),
    response: secret.answer(days).move,
  }
}

// `exits` has the place that each of `Move.all` leads to. `distance` is the fewest days that it
// takes to make both poles sensible, and is none if they never can be.
data Place { exits: List<Int> = [], distance: Int? }

fn place_after(days: [Day]) -> Place {
  Place { distance: if latest(days).is_sensible() { 0 } else { none } }
}

// The first place is where the survey set out from.
pub type Survey { places: List<Place> }

pub fn Survey.new(secret: Policy, start: [Day]) -> Survey {
  var places = explore(secret, start)
  measure(edit places)
  Survey { places }
}

fn explore(secret: Policy, start: [Day]) -> List<Place> {
  var places: List<Place> = [place_after(start)]
  var known = Map<Outlook, Int>()
  known[outlook_of(secret, start)] = 0
  var waiting = Deque<(Int, List<Day>)>()
  waiting.push_back((0, start.list()))

  while waiting.pop_front() is some((from, earlier)) {
    var days = copy earlier
    for move in Move.all {
      days.push(secret.next_day(days, move))
      to = known.get_or_insert(outlook_of(secret, days), places.size)
      if to == places.size {
        places.push(place_after(days))
        waiting.push_back((to, days))
      }

      places[from].exits.push(to)
      days.truncate(earlier.size)
    }
  }

  places
}

// Spreads the distances outward from the sensible places, by one day in each round.
fn measure(edit places: List<Place>) {
  var reached = 0, is_spreading = true
  while is_spreading {
    is_spreading = false
    for i in 0..places.size {
      if places[i].distance is none and places[i].exits.any(to => places[to].distance == reached) {
        places[i].distance = reached + 1
        is_spreading = true
      }
    }

    reached += 1
  }
}

// The fewest moves that make both poles sensible, or none if no moves do.
pub fn Survey.route(self) -> List<Move>? {
  var moves = List<Move>(), here = 0
  for left in reverse 0..(try @places[0].distance) {
    exits = @places[here].exits
    exit = exits.find_where(to => @places[to].distance == left) else panic("a route broke off")
    moves.push(Move.all[exit])
    here = exits[exit]
  }

  moves
}

// Whether both poles can be made sensible within this many days, whatever has been done first.
pub fn Survey.always_recovers_within(self, days: Int) -> Bool {
  @places.all(place => place.distance is some(distance) and distance <= days)
}

// Histories with the same outlook keep the same outlook after any move, so the survey loses nothing
// by treating them as one place.
pub proof fn outlook_is_enough(secret: Policy, one: [Day], other: [Day], move: Move) {
  require one.size < Size.max_items() and other.size < Size.max_items()
  require outlook_of(secret, one) == outlook_of(secret, other)
  claim outlook_after(secret, one, move) == outlook_after(secret, other, move)
}

spec fn outlook_after(secret: Policy, earlier: [Day], move: Move) -> Outlook {
  require earlier.size < Size.max_items()

  var days = earlier.list()
  days.push(secret.next_day(earlier, move))
  outlook_of(secret, days)
}
