// The running history of one border. Days can be added to it, and nothing else can be done.
import json { Json }
import ./poles { Day, Move }
import ./policy { Policy }
import ./promises { after_moves }

// This many right predictions in a row open the peace talks.
pub const streak_needed = 5

pub type History {
  pub readonly policy: Policy,
  pub readonly days: List<Day>,
  pub readonly predictions: List<Move?>,
}
  claim @predictions.size == @days.size

  // Each day follows from the days before it and from our move. Predictions play no part.
  claim every i in 0..@days.size { @days[i] == @policy.next_day(@days[..i], @days[i].ours) }

pub History is Json

pub fn History.new(secret: Policy) -> History {
  claim result.policy == secret and result.days.is_empty()

  History { policy: secret, days: [], predictions: [] }
}

pub fn History.is_foreseen(self, index: Int) -> Bool {
  require 0 <= index < @days.size

  @predictions[index] == @days[index].theirs
}

pub fn History.count_predicted(self) -> Int {
  @predictions.count(prediction => prediction is not none)
}

pub fn History.count_foreseen(self) -> Int {
  List.filled_by(@days.size, i => @is_foreseen(i)).count(is_right => is_right)
}

// How many predictions in a row were right, counting back from the latest day.
pub fn History.streak(self) -> Int {
  claim 0 <= result <= @days.size
  claim every i in @days.size - result..@days.size { @predictions[i] == @days[i].theirs }
  claim result == @days.size or not @is_foreseen(@days.size - result - 1)

  var count = 0
  while count < @days.size and @is_foreseen(@days.size - count - 1) { count += 1 }
  count
}

spec fn History.has_five_from(self, first: Int) -> Bool {
  0 <= first
    and first + 5 <= @days.size
    and every i in first..first + 5 { @predictions[i] == @days[i].theirs }
}

// Once the talks are open they stay open, whatever is predicted later.
pub fn History.are_talks_open(self) -> Bool {
  claim result == any first in 0..@days.size { @has_five_from(first) }

  var run = 0
  for i in 0..@days.size {
    invariant 0 <= run <= i and run < streak_needed
    invariant every day in i - run..i { @predictions[day] == @days[day].theirs }
    invariant run == i or not @is_foreseen(i - run - 1)

    run = if @is_foreseen(i) { run + 1 } else { 0 }
    if run == streak_needed {
      prove @has_five_from(i - 4)
      return true
    }
  }

  false
}

pub fn History.is_at_peace(self) -> Bool {
  claim result
    == ((any first in 0..@days.size { @has_five_from(first) })
      and @days[@days.size - 1].our_height <= 3
      and @days[@days.size - 1].their_height <= 3)

  poles.latest(@days).is_sensible() and @are_talks_open()
}

// Plays one morning. Peace ends the history, so after that this does nothing.
pub fn History.play(edit self, move: Move, prediction: Move?) {
  claim @policy == old @policy
  claim if old @is_at_peace() { identical(self, old self) }
  claim if not old @is_at_peace() {
    @days == old @days + [poles.latest(old @days).followed_by(move, @policy.answer(old @days).move)]
      and @predictions == old @predictions + [prediction]
  }

  if @is_at_peace() { return }
  @days.push(@policy.next_day(@days, move))
  @predictions.push(prediction)
}

spec fn History.response_to(self, move: Move, prediction: Move?) -> Move? {
  var after = self
  after.play(move, prediction)
  after.days.last()?.theirs
}

// A morning gets the same response, whatever is ordered or predicted on it.
pub proof fn cannot_peek(history: History, one: (Move, Move?), other: (Move, Move?)) {
  claim history.response_to(one.0, one.1) == history.response_to(other.0, other.1)
}

// No pole ever jumps, or moves against its order.
pub proof fn moves_in_steps(history: History, index: Int) {
  require 0 <= index < history.days.size

  spec before = poles.latest(history.days[..index])
  spec day = history.days[index]
  claim day.our_height == before.our_height or day.our_height == before.our_height + day.ours.step
  claim day.their_height == before.their_height
    or day.their_height == before.their_height + day.theirs.step
}

// Every real history is what some list of moves leads to, so a promise about all moves covers it.
pub proof fn follows_from_moves(history: History, count: Int) {
  require 0 <= count <= history.days.size
  decreases count

  spec days = history.days[..count]
  claim days == after_moves(history.policy, [], days.map(day => day.ours))

  if count > 0 { follows_from_moves(history, count - 1) }
}
