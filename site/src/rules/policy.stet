// The neighbor's secret policy. It has three articles, and the first that applies decides the day.
import json { Json }
import ./poles { Day, Move, ago, latest, toward }
import ./promises { after_move, article_due, gave_offense, gave_offense_within, move_due }

// The page states these limits to the player.
pub const longest_grudge = 4
pub const shortest_grudge = 2

// A country this small has a very short year, so any five days in a row include an anniversary.
pub const shortest_year = 3
pub const longest_year = 5

pub type YearLength = Int where shortest_year <= it <= longest_year
pub type Date = Int where 1 <= it <= longest_year
pub type GrudgeLength = Int where shortest_grudge <= it <= longest_grudge

// It falls on day `date`, and on every day that's a whole number of years from that.
pub data Anniversary { year: YearLength, date: Date, move: Move }

pub type Offense =
  | raising
  | looming
  | showing_up
  | lowering_twice
  | holding_twice
  | changing_course
  | mimicry
  | irreverence

pub type Reprisal = escalate | sulk | spite

// It begins on the morning after an offense. Each offense starts a grudge of its own.
pub data Grudge { offense: Offense, length: GrudgeLength, reprisal: Reprisal }

pub type Habit =
  | copycat
  | echo
  | contrary
  | level
  | one_up
  | trend
  | patient
  | steady
  | restless
  | flattered

pub data Policy { anniversary: Anniversary, grudge: Grudge, habit: Habit }
pub Policy is Json

// The page lists the articles in this order.
pub type Article = anniversary | grudge | habit
pub Article is Json

// Whether this article, and not the other, decides a day on which both apply.
pub table Article.overrules(self, other: Article) -> Bool {
  :anniversary | :grudge or :habit => true
  :grudge      | :habit            => true
  _            | _                 => false
}

// What one article says.
pub type Extract = anniversary(Anniversary) | grudge(Grudge) | habit(Habit)

pub fn Policy.extract(self, article: Article) -> Extract {
  match article {
    :anniversary => :anniversary(@anniversary)
    :grudge => :grudge(@grudge)
    :habit => :habit(@habit)
  }
}

pub table Extract.article(self) -> Article {
  :anniversary(_) => :anniversary
  :grudge(_)      => :grudge
  :habit(_)       => :habit
}

pub data Answer { move: Move, reason: Article }

// Days are numbered from 1.
pub fn Anniversary.falls_on(self, day_number: Int) -> Bool { day_number % @year == @date % @year }

// Whether the last of these days gave offense.
pub fn Offense.is_given(self, days: [Day], anniversary: Anniversary?) -> Bool {
  day = days.last() else return false
  previous: Move? = if days.size >= 2 { ago(days, 2).ours } else { none }
  match self {
    :raising => day.ours == :raise
    :looming => day.our_height > day.their_height
    :showing_up => day.our_height + 3 <= day.their_height
    :lowering_twice => day.ours == :lower and previous == Move.lower
    :holding_twice => day.ours == :hold and previous == Move.hold
    :changing_course => day.ours != :hold and previous == day.ours.opposite()
    :mimicry => day.ours == day.theirs
    :irreverence => day.ours != :hold and anniversary is some(known) and known.falls_on(days.size)
  }
}

// How many more mornings the latest grudge lasts, counting the one after `earlier`.
pub fn Grudge.days_left(self, earlier: [Day], anniversary: Anniversary?) -> Int {
  for age in 0..min(@length, earlier.size) {
    if @offense.is_given(earlier[..earlier.size - age], anniversary) { return @length - age }
  }

  0
}

pub fn Reprisal.move(self, earlier: [Day]) -> Move {
  match self {
    :escalate => :raise
    :sulk => :hold
    :spite => latest(earlier).ours.opposite()
  }
}

pub fn Habit.move(self, earlier: [Day]) -> Move {
  yesterday = latest(earlier)
  before = ago(earlier, 2)
  match self {
    :copycat => yesterday.ours
    :echo => before.ours
    :contrary => yesterday.ours.opposite()
    :level => toward(yesterday.our_height - yesterday.their_height)
    :one_up => toward(yesterday.our_height + 1 - yesterday.their_height)
    :trend => toward(yesterday.ours.step + before.ours.step + ago(earlier, 3).ours.step)
    :patient => if yesterday.ours == :hold { :lower } else { :raise }
    :steady => if yesterday.ours == before.ours { :lower } else { :raise }
    :restless => if yesterday.ours != before.ours { :lower } else { :raise }
    :flattered => if yesterday.ours == yesterday.theirs { :lower } else { :raise }
  }
}

pub fn Policy.is_offended(self, days: [Day]) -> Bool {
  claim result == gave_offense(self, days, days.size)

  @grudge.offense.is_given(days, @anniversary)
}

// What the neighbor does on the morning after `earlier`. It's given nothing else, so it can't see
// that morning's move, and a Day holds no prediction.
pub fn Policy.answer(self, earlier: [Day]) -> Answer {
  // They do just what the articles say, so each grudge lasts exactly its own length.
  claim result.reason == article_due(self, earlier)
  claim result.move == move_due(self, result.reason, earlier)

  // Whatever the policy, four days without offense end a grudge.
  claim if result.reason == :grudge { gave_offense_within(self, earlier, 4) }

  if @anniversary.falls_on(earlier.size + 1) {
    Answer { move: @anniversary.move, reason: :anniversary }
  } else if @grudge.days_left(earlier, @anniversary) > 0 {
    Answer { move: @grudge.reprisal.move(earlier), reason: :grudge }
  } else {
    Answer { move: @habit.move(earlier), reason: :habit }
  }
}

pub fn Policy.next_day(self, earlier: [Day], ours: Move) -> Day {
  claim earlier + [result] == after_move(self, earlier, ours)

  latest(earlier).followed_by(ours, @answer(earlier).move)
}

// However two histories began, the neighbor treats them alike once their last five days agree. The
// fifth is there because some offenses take two days to give.
pub proof fn forgets(policy: Policy, one: [Day], other: [Day]) {
  require one.size == other.size
  require every count in 1..=5 { ago(one, count) == ago(other, count) }
  claim policy.answer(one) == policy.answer(other)
}
