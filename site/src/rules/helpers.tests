// Tests write moves as letters: "r" raises, "h" holds and "l" lowers.
import json
import ./career { Career }
import ./history { History }
import ./nations { Nation }
import ./poles { Day, Move }
import ./policy { Anniversary, Article, Grudge, GrudgeLength, Habit, Offense, Policy, Reprisal }
import ./posting { Posting }
import ./survey { Survey }
import ./temper { Temper }
import ./theory { Theory }

// Every fourth day they hold, two lowerings running make them raise for two days, and otherwise
// they copy yesterday's move.
pub const suspicious = Policy {
  anniversary: Anniversary { year: 4, date: 4, move: :hold },
  grudge: Grudge { offense: :lowering_twice, length: 2, reprisal: :escalate },
  habit: :copycat,
}

pub fn every_anniversary() -> List<Anniversary> {
  var all = List<Anniversary>()
  for year in 3..=5 {
    for date in 1..=year {
      for move in Move.all { all.push(Anniversary { year, date, move }) }
    }
  }

  all
}

pub fn every_grudge() -> List<Grudge> {
  var all = List<Grudge>()
  for offense in Offense.all {
    for length in 2..=4 {
      for reprisal in Reprisal.all { all.push(Grudge { offense, length, reprisal }) }
    }
  }

  all
}

pub fn moves(letters: Str) -> List<Move> {
  letters.bytes.map(letter => match letter {
    'r' => Move.raise
    'h' => Move.hold
    'l' => Move.lower
    else => panic("that isn't a move")
  })
}

pub fn spell(made: [Move]) -> Text { made.map(move => move.name.first_bytes(1)).join("") }

// The days on which the two sides made just these moves.
pub fn days_of(ours: Str, theirs: Str) -> List<Day> {
  var days = List<Day>()
  answers = moves(theirs)
  for i, move in moves(ours) { days.push(poles.latest(days).followed_by(move, answers[i])) }
  days
}

pub fn days_under(secret: Policy, ours: [Move]) -> List<Day> {
  var days = List<Day>()
  for move in ours { days.push(secret.next_day(days, move)) }
  days
}

// On days 3, 7, 11 and so on they lower, two lowerings running make them raise for two days, and
// otherwise they copy yesterday's move.
pub const touchy = Policy {
  ..suspicious,
  anniversary: Anniversary { year: 4, date: 3, move: :lower },
}

// Under `touchy`, these moves draw "hlllhlllh", and leave the poles at 3 and 2.
pub const winning_moves = "lhlhlhlhl"

// No game under `touchy` is shorter than this.
pub const fewest_moves = "lhlhlll"

pub fn allows_peace(secret: Policy) -> Bool { Survey(secret, []).route() is not none }

// The fewest moves that bring both poles down from here.
pub fn way_down(history: History) -> List<Move> {
  Survey(history.policy, history.days).route() else panic("there's no way down")
}

// A border at which these moves have been made, with this theory in the notebook. `predicted` has
// the predictions for the first days, and every day after those was predicted rightly.
pub fn posting_after(
  ours: Str,
  predicted: Str = "",
  secret: Policy = touchy,
  temper: Temper = :candid,
  theory: Theory = Theory {},
  nation: Nation = :grumbold,
) -> Posting {
  var solution = History(secret)
  for move in way_down(solution) { solution.play(move, secret.answer(solution.days).move) }
  if not solution.is_at_peace() { panic("the solution doesn't make peace") }

  var posting = Posting(nation, temper, solution)
  posting.revise(theory)
  predictions = moves(predicted)
  for i, move in moves(ours) {
    posting.play(move, predictions.get(i) else secret.answer(posting.history.days).move)
  }

  posting
}

// Every policy that would have shown just what `touchy` showed, in answer to these moves.
pub fn lookalikes(ours: Str, temper: Temper) -> List<Policy> {
  days = days_under(touchy, moves(ours))
  var found = List<Policy>()
  for anniversary in every_anniversary() {
    for grudge in every_grudge() {
      for habit in Habit.all {
        other = Policy { anniversary, grudge, habit }
        if looks_like_touchy(other, days, temper) { found.push(other) }
      }
    }
  }

  found
}

fn looks_like_touchy(other: Policy, days: [Day], temper: Temper) -> Bool {
  for i in 0..days.size {
    (real, answer) = (touchy.answer(days[..i]), other.answer(days[..i]))
    if answer.move != real.move { return false }
    if temper == :candid and answer.reason != real.reason { return false }
    if temper == :guarded and (answer.reason == :anniversary) != (real.reason == :anniversary) {
      return false
    }
  }

  true
}

pub fn with_length(secret: Policy, length: GrudgeLength) -> Policy {
  Policy { ..secret, grudge: Grudge { ..secret.grudge, length } }
}

// This neighbor's grudge calls for the same move as its habit, so only a cloud tells them apart.
pub const spiteful = Policy {
  anniversary: Anniversary { year: 3, date: 1, move: :lower },
  grudge: Grudge { offense: :raising, length: 2, reprisal: :spite },
  habit: :contrary,
}

// A notebook that has all of this policy in it.
pub fn written(whole: Policy) -> Theory {
  var theory = Theory {}
  for article in Article.all { theory.copy_from(whole, article) }
  theory
}

// The posting, once this theory has been written in its notebook and presented.
pub fn presenting(take posting: Posting, whole: Policy) -> Posting {
  posting.revise(written(whole))
  posting.present(whole)
  posting
}

// These two neighbors take offense at the same thing.
pub const prickly = Policy {
  anniversary: Anniversary { year: 5, date: 2, move: :lower },
  grudge: Grudge { offense: :mimicry, length: 3, reprisal: :escalate },
  habit: :trend,
}

pub const aloof = Policy {
  anniversary: Anniversary { year: 5, date: 3, move: :lower },
  grudge: Grudge { offense: :mimicry, length: 2, reprisal: :escalate },
  habit: :echo,
}

// One border for each of these four neighbors, played to peace.
pub fn peace_with_touchy() -> Posting { posting_after(fewest_moves) }
pub fn peace_with_spiteful() -> Posting { posting_after("hhhhhrhhhrrllllllll", secret: spiteful) }
pub fn peace_with_prickly() -> Posting { posting_after("lrlhlhhhlll", secret: prickly) }
pub fn peace_with_aloof() -> Posting { posting_after("hhhhhhlhhlrhhllhll", secret: aloof) }

pub fn career_of(treaties: List<Posting>, current: Posting) -> Career {
  json.decode<Career>("\{\"treaties\":{json.encode(treaties)},\"current\":{json.encode(current)}}")
}

// A career that has made peace with `touchy`, and has just been dealt its second neighbor.
pub fn at_next_border() -> Career {
  var career = Career(posting_after(winning_moves))
  career.carry_out(:move_on(:candid, 1), career.progress())
  career
}

// The next border, played to peace by the solution that was dealt with it.
pub fn at_next_treaty() -> Career {
  var career = at_next_border()
  for day in copy career.current.solution.days {
    career.carry_out(:order(day.ours, day.theirs), career.progress())
  }

  career
}
