// Tests write moves as letters: "r" raises, "h" holds and "l" lowers.
import ./poles { Day, Move }
import ./policy { Anniversary, Grudge, Policy }

// Every fourth day they hold, two lowerings running make them raise for two days, and otherwise
// they copy yesterday's move.
pub const suspicious = Policy {
  anniversary: Anniversary { year: 4, date: 4, move: :hold },
  grudge: Grudge { offense: :lowering_twice, length: 2, reprisal: :escalate },
  habit: :copycat,
}

pub fn moves(letters: Str) -> List<Move> {
  letters.bytes.map(letter => match letter {
    'r' => Move.raise
    'h' => Move.hold
    'l' => Move.lower
    else => panic("that isn't a move")
  })
}

pub fn spell(made: [Move]) -> Text { made.map(move => move.name.first_bytes(1)).join("") }

// The days on which the two sides made just these moves.
pub fn days_of(ours: Str, theirs: Str) -> List<Day> {
  var days = List<Day>()
  answers = moves(theirs)
  for i, move in moves(ours) { days.push(poles.latest(days).followed_by(move, answers[i])) }
  days
}

pub fn days_under(secret: Policy, ours: [Move]) -> List<Day> {
  var days = List<Day>()
  for move in ours { days.push(secret.next_day(days, move)) }
  days
}
