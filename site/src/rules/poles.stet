// The two flagpoles, and what can be seen of a day from either side of the border.
import json { Json }

pub const lowest = 1
pub const highest = 12
pub const starting_height = 8

// A pole is sensible at this height or below it.
pub const sensible_height = 3

pub type Height = Int where lowest <= it <= highest

pub table Move | step: Int {
  raise        | 1
  hold         | 0
  lower        | -1
}

pub Move is Json

// The move that goes the way of this number's sign.
pub fn toward(difference: Int) -> Move {
  if difference > 0 { :raise } else if difference < 0 { :lower } else { :hold }
}

pub fn Move.opposite(self) -> Move { toward(-@step) }

// A pole that's at the end of its travel stays there, though the move still counts as made.
pub fn moved(height: Height, move: Move) -> Height {
  claim if move == :raise {
    result == if height == 12 { height } else { height + 1 }
  }

  claim if move == :hold { result == height }
  claim if move == :lower {
    result == if height == 1 { height } else { height - 1 }
  }

  (height + move.step).clamp(lowest, highest)
}

// The heights are those that the two moves left.
pub data Day { ours: Move, theirs: Move, our_height: Height, their_height: Height }
pub Day is Json

// Until the first morning, both poles had stood still for as long as anyone remembers.
const before_records = Day {
  ours: :hold,
  theirs: :hold,
  our_height: starting_height,
  their_height: starting_height,
}

// The day that was `count` mornings ago, where 1 is yesterday.
pub fn ago(days: [Day], count: Int) -> Day {
  require count >= 1

  if count <= days.size { days[days.size - count] } else { before_records }
}

pub fn latest(days: [Day]) -> Day {
  claim if days.last() is some(last) {
    result == last
  } else {
    result == Day { ours: :hold, theirs: :hold, our_height: 8, their_height: 8 }
  }

  ago(days, 1)
}

pub fn Day.followed_by(self, ours: Move, theirs: Move) -> Day {
  claim result.ours == ours and result.our_height == moved(@our_height, ours)
  claim result.theirs == theirs and result.their_height == moved(@their_height, theirs)

  Day {
    ours,
    theirs,
    our_height: moved(@our_height, ours),
    their_height: moved(@their_height, theirs),
  }
}

pub fn Day.is_sensible(self) -> Bool {
  @our_height <= sensible_height and @their_height <= sensible_height
}
