// The sentences that the page builds from the game.
import ./rules/nations { Nation }
import ./rules/plan { Prospect }
import ./rules/poles { Day, Height, Move }
import ./rules/temper { Sign }

pub table order_name(move: Move) -> Str {
  :raise => "Raise"
  :hold  => "Hold"
  :lower => "Lower"
}

pub table past_tense(move: Move) -> Str {
  :raise => "raised"
  :hold  => "held"
  :lower => "lowered"
}

fn deed(move: Move, from: Height, to: Height) -> Text {
  if move == :hold { return "held at {to}" }
  if from == to { return "{past_tense(move)} in vain, and stayed at {to}" }
  "{past_tense(move)} to {to}"
}

// What happened on the last of these days.
pub fn report(days: [Day], sign: Sign?, nation: Nation) -> Text {
  (before, day) = (poles.ago(days, 2), poles.latest(days))
  ours = deed(day.ours, before.our_height, day.our_height)
  theirs = deed(day.theirs, before.their_height, day.their_height)
  circumstance = match sign {
    some(:bunting) => ", on the anniversary of {nation.holiday}"
    some(:cloud) => ". {nation.ruler} was nursing a grudge"
    none => ""
  }

  "We {ours}. {nation.title} {theirs}{circumstance}."
}

pub fn summary(day: Day) -> Text {
  "we {past_tense(day.ours)} ({day.our_height}), and they {past_tense(day.theirs)} ({day.their_height})"
}

pub fn forecast(prospect: Prospect) -> Text {
  day = prospect.day
  sign = match prospect.sign() {
    some(:bunting) => "an anniversary"
    some(:cloud) => "a grudge"
    none => "no sign"
  }

  "Day {prospect.number}, pencilled: we {day.ours.name} and they {day.theirs.name}, with ours at "
    + "{day.our_height} and theirs at {day.their_height}. The theory expects {sign}."
}
