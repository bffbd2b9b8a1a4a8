// The wording of a policy's articles. The notebook offers these clauses, and the treaty quotes
// them.
import ./rules/poles { Move }
import ./rules/policy { Article, Extract, Habit, Offense, Reprisal }

pub table heading(article: Article) -> Text {
  :anniversary => "I. The anniversary"
  :grudge      => "II. The grudge (each {policy.longest_grudge} days at most)"
  :habit       => "III. The habit"
}

pub fn number(count: Int) -> Text { "{count}" }

pub fn celebration(move: Move) -> Text { move.name }

// This follows "After we".
pub table offense(given: Offense) -> Text {
  :raising         => "raise"
  :looming         => "end a day taller than them"
  :showing_up      => "end a day 3 or more below them"
  :lowering_twice  => "lower two days running"
  :holding_twice   => "hold two days running"
  :changing_course => "raise then lower, or lower then raise"
  :mimicry         => "make the same move as them that day"
  :irreverence     => "fail to hold on their anniversary"
}

// This follows "they".
pub table reprisal(taken: Reprisal) -> Text {
  :escalate => "raise"
  :sulk     => "hold"
  :spite    => "reverse our last move"
}

// This follows "Otherwise they".
pub table habit(kept: Habit) -> Text {
  :copycat   => "copy our last move"
  :echo      => "copy our move of two days ago"
  :contrary  => "reverse our last move"
  :level     => "step toward our height"
  :one_up    => "step toward one above our height"
  :trend     => "follow the sum of our last three moves"
  :patient   => "lower if we just held, else raise"
  :steady    => "lower if our last two moves match, else raise"
  :restless  => "lower if our last two moves differ, else raise"
  :flattered => "lower if we just matched their move, else raise"
}

pub fn sentence(extract: Extract) -> Text {
  match extract {
    :anniversary(anniversary) => "Every {anniversary.year} days, including day {anniversary.date}, they {anniversary.move.name}."
    :grudge(grudge) => "After we {offense(grudge.offense)}, they {reprisal(grudge.reprisal)} for the next {grudge.length} days."
    :habit(kept) => "Otherwise they {habit(kept)}."
  }
}
