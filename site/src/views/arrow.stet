// The one symbol that stands for a move, wherever it's shown.
import ../rules/poles { Move }

// Each shape fits in a square of 16 units around the origin.
pub table shape(move: Move) -> Str {
  :raise => "M 0 -7 L 7 5 H -7 Z"
  :hold  => "M -7 -2.5 H 7 V 2.5 H -7 Z"
  :lower => "M 0 7 L 7 -5 H -7 Z"
}

pub view Arrow(move: Move) {
  <svg class="arrow" viewBox="-8 -8 16 16" aria-hidden="true"><path d={shape(move)}/></svg>
}
