// The symbols that stand for a move or a sign, wherever it is shown.
import ../rules/poles { Move }
import ../rules/temper { Sign }

// Each shape fits in a square of 16 units around the origin.
pub table shape(move: Move) -> Str {
  :raise => "M 0 -7 L 7 5 H -7 Z"
  :hold  => "M -7 -2.5 H 7 V 2.5 H -7 Z"
  :lower => "M 0 7 L 7 -5 H -7 Z"
}

pub view Arrow(move: Move) {
  <svg class="arrow" viewBox="-8 -8 16 16" aria-hidden="true"><path d={shape(move)}/></svg>
}

pub view SignShape(sign: Sign) {
  match sign {
    :bunting => <g>
      <path d="M -11 -6 l 7 2 l -5 9 z" fill="#d9503a"/>
      <path d="M -3.5 -4 h 7 l -3.5 11 z" fill="#e3ac2c"/>
      <path d="M 11 -6 l -7 2 l 5 9 z" fill="#2f9a8c"/>
    </g>
    :cloud => <path
      d="M -7 6 a 4.2 4.2 0 0 1 0 -8.4 a 6 6 0 0 1 11 -1.6 a 5 5 0 1 1 2 10 z"
      fill="#4b4c5c"
    />
  }
}

pub view SignIcon(sign: Sign) {
  <svg class="sign" viewBox="-12 -9 24 18" aria-hidden="true"><SignShape sign={sign}/></svg>
}
