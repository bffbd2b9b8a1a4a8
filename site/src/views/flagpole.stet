// A telescoping flagpole, with its winch and the official who works it.
import ../rules/nations { Nation }
import ../rules/poles { Height, highest }

const plinth_top = 338
const step_size = 24

// Where the top of a pole comes to in the picture.
pub fn level_of(height: Int) -> Int { plinth_top - height * step_size }

// The children are its flag, which is drawn 66 by 42 from the origin.
pub view Flagpole(height: Height, children: view()) {
  // The thinnest section is drawn first, so that each slides down behind the next.
  for section in reverse 1..=highest {
    width = 13.0 - F64(section) * 0.75
    <g class="sliding" style.translate="0 {level_of(min(section, height))}px">
      <rect class="tube" x={-width / 2.0} width={width} height={step_size + 1}/>
      <rect class="collar" x={-width / 2.0 - 1.0} width={width + 2.0} height="3" rx="1"/>
    </g>
  }
  <g class="sliding masthead" style.translate="0 {level_of(height)}px">
    <g transform="translate(5 4)"><g class="flag">children()</g></g>
    <circle class="finial" cy="-11" r="13"/>
    <text class="height" y="-5.5">{height}</text>
  </g>
  <path class="plinth" d="M -13 {plinth_top} h 26 v 18 h 7 v 8 h -40 v -8 h 7 z"/>
  <g transform="translate(0 {plinth_top + 11})">
    <g class="sliding winch" style.rotate="{height * 135}deg">
      <circle r="7"/>
      <path d="M -10 0 H 10 M 0 -10 V 10"/>
    </g>
  </g>
}

pub view HomeFlag() {
  <path d="M 0 0 H 66 L 54 21 L 66 42 H 0 Z" fill="#27599b"/>
  <path d="M 0 16 H 57 L 54 21 L 57 26 H 0 Z" fill="#fdf3dc"/>
  <circle cx="22" cy="21" r="11" fill="#fdf3dc"/>
  <circle cx="22" cy="21" r="6.5" fill="#e3ac2c"/>
}

table emblem(nation: Nation) -> Str {
  :grumbold => "M 33 37 q -2 -5 -7 -8 a 9.5 9.5 0 0 1 4 -15 l -6 -7 l 7 3 l 2 -7 l 2 7 l 7 -3 l -6 7 a 9.5 9.5 0 0 1 4 15 q -5 3 -7 8 Z"
  :snood    => "M 0 42 L 33 8 L 66 42 H 52 L 33 22 L 14 42 Z"
  :vexilia  => "M 0 0 L 30 21 L 0 42 Z M 48 13 l 7 8 l -7 8 l -7 -8 Z"
  :huffland => "M 0 0 H 10 L 66 35 V 42 H 56 L 0 7 Z M 66 0 V 7 L 10 42 H 0 V 35 L 56 0 Z"
  :tiff     => "M 12 21 a 9 9 0 1 0 0 -0.1 Z M 36 21 a 9 9 0 1 0 0 -0.1 Z"
  :dudgeon  => "M 0 42 V 24 H 9 V 15 H 19 V 24 H 28 V 15 H 38 V 24 H 47 V 15 H 57 V 24 H 66 V 42 Z"
  :pique    => "M 0 0 H 33 V 42 H 66 V 21 H 0 Z"
  :umbrage  => "M 15 23 a 18 16 0 0 1 36 0 H 35 V 37 H 31 V 23 Z"
}

pub view Flag(nation: Nation) {
  <rect width="66" height="42" fill={nation.field}/>
  <path d={emblem(nation)} fill={nation.charge}/>
}

// He stands at the origin, in his side's uniform.
pub view Flagmaster(holds_order: Bool) {
  <path d="M -4 0 v -12 M 4 0 v -12" stroke="#2f2a26" stroke-width="4"/>
  <rect class="uniform" x="-8" y="-30" width="16" height="20" rx="5"/>
  <path d="M -6 -28 L 7 -14" stroke="#fdf3dc" stroke-width="2"/>
  <circle cy="-35" r="6.5" fill="#f0c49c"/>
  <path class="uniform" d="M -7 -38 v -13 h 14 v 13 h 3 v 2 h -20 v -2 z"/>
  <circle cy="-52" r="2.5" fill="#e3ac2c"/>
  <path
    d="M -2.5 -33.5 h 0.1 M 2.5 -33.5 h 0.1"
    stroke="#2f2a26"
    stroke-width="1.6"
    stroke-linecap="round"
  />
  if holds_order {
    <g class="envelope">
      <rect x="3" y="-31" width="26" height="17" rx="1.5" fill="white" stroke="#8d8070"/>
      <path d="M 3 -31 l 13 9 l 13 -9" fill="none" stroke="#8d8070"/>
      <circle cx="16" cy="-22" r="3.5" fill="#b23a28"/>
    </g>
  }
}
