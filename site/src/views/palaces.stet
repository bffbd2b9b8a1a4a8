// The two seats of government. Each is drawn round the origin, which is the foot of its door.
import ../rules/nations { Nation }
import ./landscape { Cloud }

pub type Mood = calm | festive | cross | unreadable | glad

pub view TownHall() {
  <path class="wall" d="M -84 0 v -46 h 40 v 46 z M 44 0 v -58 h 40 v 58 z"/>
  <path class="roof" d="M -90 -46 l 26 -26 l 26 26 z M 38 -58 l 26 -28 l 26 28 z"/>
  <path class="wall" d="M -17 -90 v -48 h 34 v 48 z"/>
  <path class="roof" d="M -22 -138 q 18 -12 22 -38 q 4 26 22 38 z"/>
  <path class="wall" d="M -46 0 v -70 h 92 v 70 z"/>
  <path class="roof" d="M -53 -70 l 16 -28 h 74 l 16 28 z"/>
  <circle cy="-118" r="11" fill="white" stroke="#8d8070"/>
  <path d="M 0 -126 v 8 l -4 5" fill="none" stroke="#2f2a26" stroke-width="1.6"/>
  <path class="door" d="M -11 0 v -20 a 11 11 0 0 1 22 0 v 20 z"/>
  for i, (x, y) in [
    (-65, -18), (-29, -14), (29, -14), (65, -14), (-29, -44), (0, -44), (29, -44), (65, -38),
  ]
      key i {
    <Window x={x} y={y}/>
  }
}

view Window(x: Int, y: Int) {
  <path class="window" d="M {x - 5} {y} v -10 a 5 5 0 0 1 10 0 v 10 z"/>
}

pub view Castle(nation: Nation, mood: Mood) {
  <g transform="translate(0 -112)"><Ruler robe={nation.field} mood={mood}/></g>
  <path class="stone" d="M -62 0 v -62 h 124 v 62 z"/>
  <path
    class="stone"
    d="M -34 0 v -92 h -5 v -20 h 14 v 7 h 11 v -7 h 28 v 7 h 11 v -7 h 14 v 20 h -5 v 92 z"
  />
  for x in [-70, 70] {
    <path class="stone" d="M {x - 16} 0 v -100 h 32 v 100 z"/>
    <path d="M {x - 22} -100 l 22 -46 l 22 46 z" fill={nation.field}/>
    <Window x={x} y={-70}/>
    <Window x={x} y={-30}/>
  }
  <Window x={-14} y={-60}/>
  <Window x={14} y={-60}/>
  <path class="door" d="M -15 0 v -26 a 15 15 0 0 1 30 0 v 26 z"/>
  if mood == :festive { <Bunting/> }
  if mood == :cross { <Thundercloud/> }
}

table features(mood: Mood) -> Str {
  :calm       => "M -6 -35 v 2 M 6 -35 v 2 M -4 -25 h 8"
  :festive    => "M -9 -33 q 3 -4 6 0 M 3 -33 q 3 -4 6 0 M -5 -27 q 5 8 10 0 z"
  :cross      => "M -10 -39 l 7 3 M 10 -39 l -7 3 M -6 -33 v 1 M 6 -33 v 1 M -5 -23 q 5 -5 10 0"
  :unreadable => "M -13 -36 h 26 M -10 -34 h 7 v 2 h -7 z M 3 -34 h 7 v 2 h -7 z M -4 -24 h 8"
  :glad       => "M -6 -35 v 2 M 6 -35 v 2 M -6 -27 q 6 6 12 0"
}

view Ruler(robe: Literal, mood: Mood) {
  <path d="M -22 10 q 0 -30 22 -30 q 22 0 22 30 z" fill={robe}/>
  <ellipse cy="-16" rx="17" ry="6" fill="white"/>
  <circle cy="-32" r="15" fill={if mood == :cross { "#ee9478" } else { "#f0c49c" }}/>
  <path d="M -14 -42 l -2 -17 l 9 7 l 7 -11 l 7 11 l 9 -7 l -2 17 z" fill="#e3ac2c"/>
  <path class="face" d={features(mood)}/>
}

view Bunting() {
  <g class="bunting">
    <path d="M -86 -98 Q 0 -58 86 -98" fill="none" stroke="#5b5148"/>
    for i in 0..11 {
      x = F64(i - 5) * 15.0
      <path d="M {x - 6.0} {-78.0 - x * x / 370.0} h 12 l -6 14 z" fill="hsl({i * 75} 75% 55%)"/>
    }
    for i, (x, y, hue) in [(-62, -196, 340), (4, -226, 42), (66, -190, 200)] key i {
      <g transform="translate({x} {y})">
        <circle class="firework" r="16" stroke="hsl({hue} 85% 55%)"/>
      </g>
    }
  </g>
}

view Thundercloud() {
  <g class="thundercloud">
    <path class="lightning" d="M 30 -212 l -9 22 h 9 l -6 20 l 20 -27 h -10 l 7 -15 z"/>
    <path
      class="rain"
      d="M -42 -206 l -8 40 M -28 -206 l -8 40 M -12 -206 l -5 25 M 6 -206 l -5 25"
    />
    <g fill="#4b4c5c" transform="translate(0 -226) scale(1.3)"><Cloud x={2} y={0}/></g>
  </g>
}
