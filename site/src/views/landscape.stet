// The parts of the picture that take no side: the sky, the hills and the frontier post.

// The sky and the ground run on past the picture's edges, so that they fill a frame of any shape.
pub view Sky(day_number: Int) {
  <defs>
    <linearGradient id="dawn" gradientUnits="userSpaceOnUse" x1="0" y1="0" x2="0" y2="330">
      <stop offset="0" stop-color="#a9d4e6"/>
      <stop offset="0.6" stop-color="#e4efe2"/>
      <stop offset="1" stop-color="#ffe2b0"/>
    </linearGradient>
  </defs>
  <rect x="-600" y="-400" width="2060" height="800" fill="url(#dawn)"/>
  <g class="sun" key={day_number}>
    <circle cx="128" cy="112" r="46" fill="#fff3c4" opacity="0.5"/>
    <circle cx="128" cy="112" r="30" fill="#ffd968"/>
  </g>
  <g class="drift" fill="white" opacity="0.85">
    <Cloud x={40} y={70}/>
    <Cloud x={420} y={34}/>
    <Cloud x={880} y={120}/>
  </g>
}

pub view Cloud(x: Int, y: Int) {
  <path d="M {x - 44} {y + 14} a 14 14 0 0 1 2 -28 a 22 22 0 0 1 40 -10 a 17 17 0 0 1 30 10 a 14 14 0 0 1 8 28 z"/>
}

pub view Hills() {
  <path
    fill="#b9cfc6"
    d="M -600 260 L -160 210 L -40 250 L 60 190 L 150 245 L 225 205 L 340 290 L 430 262 L 520 292 L 640 195 L 710 240 L 800 180 L 930 255 L 1060 205 L 1460 270 V 400 H -600 Z"
  />
  <path
    fill="#f6faf3"
    d="M 60 190 l 25 15 l -15 1 l -9 8 l -8 -8 l -17 -2 Z M 640 195 l 22 14 l -14 1 l -8 8 l -7 -8 l -12 0 Z M 800 180 l 26 15 l -15 2 l -11 8 l -8 -9 l -15 -1 Z"
  />
  <path
    fill="#a5c489"
    d="M -600 300 Q -200 250 20 290 T 430 325 Q 640 270 840 288 T 1460 290 V 400 H -600 Z"
  />
  <Tree x={-70} y={350}/>
  <Tree x={-25} y={342}/>
  <Tree x={222} y={335}/>
  <Tree x={640} y={330}/>
  <Tree x={890} y={344}/>
  <Tree x={935} y={352}/>
  <path fill="#84b068" d="M -600 352 H 430 V 800 H -600 Z"/>
  <path fill="#97b25f" d="M 430 352 H 1460 V 800 H 430 Z"/>
  <path fill="#e9d5a4" d="M -600 366 H 1460 V 378 H -600 Z"/>
  <path d="M 430 352 V 440" stroke="white" stroke-width="2.5" stroke-dasharray="6 5"/>
}

view Tree(x: Int, y: Int) {
  <g transform="translate({x} {y})">
    <rect x="-2" y="-16" width="4" height="18" fill="#7a5a3a"/>
    <ellipse cy="-30" rx="13" ry="20" fill="#5f9455"/>
  </g>
}

pub view Barrier(is_open: Bool) {
  <g class="barrier" class.open={is_open}>
    <path d="M 392 354 h 76" stroke="white" stroke-width="6" stroke-linecap="round"/>
    <path d="M 404 354 h 62" stroke="#c2412d" stroke-width="6" stroke-dasharray="10 10"/>
  </g>
  <path d="M 398 350 v 22 M 462 358 v 14" stroke="#5b5148" stroke-width="5" stroke-linecap="round"/>
}

// The goose recognizes no border.
pub view Goose() {
  <g class="goose">
    <path d="M -2 372 v 6 M 3 372 v 6" stroke="#e58a1f" stroke-width="1.5"/>
    <path
      fill="white"
      d="M -12 363 q 6 3 15 1 v -9 a 3.5 3.5 0 0 1 7 0 v 12 q -1 7 -11 7 q -9 0 -11 -11 z"
    />
    <path fill="#e58a1f" d="M 9.5 353.5 l 5 2 l -5 2 z"/>
    <circle cx="7" cy="354.5" r="0.9"/>
  </g>
}

pub view Rainbow() {
  <g class="rainbow" fill="none" stroke-width="11">
    for band, hue in [5, 35, 55, 120, 205, 270] key band {
      radius = 290 - band * 11
      <path
        d="M {430 - radius} 350 a {radius} {radius} 0 0 1 {radius * 2} 0"
        stroke="hsl({hue} 80% 68%)"
      />
    }
  </g>
}
