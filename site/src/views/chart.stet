// The whole history as one strip, with a column for each day: the two heights, and then the moves.
import ../rules/briefing { Briefing, Entry }
import ../rules/plan { Prospect }
import ../rules/poles { Day, Move, highest, sensible_height }
import ../rules/temper { Sign }
import ../rules/verdict { Verdict }
import ../words
import ./symbols { SignShape, shape }

const column_width = 32
const row_height = 23
const step_size = 8
const plot_bottom = 126

table Row     | label: Str {
  signs       | "Seen"
  ours        | "We"
  theirs      | "They"
  predictions | "Predicted"
  theory      | "Theory"
}

const chart_height = plot_bottom + Row.all.size * row_height

// Day 0 is the state of things before the first morning.
fn x_of(day_number: Int) -> Int { day_number * column_width }

fn y_of(height: Int) -> Int { plot_bottom - height * step_size }

fn Row.middle(self) -> Int { plot_bottom + Int(self) * row_height + row_height / 2 }

// A line through one height for each day, from the day with the number `first`.
fn line_through(first: Int, heights: [Int]) -> Text {
  List.filled_by(heights.size, i => "{x_of(first + i)},{y_of(heights[i])}").join(" ")
}

pub view Chart(id: HtmlName, briefing: Briefing, prospects: [Prospect]) {
  live days = briefing.days
  live is_over = briefing.is_at_peace
  live columns = @days.size + if @is_over { 0 } else { max(prospects.size, 1) }
  live width = x_of(@columns) + column_width / 2

  task keep_latest_in_view {
    restart on @width

    await next_draw()
    Window.scroll(id, @width, 0)
  }

  <div class="chart">
    <Labels/>
    <div class="strip" id={id} tabindex="0" role="group" aria-label="Chart of every day">
      <Paper/>
      <svg class="days" width={@width} height={chart_height} aria-hidden="true">
        <g class="line"><Lines first={0} start={poles.latest([])} days={@days}/></g>
        <g class="sketch">
          <Lines first={@days.size} start={poles.latest(@days)} days={prospects.map(it => it.day)}/>
        </g>
        if not @is_over {
          <Today number={@days.size + 1} is_blank={prospects.is_empty()}/>
        }
        for entry in briefing.entries { <Column entry={entry}/> }
        for prospect in prospects { <PencilledColumn prospect={prospect}/> }
      </svg>
      if @days.is_empty() and prospects.is_empty() {
        <p class="blank">"Every day will be written here, and none can be rubbed out."</p>
      }
    </div>
  </div>
}

view Labels() {
  <svg class="labels" width="72" height={chart_height} aria-hidden="true">
    <text x="64" y="12">"Day"</text>
    for height in [sensible_height, poles.starting_height, highest] {
      <text class="scale" x="64" y={y_of(height)}>{height}</text>
    }
    for row in Row.all {
      <text class={row.name} x="64" y={row.middle()}>{row.label}</text>
    }
  </svg>
}

// The ruling stays put behind the days, and fills whatever room they leave.
view Paper() {
  <svg class="paper" height={chart_height} aria-hidden="true">
    top = y_of(sensible_height) - step_size / 2
    <rect class="band" y={top} width="100%" height={plot_bottom - top}/>
    for row in Row.all {
      <rect class="ruling" y={row.middle() - row_height / 2} width="100%" height="1"/>
    }
  </svg>
}

view Lines(first: Int, start: Day, days: [Day]) {
  live drawn = [start].list() + days

  <polyline class="theirs" points={line_through(first, @drawn.map(day => Int(day.their_height)))}/>
  <polyline class="ours" points={line_through(first, @drawn.map(day => Int(day.our_height)))}/>
}

view Today(number: Int, is_blank: Bool) {
  <g class="today" transform="translate({x_of(number)} 0)">
    <Backing/>
    if is_blank {
      <text class="date" y="12">{number}</text>
      <text class="unknown theirs" y={Row.theirs.middle()}>"?"</text>
    }
  </g>
}

view Backing() {
  <rect class="backing" x={-column_width / 2} width={column_width} height={chart_height}/>
}

view Column(entry: Entry) {
  Entry { number, day, prediction, sign, verdict, is_known_offense, .. } = entry

  <g class="day" data-day={number} data-sign={sign?.name} transform="translate({x_of(number)} 0)">
    <Events number={number} day={day} sign={sign}/>
    if is_known_offense { <circle class="offense" cy={Row.ours.middle()} r="10"/> }
    if prediction is some(predicted) {
      <g class={if predicted == day.theirs { "hit" } else { "miss" }}>
        <circle class="seal" cy={Row.predictions.middle()} r="9.5"/>
        <Mark row={:predictions} move={predicted}/>
      </g>
    }
    <text class="verdict {verdict.name}" y={Row.theory.middle()}>{tick(verdict)}</text>
  </g>
}

view PencilledColumn(prospect: Prospect) {
  live sign = prospect.sign()

  <g
    class="prospect"
    data-day={prospect.number}
    data-sign={@sign?.name}
    transform="translate({x_of(prospect.number)} 0)"
  >
    <Events number={prospect.number} day={prospect.day} sign={@sign}/>
  </g>
}

view Events(number: Int, day: Day, sign: Sign?) {
  <title>"Day {number}: {words.summary(day)}"</title>
  <Backing/>
  <text class="date" y="12">{number}</text>
  <circle class="point theirs" cy={y_of(day.their_height)} r="4.5"/>
  <circle class="point ours" cy={y_of(day.our_height)} r="2.8"/>
  if sign is some(seen) {
    <g transform="translate(0 {Row.signs.middle()})"><SignShape sign={seen}/></g>
  }
  <Mark row={:ours} move={day.ours}/>
  <Mark row={:theirs} move={day.theirs}/>
}

table tick(verdict: Verdict) -> Str {
  :fits        => "✓"
  :clashes     => "✗"
  :unexplained => "·"
}

view Mark(row: Row, move: Move) {
  <g transform="translate(0 {row.middle()})">
    <path class="mark {row.name}" data-move={move.name} d={shape(move)}/>
  </g>
}
