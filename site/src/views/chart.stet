// The whole history as one strip, with a column for each day: the two heights, and then the moves.
import ../rules/poles { Day, Move, highest, sensible_height }
import ../rules/posting { Entry, Posting }
import ../rules/theory { Verdict }
import ../words
import ./symbols { SignShape, shape }

const column_width = 32
const row_height = 23
const step_size = 8
const plot_bottom = 126

table Row     | label: Str {
  signs       | "Seen"
  ours        | "We"
  theirs      | "They"
  predictions | "Predicted"
  theory      | "Theory"
}

const chart_height = plot_bottom + Row.all.size * row_height

// Day 0 is the state of things before the first morning.
fn x_of(day_number: Int) -> Int { day_number * column_width }

fn y_of(height: Int) -> Int { plot_bottom - height * step_size }

fn Row.middle(self) -> Int { plot_bottom + Int(self) * row_height + row_height / 2 }

fn line_through(days: [Day], height_of: fn(Day) -> Int) -> Text {
  List
    .filled_by(days.size + 1, n => "{x_of(n)},{y_of(height_of(poles.latest(days[..n])))}")
    .join(" ")
}

pub view Chart(id: HtmlName, posting: Posting) {
  live days = posting.history.days
  live is_over = posting.history.is_at_peace()
  live columns = @days.size + if @is_over { 0 } else { 1 }
  live width = x_of(@columns) + column_width / 2

  task keep_latest_in_view {
    restart on @width

    await next_draw()
    Window.scroll(id, @width, 0)
  }

  <div class="chart">
    <Labels/>
    <div class="strip" id={id} tabindex="0" role="group" aria-label="Chart of every day">
      <Paper/>
      <svg class="days" width={@width} height={chart_height} aria-hidden="true">
        <polyline class="line theirs" points={line_through(@days, day => day.their_height)}/>
        <polyline class="line ours" points={line_through(@days, day => day.our_height)}/>
        if not @is_over { <Today number={@columns}/> }
        for entry in posting.entries() { <Column entry={entry}/> }
      </svg>
      if @days.is_empty() {
        <p class="blank">"Every day will be written here, and none can be rubbed out."</p>
      }
    </div>
  </div>
}

view Labels() {
  <svg class="labels" width="72" height={chart_height} aria-hidden="true">
    <text x="64" y="12">"Day"</text>
    for height in [sensible_height, poles.starting_height, highest] {
      <text class="scale" x="64" y={y_of(height)}>{height}</text>
    }
    for row in Row.all {
      <text class={row.name} x="64" y={row.middle()}>{row.label}</text>
    }
  </svg>
}

// The ruling stays put behind the days, and fills whatever room they leave.
view Paper() {
  <svg class="paper" height={chart_height} aria-hidden="true">
    top = y_of(sensible_height) - step_size / 2
    <rect class="band" y={top} width="100%" height={plot_bottom - top}/>
    for row in Row.all {
      <rect class="ruling" y={row.middle() - row_height / 2} width="100%" height="1"/>
    }
  </svg>
}

view Today(number: Int) {
  <g class="today" transform="translate({x_of(number)} 0)">
    <Backing/>
    <text class="date" y="12">{number}</text>
    <text class="unknown theirs" y={Row.theirs.middle()}>"?"</text>
  </g>
}

view Backing() {
  <rect class="backing" x={-column_width / 2} width={column_width} height={chart_height}/>
}

view Column(entry: Entry) {
  Entry { number, day, prediction, sign, verdict, is_known_offense, .. } = entry

  <g class="day" data-day={number} data-sign={sign?.name} transform="translate({x_of(number)} 0)">
    <title>"Day {number}: {words.summary(day)}"</title>
    <Backing/>
    <text class="date" y="12">{number}</text>
    <circle class="point theirs" cy={y_of(day.their_height)} r="4.5"/>
    <circle class="point ours" cy={y_of(day.our_height)} r="2.8"/>
    if sign is some(seen) {
      <g transform="translate(0 {Row.signs.middle()})"><SignShape sign={seen}/></g>
    }
    if is_known_offense { <circle class="offense" cy={Row.ours.middle()} r="10"/> }
    <Mark row={:ours} move={day.ours}/>
    <Mark row={:theirs} move={day.theirs}/>
    if prediction is some(predicted) {
      <g class={if predicted == day.theirs { "hit" } else { "miss" }}>
        <circle class="seal" cy={Row.predictions.middle()} r="9.5"/>
        <Mark row={:predictions} move={predicted}/>
      </g>
    }
    <text class="verdict {verdict.name}" y={Row.theory.middle()}>{tick(verdict)}</text>
  </g>
}

table tick(verdict: Verdict) -> Str {
  :fits        => "✓"
  :clashes     => "✗"
  :unexplained => "·"
}

view Mark(row: Row, move: Move) {
  <g transform="translate(0 {row.middle()})">
    <path class="mark {row.name}" data-move={move.name} d={shape(move)}/>
  </g>
}
