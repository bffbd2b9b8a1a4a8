// The view across the border, as the latest day left it.
import ../rules/nations
import ../rules/poles { sensible_height }
import ../rules/briefing { Briefing }
import ./flagpole { Flag, Flagmaster, Flagpole, HomeFlag, level_of }
import ./landscape { Barrier, Goose, Hills, Rainbow, Sky }
import ./palaces { Castle, Mood, TownHall }

fn mood_of(briefing: Briefing) -> Mood {
  if briefing.is_at_peace { return :glad }
  match briefing.entries.last()?.sign {
    some(:bunting) => :festive
    some(:cloud) => :cross
    none => if briefing.openness == :candid { :calm } else { :unreadable }
  }
}

pub view Scene(briefing: Briefing) {
  live now = poles.latest(briefing.days)
  live is_at_peace = briefing.is_at_peace

  <svg
    class="scene"
    viewBox="0 14 860 392"
    role="img"
    aria-label="Our pole stands at {@now.our_height}, and theirs at {@now.their_height}."
  >
    <Sky day_number={briefing.days.size}/>
    if @is_at_peace { <Rainbow/> }
    <Hills/>
    <Gauge/>
    <g transform="translate(112 360)"><TownHall/></g>
    <g transform="translate(750 360)">
      <Castle nation={briefing.nation} mood={mood_of(briefing)}/>
    </g>
    <g class="ours" transform="translate(295 0)">
      <Flagpole height={@now.our_height}><HomeFlag/></Flagpole>
      <g transform="translate(-36 368)"><Flagmaster holds_order={false}/></g>
    </g>
    <g class="theirs" transform="translate(545 0)">
      <Flagpole height={@now.their_height}><Flag nation={briefing.nation}/></Flagpole>
      <g transform="translate(-52 368)"><Flagmaster holds_order={not @is_at_peace}/></g>
    </g>
    <Barrier is_open={@is_at_peace}/>
    <Goose/>
    <text class="country" x="215" y="398">{nations.home}</text>
    <text class="country" x="645" y="398">{briefing.nation.title}</text>
  </svg>
}

view Gauge() {
  for height in sensible_height + 1..=poles.highest {
    <path class="level" d="M 295 {level_of(height)} H 545"/>
  }
  <path class="sensible" d="M 250 {level_of(sensible_height)} H 620"/>
  <text class="sensible-label" x="450" y={level_of(sensible_height) - 6}>"a sensible height"</text>
}
