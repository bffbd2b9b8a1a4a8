// The controls for pencilling in days ahead.
import icons { Icon }
import ../game
import ../rules/poles { Move }
import ./symbols { Arrow }

pub view Planner() {
  <div class="planner ours" role="group" aria-label="Plan ahead">
    if game.briefing.theory.policy() is none {
      <span class="note">"Finish your theory to pencil in days ahead."</span>
    } else {
      <span>"Pencil in"</span>
      for move in Move.all {
        <button aria-label="Pencil in {move.name}" on.click={game.pencil_in(move)}>
          <Arrow move={move}/>
        </button>
      }
      <button
        aria-label="Erase the last pencilled day"
        disabled={game.prospects.is_empty()}
        on.click={game.erase()}
      >
        <Icon name={icons.eraser}/>
      </button>
      if game.can_ask_for_route {
        <button on.click={game.ask_for_route()}>"Ask the spy"</button>
      }
      <span class="note" role="status"><Destination/></span>
    }
  </div>
}

view Destination() {
  if game.prospects.last() is some(last) {
    "In theory, {last.day.our_height} and {last.day.their_height} on day {last.number}."
    if last.day.is_sensible() { <b>" Sensible!"</b> }
  }
}
