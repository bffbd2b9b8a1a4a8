// The flagmaster's desk, where each morning is played.
import ../game
import ../rules/history { streak_needed }
import ../rules/poles { Move, sensible_height }
import ../words
import ./symbols { Arrow }

pub view Desk() {
  <section class="desk sheet" aria-label="Your desk">
    <h2 id="morning" tabindex="-1">"Morning of day {game.today}"</h2>
    <Goals/>
    <Prediction/>
    <Order/>
  </section>
}

view Goals() {
  live streak = if game.are_talks_open { streak_needed } else { game.briefing.streak }
  live now = poles.latest(game.briefing.days)

  <ol class="goals">
    <li class.done={game.are_talks_open}>
      <span>
        if game.are_talks_open { "Peace talks are open!" } else { "Predict five in a row" }
      </span>
      <span class="seals" role="img" aria-label="{@streak} of {streak_needed}">
        for i in 0..streak_needed { <span class="seal" class.earned={i < @streak}></span> }
      </span>
    </li>
    <li class.done={@now.is_sensible()} class.waiting={not game.are_talks_open}>
      <span>"Get both poles to {sensible_height} or lower"</span>
      <span class="heights">
        <b class="ours">{@now.our_height}</b>
        " and "
        <b class="theirs">{@now.their_height}</b>
      </span>
    </li>
  </ol>
}

view Prediction() {
  <fieldset class="choices theirs" class.reminded={game.was_reminded}>
    <legend>
      "Predict {game.briefing.nation.title}’s sealed order."
      if game.are_talks_open { <small>" Optional"</small> }
    </legend>
    for move in Move.all {
      <button
        aria-label="Predict {move.name}"
        aria-pressed={game.prediction == move}
        on.click={game.predict(move)}
      >
        <Arrow move={move}/>
        {words.order_name(move)}
      </button>
    }
  </fieldset>
}

view Order() {
  live is_ready = game.prediction is not none or game.are_talks_open

  <fieldset class="choices ours" class.ready={@is_ready}>
    <legend>"Then give ours, which ends the day."</legend>
    for move in Move.all {
      <button aria-label="{words.order_name(move)} our pole" on.click={game.order(move)}>
        <Arrow move={move}/>
        {words.order_name(move)}
        if game.prospects.first()?.day.ours == move { <span class="planned">"planned"</span> }
      </button>
    }
  </fieldset>
  <p class="outcome" role="status"><Outcome/></p>
}

view Outcome() {
  if game.was_reminded {
    <span class="wrong">"Make a prediction first. A guess will do."</span>
  } else if game.briefing.entries.last() is some(entry) and entry.prediction is some(predicted) {
    if predicted == entry.day.theirs {
      <span class="right">
        "Right! They {words.past_tense(entry.day.theirs)}, as you predicted."
      </span>
    } else {
      <span class="wrong">
        "You predicted {predicted.name}, but they {words.past_tense(entry.day.theirs)}."
      </span>
    }
  }
}
