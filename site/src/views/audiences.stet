// Asking for an audience with the neighbor's ruler, and the list of those that have been held.
import ../clauses
import ../game
import ../rules/audience { Audience }
import ../rules/briefing { Briefing }
import ../rules/nations { Nation }
import ../rules/policy { Article }
import ../rules/treaty { needs_explaining }
import ../words

pub view Petition() {
  live obstacle = game.briefing.obstacle()

  <div class="petition">
    <button
      disabled={@obstacle is not none}
      aria-describedby="reception"
      on.click={game.present_theory()}
    >
      "Present your theory"
    </button>
    <p id="reception">{words.reception(@obstacle, game.briefing.nation)}</p>
  </div>
}

// The newest comes first.
pub view Audiences(briefing: Briefing) {
  if not briefing.audiences.is_empty() {
    <section class="audiences sheet">
      <h2>"Audiences with {briefing.nation.ruler}"</h2>
      <ol>
        for audience in briefing.audiences.reversed() {
          <Minutes
            audience={audience}
            nation={briefing.nation}
            is_today={audience.day == briefing.days.size + 1}
            is_explained={needs_explaining(audience, briefing)}
          />
        }
      </ol>
    </section>
  }
}

view Minutes(audience: Audience, nation: Nation, is_today: Bool, is_explained: Bool) {
  <li class.confirmed={audience.reply == :confirmed}>
    <h3>"Day {audience.day}"</h3>
    <div class="presented">
      for article in Article.all {
        <p>{clauses.sentence(audience.theory.extract(article))}</p>
      }
    </div>
    <div class="reply" tabindex="-1">
      <p class="manner">{words.manner(nation, audience.reply)}</p>
      <p class="ruling">{words.ruling(audience)}</p>
      if is_explained {
        <p class="explanation">
          "The chronicle marks ✗ against this theory, but it got every move right, and missed only "
          "signs that this neighbor hid."
        </p>
      }
      if is_today and audience.reply is :dare(moves) and not moves.is_empty() {
        <button on.click={game.pencil_in_dare()}>"Pencil in the dare"</button>
      }
    </div>
  </li>
}
