// The player's theory, as a policy with blanks to fill in.
import icons { Icon }
import ../clauses
import ../commands { is_for_playing }
import ../game
import ../rules/poles { Move }
import ../rules/policy { Article, Date, GrudgeLength, Habit, Offense, Reprisal, YearLength }
import ./audiences { Petition }

const year_lengths: List<YearLength> = [3, 4, 5]
const dates: List<Date> = [1, 2, 3, 4, 5]
const grudge_lengths: List<GrudgeLength> = [2, 3, 4]

live theory = game.briefing.theory

pub view Notebook() {
  <section class="notebook sheet" aria-label="Your theory">
    <header>
      <h2>"Your theory"</h2>
      <Score/>
    </header>
    <AnniversaryClause/>
    <GrudgeClause/>
    <HabitClause/>
    <Forecast/>
    <Petition/>
  </section>
}

view Score() {
  live verdicts = game.briefing.entries.map(entry => entry.verdict)
  live fitting = @verdicts.count(verdict => verdict == :fits)
  live clashing = @verdicts.count(verdict => verdict == :clashes)

  <p class="score" role="status">
    if not @verdicts.is_empty() and Article.all.any(article => @theory.is_checkable(article)) {
      <span class="fits">
        "Fits {@fitting.with_commas()} of {@verdicts.size.with_noun("day", "days")}"
      </span>
      if @clashing > 0 {
        <span class="clashes">", clashes with {@clashing.with_commas()}"</span>
      }
    }
  </p>
}

view AnniversaryClause() {
  <Clause article={:anniversary}>
    "Every "
    <Blank
      label="Days between anniversaries"
      choices={year_lengths}
      wording={clauses.number}
      chosen={@theory.year}
      on.choose={game.fill_in(:year(value))}
    />
    " days, including day "
    <Blank
      label="Day of an anniversary"
      choices={dates}
      wording={clauses.number}
      chosen={@theory.date}
      on.choose={game.fill_in(:date(value))}
    />
    ", they "
    <Blank
      label="Move on an anniversary"
      choices={Move.all}
      wording={clauses.celebration}
      chosen={@theory.celebration}
      on.choose={game.fill_in(:celebration(value))}
    />
  </Clause>
}

view GrudgeClause() {
  live caveat: Str? = if @theory.grudge_awaits_anniversary() {
    "This counts once the anniversary is filled in."
  } else {
    none
  }

  <Clause article={:grudge} caveat={@caveat}>
    "After we "
    <Blank
      label="Offense"
      choices={Offense.all}
      wording={clauses.offense}
      chosen={@theory.offense}
      on.choose={game.fill_in(:offense(value))}
    />
    <br/>
    "they "
    <Blank
      label="Move during a grudge"
      choices={Reprisal.all}
      wording={clauses.reprisal}
      chosen={@theory.reprisal}
      on.choose={game.fill_in(:reprisal(value))}
    />
    " for the next "
    <Blank
      label="Length of a grudge"
      choices={grudge_lengths}
      wording={clauses.number}
      chosen={@theory.length}
      on.choose={game.fill_in(:length(value))}
    />
    " days"
  </Clause>
}

view HabitClause() {
  <Clause article={:habit}>
    "Otherwise they "
    <Blank
      label="Habit"
      choices={Habit.all}
      wording={clauses.habit}
      chosen={@theory.habit}
      on.choose={game.fill_in(:habit(value))}
    />
  </Clause>
}

// One article, as the spy stole it or else as its blanks, which are the children.
view Clause(article: Article, caveat: Str? = none, children: view()) {
  <div
    id="clause-{article.name}"
    class="clause"
    class.finished={@theory.is_checkable(article)}
    tabindex="-1"
  >
    <h3>{clauses.heading(article)}</h3>
    if game.briefing.stolen.first_where(it => it.article() == article) is some(extract) {
      <span class="spy stolen">"Stolen"</span>
      <p class="quoted">{clauses.sentence(extract)}</p>
    } else {
      <SpyButton article={article}/>
      <KeyGuard on.leave={Window.focus("clause-{article.name}")}>children()</KeyGuard>
    }
    if caveat is some(text) { <small>{text}</small> }
  </div>
}

view SpyButton(article: Article) {
  <button
    class="spy link"
    aria-label="Spy on their {article.name}"
    on.click={game.send_spy(article)}
  >
    <Icon name={icons.binoculars}/>
    "Spy"
  </button>
}

// This is the other half of `hear` in app.stet, which doesn't play the game's keys from a blank. A
// closed blank would take one as the first letter of a choice, so this stops that, and shows the
// way back. An open list keeps its keys to itself, so they don't come here.
view KeyGuard(on.leave, children: view()) {
  var shows_way_back = false

  fn hear_in_blank(key: KeyEvent) {
    if key.key == "Escape" {
      on.leave()
    } else if is_for_playing(key) {
      key.prevent_default()
      @shows_way_back = true
      Window.scroll_into_view("way-back")
    }
  }

  <p on.keydown={hear_in_blank(event)} on.focusout={@shows_way_back = false}>children()</p>
  <div role="status">
    if @shows_way_back {
      <span id="way-back" class="way-back">
        "The game’s keys don’t play from a blank. Press Esc to get them back."
      </span>
    }
  </div>
}

view Blank<T: Equal + Copy + Owned>(
  label: Str,
  choices: [T],
  wording: fn(T) -> Text,
  chosen: T?,
  on.choose: T?,
) {
  live position = choices.find_where(choice => chosen == choice) else -1

  <select
    aria-label={label}
    class.unfilled={chosen is none}
    value={@position}
    on.change={on.choose(choices.get(value))}
  >
    <option value="-1">"…"</option>
    for i, choice in choices key i { <option value="{i}">{wording(choice)}</option> }
  </select>
}

view Forecast() {
  <p class="forecast">
    if @theory.answer(game.briefing.days) is some(answer) {
      "By its {answer.reason.name}, this theory says they’ll "
      <b>{answer.move.name}</b>
      " today."
    } else if Article.all.any(article => @theory.is_checkable(article)) {
      "This theory says nothing about today yet."
    } else {
      "They follow the first article that applies. Fill one in, and it’s checked against the chronicle."
    }
  </p>
}
