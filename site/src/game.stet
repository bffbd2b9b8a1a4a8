// The game in progress, which is saved after every change.
import storage
import widgets/dialog
import ./rules/briefing { Briefing }
import ./rules/career { Deed, Progress }
import ./rules/plan
import ./rules/poles { Move }
import ./rules/policy { Article, Offense }
import ./rules/posting { Posting }
import ./rules/survey { Survey }
import ./rules/temper { Temper }
import ./rules/theory { Filling }
import ./words { Question }

const longest_double_click = 500ms

// This is played only if nothing has been saved yet.
var fresh_career = career.begin(new_seed())

// Earlier versions of the page saved here. It's only read, and the next save carries it over.
live saved_earlier = storage.slot("career", @fresh_career)

// :unsent is the area that outlasts a killed browser. A prediction is for one morning, so it's
// dropped if another tab changes things.
live saved = storage.slot(
  "career",
  @saved_earlier.value,
  area: :unsent,
  shows_notice: false,
  on.outside_change: clear_desk(),
)

// The page warns of this itself, since the slot's own notice can be dismissed for good.
pub live is_unsaved = @saved.has_failed

pub live is_save_unreadable =
  @saved.is_unreadable or (@saved.found is none and @saved_earlier.is_unreadable)

// A posting holds its policy, so the views get one only once it's at peace. Until then they get its
// briefing.
live posting = @saved.value.current
pub live briefing = Briefing(@posting)
pub live treaty: Posting? = if @is_at_peace { @posting } else { none }
pub live treaties = @saved.value.treaties

// These include this neighbor's offense, so they wait for peace too.
pub live ruled_out: List<Offense> = if @is_at_peace { @saved.value.ruled_out() } else { [] }

live progress = @saved.value.progress()

pub live today = @briefing.days.size + 1
pub live are_talks_open = @briefing.are_talks_open
pub live is_at_peace = @briefing.is_at_peace

pub var prediction: Move? = none

// Whether the player has just tried to move without the prediction that's needed.
pub var was_reminded = false

pub live prospects = plan.rehearse(@briefing.pencilled, @briefing.theory, @briefing.days)

live todays_audience = @briefing.audiences.last_where(it => it.day == @today)

// The last resort is open only to a player who has nothing left to find out.
pub live can_ask_for_route = @are_talks_open and @briefing.stolen.size == Article.all.size

fn clear_desk() {
  @prediction = none
  @was_reminded = false
}

fn new_seed() -> Size { Random.below(1_000_000_000) }

// This goes to the newest save, which another tab may have changed since this one showed `shown`.
fn carry_out(deed: Deed, shown: Progress) { @saved.change(it => it.carry_out(deed, shown)) }

pub fn predict(move: Move) {
  @prediction = move
  @was_reminded = false
}

// A day can't be taken back, so a slip mustn't spend one. No day passes without a prediction while
// there's a streak to lose, and the second half of a double click is ignored.
pub action order(move: Move) {
  skip if running

  @was_reminded = @prediction is none and not @are_talks_open
  if @was_reminded { return }

  carry_out(:order(move, @prediction), @progress)
  @prediction = none
  await sleep(longest_double_click)
}

pub fn fill_in(filling: Filling) { carry_out(:fill_in(filling), @progress) }

pub fn pencil_in(move: Move) { carry_out(:pencil_in(move), @progress) }

pub fn erase() { carry_out(:erase, @progress) }

pub fn ask_for_route() {
  if not @can_ask_for_route { return }
  route = Survey(@posting.history.policy, @briefing.days).route()
    else panic("a policy was dealt that leaves no way down")
  carry_out(:pencil_route(route), @progress)
}

pub fn pencil_in_dare() {
  if @todays_audience?.reply is some(:dare(moves)) { carry_out(:pencil_route(moves), @progress) }
}

fn ask(question: Question) -> Bool {
  await dialog.confirm(question.title, detail: question.detail, accept: question.accept)
}

pub action send_spy(article: Article) {
  skip if running

  // Another tab may move on to the next border while the question is open.
  shown = @progress
  is_sure = await ask(words.spy_question(article))
  if is_sure { carry_out(:steal(article), shown) }
}

pub action present_theory() {
  skip if running

  // Another tab may change the morning or the theory while the question is open.
  shown = @progress
  whole = @briefing.theory.policy() else return
  is_sure = await ask(words.audience_question(@briefing.nation))
  if not is_sure { return }
  carry_out(:present(whole), shown)
  await next_draw()
  if @todays_audience is not none { Window.focus_match("main .reply", 0) }
}

pub action move_on(temper: Temper) {
  skip if running

  carry_out(:move_on(temper, new_seed()), @progress)
  clear_desk()
  await next_draw()
  Window.focus("morning")
}
