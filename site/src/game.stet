// The game in progress, which is saved after every change.
import storage
import widgets/dialog
import ./rules/career
import ./rules/poles { Move }
import ./rules/policy { Article }
import ./rules/temper { Temper }
import ./rules/theory { Theory }

// This is played only if nothing has been saved yet.
var fresh_career = career.begin(new_seed())

// A prediction is about one morning, so it's dropped if another tab has moved on.
live saved = storage.slot("career", @fresh_career, on.outside_change: @prediction = none)

pub live treaties = @saved.value.treaties
pub live posting = @saved.value.current
pub live history = @posting.history
pub live today = @history.days.size + 1
pub live are_talks_open = @history.are_talks_open()
pub live is_at_peace = @history.is_at_peace()

pub var prediction: Move? = none

// Whether the player has just tried to move without the prediction that's needed.
pub var was_reminded = false

fn new_seed() -> Size { Random.below(1_000_000_000) }

pub fn predict(move: Move) {
  @prediction = move
  @was_reminded = false
}

// A day can't be taken back, so a slip mustn't spend one. No day passes without a prediction while
// there's a streak to lose, and the second half of a double click is ignored.
pub action order(move: Move) {
  skip if running

  @was_reminded = @prediction is none and not @are_talks_open
  if @was_reminded { return }
  predicted = @prediction
  @saved.change(it => it.play(move, predicted))
  @prediction = none
  await sleep(400ms)
}

pub fn revise(theory: Theory) { @saved.change(it => it.revise(theory)) }

pub action send_spy(article: Article) {
  skip if running

  border = @treaties.size
  is_sure = await dialog.confirm(
    "Send a spy for their {article.name}?",
    detail: "You’ll learn that article exactly, but the treaty will record that you stole it.",
    accept: "Send the spy",
  )

  // Another tab may have moved on to the next border while the question was open.
  if is_sure {
    @saved.change(it => if it.treaties.size == border { it.steal(article) })
  }
}

pub action move_on(temper: Temper) {
  skip if running

  seed = new_seed()
  @saved.change(it => it.move_on(temper, seed))
  await next_draw()
  Window.focus("morning")
}
