// Helpers for the page's tests, which open it at a saved game, play it and read it back.
import json
import test_tabs { BrowserTab, css, open_tab, wait }
import ./rules/career { Career }
import ./rules/helpers { career_of, moves, posting_after, touchy, winning_moves }
import ./rules/policy { Policy }
import ./rules/posting { Posting }
import ./rules/temper { Temper }
import ./rules/theory { Theory }
import ./words

pub fn saved_in(tab: BrowserTab) -> Career {
  json.decode<Career>(tab.stored(:unsent, "career") else "")
}

// Another tab saves this, and the tab hears of it at once.
pub fn save(tab: BrowserTab, career: Career) { tab.store(:unsent, "career", json.encode(career)) }

// Another tab saves this, and the tab doesn't hear of it in time.
pub fn save_unheard(tab: BrowserTab, career: Career) {
  tab.store(:unsent, "career", json.encode(career), is_heard: false)
}

pub fn open_at(career: Career) -> BrowserTab {
  tab = open_tab("/")
  save(tab, career)
  tab.reload()
  tab
}

// A career that has made this many treaties, and is now at this posting.
pub fn career_at(current: Posting, treaties: Size) -> Career {
  career_of(List.filled(treaties, posting_after(winning_moves)), current)
}

// Opens the page at the border that `posting_after` builds.
pub fn open_after(
  ours: Str,
  predicted: Str = "",
  secret: Policy = touchy,
  temper: Temper = :candid,
  theory: Theory = Theory {},
) -> BrowserTab {
  posting =
    posting_after(ours, predicted: predicted, secret: secret, temper: temper, theory: theory)
  open_at(Career(posting))
}

pub fn play(tab: BrowserTab, ours: Str, predicted: Str = "") {
  predictions = moves(predicted)
  for i, move in moves(ours) {
    if predictions.get(i) is some(prediction) { tab.click("Predict {prediction.name}") }
    tab.click("{words.order_name(move)} our pole")
    wait(1s)
  }
}

// Everything that's in quotation marks in the open dialog.
pub fn quotes_in_dialog(tab: BrowserTab) -> List<Text> {
  text_of(tab, "dialog").split_text("“").list()[1..].map(it => it.cut_text("”").0.text())
}

pub fn text_of(tab: BrowserTab, selector: Str) -> Text { tab.texts(css(selector)).join(" | ") }

// Expects all of the target to be inside a window of this size, with nothing over its middle.
pub fn expect_in_sight(tab: BrowserTab, target: Str, window: (Int, Int)) {
  box = tab.bounding_box(target)
  expect 0.0 <= box.x and box.x + box.width <= F64(window.0)
  expect 0.0 <= box.y and box.y + box.height <= F64(window.1)
  tab.point_at(target, box.width / 2.0, box.height / 2.0)
}

// Writes the anniversary of `touchy` in the notebook.
pub fn write_anniversary(tab: BrowserTab) {
  tab.type("Days between anniversaries", "4")
  tab.type("Day of an anniversary", "3")
  tab.type("Move on an anniversary", "lower")
}

// Writes all of `touchy` in the notebook.
pub fn write_theory(tab: BrowserTab) {
  write_anniversary(tab)
  tab.type("Offense", "lower two days running")
  tab.type("Move during a grudge", "raise")
  tab.type("Length of a grudge", "2")
  tab.type("Habit", "copy our last move")
}

pub fn pencil_in(tab: BrowserTab, letters: Str) {
  for move in moves(letters) { tab.click("Pencil in {move.name}") }
}

pub fn steal(tab: BrowserTab, article: Str) {
  tab.click("Spy on their {article}")
  tab.click("Send the spy")
}

pub fn present(tab: BrowserTab) {
  tab.click("Present your theory")
  tab.click("Go to the audience")
}
