// While play is unsaved, the page says so.
import random
import test_tabs { BrowserTab, css, open_tab, role, wait }
import ./playing {
  career_at, expect_in_sight, open_after, open_at, pencil_in, play, present, saved_in, steal,
  write_theory,
}
import ./rules/career { Career }
import ./rules/helpers { posting_after, winning_moves }
import ./rules/policy { Article }

with test_tabs

const warning = "Your game couldn’t be saved. A reload would lose the unsaved play."

fn is_warning(tab: BrowserTab) -> Bool { tab.screen().contains("be saved") }

// Does all that a player could to be rid of a warning.
fn try_dismissing(tab: BrowserTab) {
  if tab.is_visible("Dismiss") { tab.click("Dismiss") }
  tab.press("escape")
}

test "the warning stays in sight through eleven unsaved days, and goes once they're saved" {
  set_time_limit(120s)
  window = each((1280, 800), (390, 800))
  tab = open_after("")
  tab.resize(window.0, window.1)
  play(tab, "hhhhhhh", predicted: "hhlhhhl")
  expect not is_warning(tab)

  tab.set_storage_full(true)
  for _ in 0..11 {
    play(tab, "h")
    try_dismissing(tab)
    expect is_warning(tab)
    expect tab.texts(role(:alert)) == [warning] and tab.count(css("[role=alert] button")) == 0
    for distance in [500.0, -2000.0] {
      tab.scroll_by(css(".desk"), 0.0, distance)
      expect_in_sight(tab, role(:alert), window)
    }
  }

  tab.set_storage_full(false)
  play(tab, "h")
  expect not is_warning(tab)
  tab.reload()
  expect tab.is_visible("Morning of day 20")
}

type Step = order | write | pencil | erase | spy | audience | fill_storage | free_storage | dismiss

// A step that the page doesn't offer just now is left out. No order lowers, so there's no peace.
fn attempt(tab: BrowserTab, step: Step, pick: Int) {
  match step {
    :order => play(tab, ["r", "h"][pick % 2])
    :write => if tab.is_visible("Habit") {
      tab.type("Habit", ["copy our last move", "reverse our last move"][pick % 2])
    }
    :pencil => pencil_in(tab, "h")
    :erase => if tab.is_enabled("Erase the last pencilled day") {
      tab.click("Erase the last pencilled day")
    }
    :spy => {
      article = Article.all[pick % 3].name
      if tab.is_visible("Spy on their {article}") { steal(tab, article) }
    }
    :audience => if tab.is_enabled("Present your theory") { present(tab) }
    :fill_storage => tab.set_storage_full(true)
    :free_storage => tab.set_storage_full(false)
    :dismiss => try_dismissing(tab)
  }
}

// The other tab knows only what has been saved, so it shows what a reload would.
test "there's a warning exactly when a reload would lose something, whatever was played" {
  set_time_limit(120s)
  var rng = random.new(Size(each(1, 2, 3))), warned = 0
  tab = open_after("hhhhh")
  write_theory(tab)
  reloaded = open_tab("/")
  for _ in 0..50 {
    attempt(tab, Step.all[rng.below(Step.all.size)], rng.below(6))
    is_unsaved = tab.texts(css("main")) != reloaded.texts(css("main"))
    expect is_warning(tab) == is_unsaved and not is_warning(reloaded)
    if is_unsaved { warned += 1 }
  }

  expect 0 < warned < 50
}

test "the warning moves none of the desk's buttons, and covers no dialog or the end of the page" {
  set_time_limit(120s)
  window = each((1280, 800), (390, 800), (340, 660))
  tab = open_at(career_at(posting_after("hhhhh"), 1))
  tab.resize(window.0, window.1)
  buttons = tab.bounding_boxes(css(".desk button"))
  tab.set_storage_full(true)
  tab.press("h")
  bar = tab.bounding_box(role(:alert))
  expect tab.bounding_boxes(css(".desk button")) == buttons

  // A short window ends at the buttons, so they're scrolled clear.
  if window.1 < 800 { tab.scroll_by(css(".gazette"), 0.0, bar.height) }
  expect not tab.bounding_boxes(css(".desk button")).any(button => button.overlaps(bar))

  for opener in ["How to play", "Treaties", "Spy on their habit"] {
    tab.click(opener)
    wait(1s)
    expect_in_sight(tab, role(:alert), window)
    expect not tab.bounding_box(css("dialog")).overlaps(bar)
    tab.press("escape")
  }

  tab.scroll_by(css(".notebook"), 0.0, 2000.0)
  expect not tab.bounding_box(css("main")).overlaps(bar)
  expect_in_sight(tab, role(:alert), window)
}

test "peace and the next border are warned of too, and the keys still play" {
  tab = open_after(winning_moves[..8])
  tab.set_storage_full(true)
  play(tab, "l")
  expect tab.is_visible("Peace with Grumbold") and tab.texts(role(:alert)) == [warning]
  tab.click("On to the next border")
  tab.click("Candid")
  tab.press("2")
  tab.press("h")
  expect tab.is_visible("Morning of day 2") and tab.texts(role(:alert)) == [warning]
}

test "a tab with unsaved play doesn't save it over another tab's, and goes on warning" {
  (tab, other) = (open_after("hhhhh"), open_tab("/"))
  tab.set_storage_full(true)
  play(tab, "h")
  tab.set_storage_full(false)
  play(other, "rr", predicted: "hl")
  play(tab, "h")
  expect is_warning(tab) and not is_warning(other)
  expect saved_in(tab) == Career(posting_after("hhhhhrr"))
}
