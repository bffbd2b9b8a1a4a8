// Saves that are old, saves that are damaged, and play that can't be saved.
import json
import random
import test_tabs { BrowserTab, TabStorageArea, css, open_blank_tab, open_tab, role, wait }
import ./clauses
import ./playing {
  career_at, expect_in_sight, open_after, open_at, pencil_in, play, present, quotes_in_dialog,
  saved_in, steal, text_of, write_theory,
}
import ./rules/career { Career }
import ./rules/helpers {
  aloof, at_next_treaty, peace_with_aloof, peace_with_prickly, posting_after, spell, winning_moves,
}
import ./rules/policy { Article, Offense }

with test_tabs

const unreadable_warning =
  "Your saved game couldn’t be read, so this isn’t where you left off. Playing on will replace it."

test "a game that an earlier version saved goes on where it left off" {
  tab = open_blank_tab()
  tab.store(:local, "career", json.encode(Career(posting_after("hhhhh"))))
  tab.visit("/")
  expect tab.is_visible("Morning of day 6")
  play(tab, "r", predicted: "h")
  tab.reload()
  expect tab.is_visible("Morning of day 7") and saved_in(tab) == Career(posting_after("hhhhhr"))
}

// The page wrote this before it saved plans.
const career_without_plans: Str = embed "golden/career_without_plans.json"

test "a career that was saved before plans were opens as it was, with no plan" {
  tab = open_tab("/")
  tab.store(each(TabStorageArea.unsent, TabStorageArea.local), "career", career_without_plans)
  tab.reload()
  expect tab.is_visible("Morning of day 6") and text_of(tab, ".heights") == "8 and 7"
  expect tab.is_visible("Predict Upper Snood’s sealed order. Optional")
  expect text_of(tab, ".score") == "Fits 5 of 5 days" and tab.count(css(".finished")) == 3
  expect tab.count(css(".prospect")) == 0 and not tab.is_visible(unreadable_warning)
  tab.click("Treaties")
  expect tab.is_visible("Peace with candid Grumbold")
  expect text_of(tab, ".terms dd") == "7 | 9 | 7 of 7 | 1 | 0"
  expect text_of(tab, ".likeness")
    == "Yours was unfinished. | Yours was unfinished. | This article was stolen."
  expect text_of(tab, ".honor").starts_with("You are awarded a firm handshake")
}

// The page wrote this before there were audiences.
const career_without_audiences: Str = embed "golden/career_without_audiences.json"

test "a career that was saved before audiences were opens as it was, with its honors" {
  tab = open_tab("/")
  tab.store(each(TabStorageArea.unsent, TabStorageArea.local), "career", career_without_audiences)
  tab.reload()
  expect tab.is_visible("Morning of day 6") and not tab.is_visible(unreadable_warning)
  expect text_of(tab, ".score") == "Fits 5 of 5 days" and text_of(tab, ".prospect .date") == "6 | 7"
  present(tab)
  expect text_of(tab, ".reply .ruling").starts_with("Confirmed.")
  tab.click("Treaties")
  expect text_of(tab, ".terms dd") == "8 | 7 | 8 of 8 | 0 | 0"
  expect text_of(tab, ".honor").contains("the Order of the Modest Flag")
  expect tab.count(css(".archive .audiences")) == 0
}

// This was written before offenses had to be fresh, and both of its neighbors have the same one.
const career_with_repeated_offense: Str = embed "golden/career_with_repeated_offense.json"

test "a career that was saved with a repeated offense opens as it was, with its policies" {
  tab = open_tab("/")
  area = each(TabStorageArea.unsent, TabStorageArea.local)
  tab.store(area, "career", career_with_repeated_offense)
  tab.reload()
  expect tab.is_visible("Morning of day 6") and text_of(tab, ".heights") == "8 and 9"
  expect not tab.is_visible(unreadable_warning)
  expect tab.texts(css("[aria-label=Offense] option"))
    == ["…".text()] + Offense.all.map(clauses.offense)

  tab.click("How to play")
  expect not ["fresh grievance", "ruled out"].any(it => tab.screen().contains(it))
  tab.click("Close")

  rest = peace_with_aloof().history.days[5..]
  play(tab, spell(rest.map(day => day.ours)), predicted: spell(rest.map(day => day.theirs)))
  expect tab.is_visible("Peace with Upper Snood") and tab.count(css(".day")) == 18
  expect saved_in(tab).treaties == [peace_with_prickly()]
  expect saved_in(tab).current.history.policy == aloof

  tab.click("On to the next border")
  expect quotes_in_dialog(tab) == ["make the same move as them that day"]
  tab.click("Candid")
  expect saved_in(tab).current.history.policy.grudge.offense != :mimicry
}

test "a damaged save gives a new game, and says so until that's been played" {
  tab = open_after("rr")
  expect not tab.is_visible(unreadable_warning)
  tab.store(:unsent, "career", "oops")
  tab.reload()
  expect tab.is_visible("Morning of day 1") and tab.is_visible(unreadable_warning)
  play(tab, "r", predicted: "h")
  expect tab.is_visible("Morning of day 2") and not tab.is_visible(unreadable_warning)
  expect tab.stored(:unsent, "career.unread") == "oops"
}

test "a damaged save gives the game that an earlier version left, if there is one" {
  tab = open_tab("/")
  tab.store(:local, "career", json.encode(Career(posting_after("hhhhh"))))
  tab.store(:unsent, "career", "oops")
  tab.reload()
  expect tab.is_visible("Morning of day 6") and tab.is_visible(unreadable_warning)
  play(tab, "h", predicted: "h")
  tab.reload()
  expect tab.is_visible("Morning of day 7") and not tab.is_visible(unreadable_warning)
}

test "whatever is wrong with a save, and wherever it's kept, the player is told" {
  whole = json.encode(at_next_treaty())
  text = each(
    whole,
    "",
    whole.first_bytes(whole.size / 2),
    whole.replace(`"our_height":7`, `"our_height":6`),
    whole.replace("copycat", "from_a_later_version"),
    whole.replace(`"predictions":[`, `"predictions":[null,`),
  )

  tab = open_tab("/")
  tab.store(each(TabStorageArea.unsent, TabStorageArea.local), "career", text)
  tab.reload()
  expect tab.is_visible("Peace with Upper Snood") == (text == whole)
  expect tab.is_visible(unreadable_warning) == (text != whole)

  // Whichever game is showing can be saved, and then there's nothing more to warn of.
  if text != whole { play(tab, "r", predicted: "h") }
  tab.reload()
  expect not tab.is_visible(unreadable_warning)
}

const unsaved_warning = "Your game couldn’t be saved. A reload would lose the unsaved play."

fn is_warning(tab: BrowserTab) -> Bool { tab.screen().contains("be saved") }

// Does all that a player could to be rid of a warning.
fn try_dismissing(tab: BrowserTab) {
  if tab.is_visible("Dismiss") { tab.click("Dismiss") }
  tab.press("escape")
}

test "the warning stays in sight through eleven unsaved days, and goes once they're saved" {
  set_time_limit(120s)
  window = each((1280, 800), (390, 800))
  tab = open_after("")
  tab.resize(window.0, window.1)
  play(tab, "hhhhhhh", predicted: "hhlhhhl")
  expect not is_warning(tab)

  tab.set_storage_full(true)
  for _ in 0..11 {
    play(tab, "h")
    try_dismissing(tab)
    expect is_warning(tab)
    expect tab.texts(role(:alert)) == [unsaved_warning]
      and tab.count(css("[role=alert] button")) == 0
    for distance in [500.0, -2000.0] {
      tab.scroll_by(css(".desk"), 0.0, distance)
      expect_in_sight(tab, role(:alert), window)
    }
  }

  tab.set_storage_full(false)
  play(tab, "h")
  expect not is_warning(tab)
  tab.reload()
  expect tab.is_visible("Morning of day 20")
}

type Step = order | write | pencil | erase | spy | audience | fill_storage | free_storage | dismiss

// A step that the page doesn't offer just now is left out. No order lowers, so there's no peace.
fn attempt(tab: BrowserTab, step: Step, pick: Int) {
  match step {
    :order => play(tab, ["r", "h"][pick % 2])
    :write => if tab.is_visible("Habit") {
      tab.type("Habit", ["copy our last move", "reverse our last move"][pick % 2])
    }
    :pencil => pencil_in(tab, "h")
    :erase => if tab.is_enabled("Erase the last pencilled day") {
      tab.click("Erase the last pencilled day")
    }
    :spy => {
      article = Article.all[pick % 3].name
      if tab.is_visible("Spy on their {article}") { steal(tab, article) }
    }
    :audience => if tab.is_enabled("Present your theory") { present(tab) }
    :fill_storage => tab.set_storage_full(true)
    :free_storage => tab.set_storage_full(false)
    :dismiss => try_dismissing(tab)
  }
}

// The other tab knows only what has been saved, so it shows what a reload would.
test "there's a warning exactly when a reload would lose something, whatever was played" {
  set_time_limit(120s)
  var rng = random.new(Size(each(1, 2, 3))), warned = 0
  tab = open_after("hhhhh")
  write_theory(tab)
  reloaded = open_tab("/")
  for _ in 0..50 {
    attempt(tab, Step.all[rng.below(Step.all.size)], rng.below(6))
    is_unsaved = tab.texts(css("main")) != reloaded.texts(css("main"))
    expect is_warning(tab) == is_unsaved and not is_warning(reloaded)
    if is_unsaved { warned += 1 }
  }

  expect 0 < warned < 50
}

test "the warning moves none of the desk's buttons, and covers no dialog or the end of the page" {
  set_time_limit(120s)
  window = each((1280, 800), (390, 800), (340, 660))
  tab = open_at(career_at(posting_after("hhhhh"), 1))
  tab.resize(window.0, window.1)
  buttons = tab.bounding_boxes(css(".desk button"))
  tab.set_storage_full(true)
  tab.press("h")
  bar = tab.bounding_box(role(:alert))
  expect tab.bounding_boxes(css(".desk button")) == buttons

  // A short window ends at the buttons, so they're scrolled clear.
  if window.1 < 800 { tab.scroll_by(css(".gazette"), 0.0, bar.height) }
  expect not tab.bounding_boxes(css(".desk button")).any(button => button.overlaps(bar))

  for opener in ["How to play", "Treaties", "Spy on their habit"] {
    tab.click(opener)
    wait(1s)
    expect_in_sight(tab, role(:alert), window)
    expect not tab.bounding_box(css("dialog")).overlaps(bar)
    tab.press("escape")
  }

  tab.scroll_by(css(".notebook"), 0.0, 2000.0)
  expect not tab.bounding_box(css("main")).overlaps(bar)
  expect_in_sight(tab, role(:alert), window)
}

test "peace and the next border are warned of too, and the keys still play" {
  tab = open_after(winning_moves[..8])
  tab.set_storage_full(true)
  play(tab, "l")
  expect tab.is_visible("Peace with Grumbold") and tab.texts(role(:alert)) == [unsaved_warning]
  tab.click("On to the next border")
  tab.click("Candid")
  tab.press("2")
  tab.press("h")
  expect tab.is_visible("Morning of day 2") and tab.texts(role(:alert)) == [unsaved_warning]
}

test "a tab with unsaved play doesn't save it over another tab's, and goes on warning" {
  (tab, other) = (open_after("hhhhh"), open_tab("/"))
  tab.set_storage_full(true)
  play(tab, "h")
  tab.set_storage_full(false)
  play(other, "rr", predicted: "hl")
  play(tab, "h")
  expect is_warning(tab) and not is_warning(other)
  expect saved_in(tab) == Career(posting_after("hhhhhrr"))
}
