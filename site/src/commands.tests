// The game's keys. What they do in a blank is tested in views/notebook.tests.
import test_tabs { css, wait }
import ./playing { open_after, open_at, saved_in, text_of }
import ./rules/helpers { at_next_border, winning_moves }

with test_tabs

test "a morning can be played from the keyboard, but not from inside a dialog or a blank" {
  tab = open_after("")
  tab.press("2")
  tab.press("l")
  wait(1s)
  expect text_of(tab, ".heights") == "7 and 8" and tab.count(css(".seal.earned")) == 1
  tab.press("3")
  tab.press("?")
  tab.press("r")
  tab.press("escape")
  tab.press_in("Move on an anniversary", "r")
  expect tab.is_visible("Morning of day 2")
}

test "a key that's pressed at the treaty doesn't reach the next border" {
  tab = open_after(winning_moves)
  tab.press("r")
  tab.press("1")
  expect tab.count(css(".day")) == 9
  tab.click("On to the next border")
  tab.click("Candid")
  expect tab.is_visible("Morning of day 1") and tab.count(css("[aria-pressed=true]")) == 0
}

test "a key that's held down spends one day" {
  tab = open_after("hhhhh")
  tab.key_down("r")
  wait(1s)
  tab.key_repeat("r")
  tab.key_up("r")
  expect tab.is_visible("Morning of day 7")
}

test "no key plays a morning from anything that's open over the page, and each does once it's shut" {
  set_time_limit(120s)
  var career = at_next_border()
  career.carry_out(:order(:hold, :hold), career.progress())
  tab = open_at(career)
  tab.click("Ledger")
  opener = each(
    "How to play",
    "Treaties",
    "Spy on their habit",
    "Filter by Seen",
    "Filter by Our last move",
    "Filter by They",
    "Filter by Theory",
  )

  tab.click("Predict hold")
  tab.click(opener)
  for key in ["1", "2", "3", "r", "h", "l"] { tab.press(key) }
  tab.press("escape")
  expect saved_in(tab) == career and text_of(tab, "[aria-pressed=true]") == "Hold"
  tab.press("r")
  expect tab.is_visible("Morning of day 3")
}
