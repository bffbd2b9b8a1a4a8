import json
import test_tabs { css }
import ../playing { open_after, play, text_of }
import ../rules/career { Career }
import ../rules/helpers { spell, winning_moves }

with test_tabs

test "every finished history can be read again, after any later one" {
  tab = open_after(winning_moves, misses: "xx")
  expect not tab.is_visible("Treaties")
  tab.click("On to the next border")
  tab.click("Inscrutable")

  // This plays the neighbor that was really dealt, by the solution that came with it.
  career = json.decode<Career>(tab.stored(:unsent, "career") else "")
  solution = career.current.solution.days
  (ours, theirs) = (solution.map(day => day.ours), solution.map(day => day.theirs))
  play(tab, spell(ours), predicted: spell(theirs))
  expect tab.is_visible("Peace with Upper Snood")
  tab.click("On to the next border")
  tab.click("Candid")
  tab.reload()

  tab.click("Treaties")
  days = solution.size
  expect tab.is_visible("Peace with inscrutable Upper Snood")
  expect text_of(tab, ".terms dd") == "{days} | {days} | {days} of {days} | 0 | 0"
  tab.click("1. Grumbold")
  expect text_of(tab, ".terms dd") == "9 | 7 | 7 of 9 | 0 | 0"
  expect tab.count(css(".archive .day")) == 9
  tab.click("Close")
  expect tab.is_visible("Predict Vexilia’s sealed order.")
}
