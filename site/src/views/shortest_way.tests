import test_tabs { css }
import ../playing { open_after, saved_in, text_of }
import ../rules/helpers { fewest_moves, touchy }
import ../rules/survey { Survey }

with test_tabs

expect Survey(touchy, []).route()?.size == fewest_moves.size

test "the shortest way is a chart or a ledger of its own, at peace and under Treaties" {
  tab = open_after("lhlhlhll")
  within = each("main", ".archive")
  if within == ".archive" {
    tab.click("On to the next border")
    tab.click("Candid")
    expect not tab.is_visible("The shortest way")
    tab.click("Treaties")
  }

  saved = saved_in(tab)
  tab.click("The shortest way")
  expect text_of(tab, ".shortest > p")
    == "This isn’t the real history. It’s how someone who knew the policy could have made peace "
      + "with Grumbold in 7 days."
  expect text_of(tab, ".shortest .day .date") == "1 | 2 | 3 | 4 | 5 | 6 | 7"
  tab.click(css(".shortest [role=tab]", text: "Ledger"))
  expect tab.texts(css(".shortest tbody tr")) == [
    "7 anniversary lowered lowered lowered 3 3 lower gave offense fits",
    "6 nothing lowered lowered lowered 4 4 lower gave offense fits",
    "5 nothing held held lowered 5 5 hold none fits",
    "4 nothing lowered lowered held 6 5 lower none fits",
    "3 anniversary held lowered lowered 6 6 lower none fits",
    "2 nothing lowered lowered held 7 7 lower none fits",
    "1 nothing held held lowered 7 8 hold none fits",
  ]

  // Closing it leaves Treaties open, and the real chronicle as it was.
  if each(true, false) { tab.press("escape") } else { tab.click(css(".shortest > header button")) }
  expect tab.count(css(".shortest")) == 0 and tab.count(css("{within} .day")) == 8
  expect saved_in(tab) == saved
}
