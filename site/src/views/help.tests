import test_tabs { css }
import ../playing { open_after }

with test_tabs

test "the help states how long a grudge can last" {
  tab = open_after("")
  expect tab.is_visible("II. The grudge (each 4 days at most)")
  tab.click("How to play")
  expect tab.has_text(css("dialog"), "They take it badly for 2 to 4 days")
  tab.click("Close")
  expect tab.count(css("dialog")) == 0
}

test "the help explains audiences" {
  tab = open_after("")
  tab.click("How to play")
  expect tab.has_text(css("dialog"), "There’s one audience a morning at most")
  expect tab.has_text(css("dialog"), "Otherwise you get a dare: the fewest moves")
}
