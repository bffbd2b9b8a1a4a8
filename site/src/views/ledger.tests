import test_tabs { css, role }
import ../playing { open_after, play, text_of, write_theory }

with test_tabs

test "the ledger lists each day, newest first" {
  tab = open_after("llhr", misses: "x")
  tab.type("Habit", "copy our move of two days ago")
  tab.click("Ledger")
  expect tab.texts(css("tbody td")).chunks(9).map(cells => cells.join(" ")) == [
    "4 grudge held raised raised 7 7 raise unexplained",
    "3 anniversary lowered lowered held 6 6 lower unexplained",
    "2 nothing lowered lowered lowered 6 7 lower clashes",
    "1 nothing held held lowered 7 8 raise fits",
  ]
}

test "an empty ledger says so, and then follows the game" {
  tab = open_after("")
  tab.click("Ledger")
  expect tab.is_visible("No days yet.")
  play(tab, "r", predicted: "h")
  expect text_of(tab, "tbody td:first-child") == "1"
}

test "a filter shows what they did after each of our lowerings" {
  tab = open_after("llhrlh")
  tab.click("Ledger")
  tab.click("Filter by Our last move")
  tab.click(role(:checkbox, "lowered"))
  expect text_of(tab, "tbody td:first-child") == "6 | 3 | 2"
}

test "typing the first letter of a filter's choice doesn't spend a day" {
  tab = open_after("hhhhl")
  tab.click("Ledger")
  tab.click("Filter by They")
  expect tab.is_visible(role(:checkbox, "lowered"))
  tab.press("l")
  expect tab.is_visible("Morning of day 6")
}

test "the whole Theory column shows at 1280 by 800, and can be filtered" {
  tab = open_after("hhhhh")
  tab.resize(1280, 800)
  write_theory(tab)
  tab.type("Move on an anniversary", "raise")
  tab.click("Ledger")
  (ledger, theory) = (tab.bounding_box(css(".ledger")), tab.bounding_box(css("th", text: "Theory")))
  expect theory.x + theory.width <= ledger.x + ledger.width
  tab.click("Filter by Theory")
  tab.click(role(:checkbox, "clashes"))
  expect text_of(tab, "tbody td:first-child") == "3"
}
