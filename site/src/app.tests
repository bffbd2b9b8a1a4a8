// The page as a whole.
import test_tabs { css, open_tab, wait }
import ./playing { open_after, open_at, play, text_of, write_theory }
import ./rules/career
import ./rules/helpers { winning_moves }

with test_tabs

test "a first visit deals a neighbor, and a reload doesn't reset the history" {
  tab = open_tab("/")
  expect tab.is_visible("Morning of day 1") and text_of(tab, ".heights") == "8 and 8"
  play(tab, "rl", predicted: "hh")
  news = text_of(tab, ".gazette")
  tab.reload()
  expect tab.is_visible("Morning of day 3") and text_of(tab, ".gazette") == news
}

// These seeds deal each of the ten habits.
test "the first mornings go as README.md shows, whichever neighbor is dealt" {
  set_time_limit(120s)
  tab = open_at(career.begin(Size(each(0..10))))
  mornings = [
    ("2", "l", "Day 1. We lowered to 7."),
    ("2", "h", "Day 2. We held at 7."),
    ("3", "r", "Day 3. We raised to 8."),
  ]

  for (prediction, order, news) in mornings {
    tab.press(prediction)
    tab.press(order)
    wait(1s)
    expect text_of(tab, ".gazette").starts_with("{news} Grumbold ")
  }

  play(tab, "hh", predicted: "hh")
  expect tab.count(css(".day[data-sign=bunting]")) > 0
}

test "random clicking breaks nothing" {
  set_time_limit(120s)
  open_after(each("", "hhhhh", winning_moves)).run_random_steps(80)
}

test "the page fits a phone, even with the longest clauses" {
  tab = open_after("rhl".repeat(10))
  tab.resize(360, 740)
  write_theory(tab)
  tab.type("Offense", "raise then lower, or lower then raise")
  tab.type("Habit", "lower if we just matched their move, else raise")
  expect not tab.overflows_horizontally(css("html"))
  tab.click("Ledger")
  expect not tab.overflows_horizontally(css("html"))
}
