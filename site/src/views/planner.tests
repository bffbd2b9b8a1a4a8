import test_tabs { BrowserTab, css, open_tab }
import ../playing { open_after, play, steal, text_of, write_theory }
import ../rules/helpers { moves }

with test_tabs

fn pencil_in(tab: BrowserTab, letters: Str) {
  for move in moves(letters) { tab.click("Pencil in {move.name}") }
}

fn first_pencilled(tab: BrowserTab) -> Text {
  number = tab.texts(css(".prospect .date")).first() else ""
  tab.attribute(css(".prospect[data-day='{number}'] .mark.ours"), "data-move") else ""
}

test "a plan needs a finished theory, and follows that theory and not the secret" {
  tab = open_after("l")
  expect tab.is_visible("Finish your theory to pencil in days ahead.")
  write_theory(tab)
  pencil_in(tab, "lhh")

  // They copy a lowering, lower for their anniversary, and raise for the grudge.
  expect text_of(tab, ".planner .note") == "In theory, 6 and 7 on day 4."
  expect tab.attribute(css(".sketch .ours"), "points") == "32,70 64,78 96,78 128,78"
  expect tab.attribute(css(".sketch .theirs"), "points") == "32,62 64,70 96,78 128,70"
  expect text_of(tab, ".prospect[data-sign=cloud] .date") == "4"
  tab.type("Move during a grudge", "hold")
  expect text_of(tab, ".planner .note") == "In theory, 6 and 6 on day 4."
  tab.click("Erase the last pencilled day")
  expect text_of(tab, ".prospect .date") == "2 | 3" and tab.is_visible("Morning of day 2")
}

test "a plan is used up as it's followed, and dropped when it isn't" {
  tab = open_after("hhhhh")
  write_theory(tab)
  pencil_in(tab, "lrh")
  play(tab, "l")
  expect text_of(tab, ".prospect .date") == "7 | 8" and first_pencilled(tab) == "raise"
  expect tab.count(css("[aria-label='Raise our pole'] .planned")) == 1
  play(tab, "l")
  expect tab.count(css(".prospect")) == 0 and tab.is_disabled("Erase the last pencilled day")
}

test "a plan outlasts a reload, is the same in every tab, and ends in all of them" {
  one = open_after("hhhhh")
  write_theory(one)
  pencil_in(one, "llh")
  one.reload()
  expect text_of(one, ".prospect .date") == "6 | 7 | 8"
  expect text_of(one, ".planner .note") == "In theory, 6 and 7 on day 8."

  other = open_tab("/")
  other.type("Length of a grudge", "3")
  for tab in [one, other] { expect text_of(tab, ".prospect .date") == "6 | 7 | 8" }
  play(other, "l")
  for tab in [one, other] {
    expect tab.is_visible("Morning of day 7") and text_of(tab, ".prospect .date") == "7 | 8"
  }

  play(one, "h")
  for tab in [one, other] {
    expect tab.count(css(".prospect")) == 0
    tab.reload()
    expect tab.is_visible("Morning of day 8") and tab.count(css(".prospect")) == 0
  }
}

test "a player who has stolen everything is shown a way down, and it works" {
  tab = open_after("rrrrrrrr")
  write_theory(tab)
  steal(tab, "anniversary")
  steal(tab, "grudge")
  expect not tab.is_visible("Ask the spy")
  steal(tab, "habit")
  tab.click("Ask the spy")
  expect text_of(tab, ".planner .note b") == "Sensible!"
  for _ in 0..tab.count(css(".prospect")) { play(tab, first_pencilled(tab).first_bytes(1)) }
  expect tab.is_visible("Peace with Grumbold") and tab.count(css(".prospect")) == 0
}

test "the spy shows no way down until the talks are open" {
  tab = open_after("hhhh")
  for article in ["anniversary", "grudge", "habit"] { steal(tab, article) }
  expect not tab.is_visible("Ask the spy")
  play(tab, "h", predicted: "h")
  expect tab.is_visible("Ask the spy")
}
