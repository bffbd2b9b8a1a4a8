// Tabs share one game, and one that's behind mustn't spoil it. What that means for a plan, an
// audience or a treaty is tested beside its view.
import test_tabs { css, open_tab, wait }
import ./playing { open_after, play, save_unheard, saved_in }
import ./rules/career { Career }
import ./rules/helpers { at_next_border, at_next_treaty, posting_after, winning_moves }
import ./rules/theory { Theory }

with test_tabs

test "two tabs share one history, and a prediction doesn't carry over to another morning" {
  one = open_after("")
  other = open_tab("/")
  other.click("Predict lower")
  play(one, "r", predicted: "h")
  expect other.is_visible("Morning of day 2") and other.count(css("[aria-pressed=true]")) == 0
  play(other, "h", predicted: "r")
  expect one.is_visible("Morning of day 3") and one.count(css(".seal.earned")) == 2
}

test "an order from a tab that's behind doesn't spend a morning that it never showed" {
  tab = open_after("hhhhh")
  newer = each(Career(posting_after("hhhhhr")), at_next_border())
  save_unheard(tab, newer)
  play(tab, "l", predicted: each("", "h"))
  expect saved_in(tab) == newer
  expect tab.is_visible("Morning of day {newer.current.history.days.size + 1}")
}

test "an order for day 1 of an old border doesn't spend day 1 of the next" {
  tab = open_after("")
  save_unheard(tab, at_next_border())
  play(tab, "l", predicted: "h")
  expect saved_in(tab) == at_next_border()
}

test "a theory from a tab that's behind isn't written at another border" {
  tab = open_after("hh")
  save_unheard(tab, at_next_border())
  tab.type("Habit", "copy our last move")
  expect saved_in(tab).current.theory == Theory {}
}

test "a tab that's behind doesn't choose the temper of a neighbor that it never named" {
  tab = open_after(winning_moves)
  tab.click("On to the next border")
  expect tab.is_visible("Trouble with Upper Snood")
  save_unheard(tab, at_next_treaty())
  tab.click("Inscrutable")
  expect saved_in(tab).treaties.size == 1 and saved_in(tab) == at_next_treaty()
  expect tab.is_visible("Peace with Upper Snood") and tab.count(css("dialog")) == 0
}

test "a tab that's behind doesn't rub out what another has written in the notebook" {
  tab = open_after("hh")
  newer = posting_after("hh", theory: Theory { year: 4, date: 3, celebration: :lower })
  save_unheard(tab, Career(newer))
  tab.type("Habit", "copy our last move")
  expect saved_in(tab).current.theory
    == Theory { year: 4, date: 3, celebration: :lower, habit: :copycat }
}

test "a choice in the notebook changes its own blank, whatever the others hold by then" {
  rewritten = Theory {
    year: 3,
    date: 1,
    celebration: :raise,
    offense: :looming,
    reprisal: :spite,
    length: 4,
    habit: :trend,
  }

  newer = each(Theory {}, rewritten)
  (blank, choice, expected) = each(
    ("Days between anniversaries", "4", Theory { ..newer, year: 4 }),
    ("Day of an anniversary", "3", Theory { ..newer, date: 3 }),
    ("Move on an anniversary", "lower", Theory { ..newer, celebration: :lower }),
    ("Offense", "raise", Theory { ..newer, offense: :raising }),
    ("Move during a grudge", "hold", Theory { ..newer, reprisal: :sulk }),
    ("Length of a grudge", "2", Theory { ..newer, length: 2 }),
    ("Habit", "copy our last move", Theory { ..newer, habit: :copycat }),
    ("Habit", "…", Theory { ..newer, habit: none }),
  )

  tab = open_after("hh", theory: Theory { year: 5, offense: :mimicry, habit: :echo })
  save_unheard(tab, Career(posting_after("hh", theory: newer)))
  tab.type(blank, choice)
  expect saved_in(tab) == Career(posting_after("hh", theory: expected))
}

test "a slow double click in a tab that's behind doesn't spend the morning that it catches up to" {
  tab = open_after("hhhhh")
  save_unheard(tab, Career(posting_after("hhhhhr")))
  tab.click("Lower our pole")
  wait(499ms)
  tab.click("Lower our pole")
  expect saved_in(tab) == Career(posting_after("hhhhhr"))
}
