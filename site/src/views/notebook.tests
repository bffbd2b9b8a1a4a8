import test_tabs { BrowserTab, css }
import ../commands { commands }
import ../playing {
  expect_in_sight, open_after, pencil_in, play, saved_in, steal, text_of, write_anniversary,
  write_theory,
}
import ../rules/policy { Anniversary, Grudge, Policy }

with test_tabs

fn ticks(tab: BrowserTab) -> Text { tab.texts(css(".verdict")).join("") }

test "the blanks offer every number that a policy can have" {
  expect year_lengths == List.filled_by(20, n => n).filter_map(n => YearLength.of(n))
  expect dates == List.filled_by(20, n => n).filter_map(n => Date.of(n))
  expect grudge_lengths == List.filled_by(20, n => n).filter_map(n => GrudgeLength.of(n))
}

test "a theory is checked against each day as it's written, and can be rubbed out" {
  tab = open_after("llhrhhr")
  tab.type("Habit", "copy our move of two days ago")
  expect ticks(tab) == "✓✗··✗✗·" and text_of(tab, ".score") == "Fits 1 of 7 days, clashes with 3"
  tab.type("Habit", "copy our last move")
  expect ticks(tab) == "✓✓··✓✓·" and text_of(tab, ".score") == "Fits 4 of 7 days"
  tab.type("Habit", "…")
  expect ticks(tab) == "·······" and text_of(tab, ".score") == ""
}

test "the true theory fits every day, forecasts the next, and outlasts a reload" {
  tab = open_after("llhrhhr")
  write_theory(tab)
  tab.reload()
  expect text_of(tab, ".score") == "Fits 7 of 7 days"
  expect text_of(tab, ".forecast") == "By its habit, this theory says they’ll raise today."
  play(tab, "ll")
  expect text_of(tab, ".forecast") == "By its grudge, this theory says they’ll raise today."
  play(tab, "h")
  expect text_of(tab, ".forecast") == "By its anniversary, this theory says they’ll lower today."
}

test "a half-filled article doesn't count" {
  tab = open_after("llh")
  tab.type("Days between anniversaries", "4")
  tab.type("Day of an anniversary", "3")
  expect ticks(tab) == "···" and tab.count(css(".finished")) == 0
  tab.type("Move on an anniversary", "lower")
  expect ticks(tab) == "··✓" and tab.count(css(".finished")) == 1
  expect text_of(tab, ".forecast") == "This theory says nothing about today yet."
}

test "a stolen grudge about their anniversary counts once the anniversary is known too" {
  secret = Policy {
    anniversary: Anniversary { year: 3, date: 2, move: :hold },
    grudge: Grudge { offense: :irreverence, length: 3, reprisal: :escalate },
    habit: :patient,
  }

  note = "This counts once the anniversary is filled in."
  tab = open_after("hrhh", secret: secret)
  steal(tab, "grudge")
  expect ticks(tab) == "····" and tab.is_visible(note)
  steal(tab, "anniversary")
  expect ticks(tab) == "·✓✓✓" and not tab.is_visible(note)
}

test "a hidden grudge is no excuse on day 1, in the chart, the count or the ledger" {
  set_time_limit(120s)
  tab = open_after("hhhhh", temper: :guarded)
  write_anniversary(tab)
  tab.type("Habit", "lower if we just held, else raise")
  expect ticks(tab) == "✗·✓··" and text_of(tab, ".score") == "Fits 1 of 5 days, clashes with 1"
  tab.click("Ledger")
  expect text_of(tab, ".ledger tbody td:last-child")
    == "unexplained | unexplained | fits | unexplained | clashes"
}

test "a hidden grudge is no excuse for a move that no grudge would make" {
  tab = open_after("lhlhl", temper: :guarded)
  write_anniversary(tab)
  tab.type("Habit", "reverse our last move")
  expect ticks(tab) == "✓✗✓✗✓"
  tab.type("Habit", "…")
  expect ticks(tab) == "··✓··"
}

test "a grudge that's only been begun may still be finished in any way" {
  tab = open_after("lllh", temper: :guarded)
  write_anniversary(tab)
  tab.type("Habit", "copy our last move")
  expect ticks(tab) == "✓✓✓·"
  tab.type("Offense", "raise")
  expect ticks(tab) == "✓✓✓·"
}

test "a spy brings back one article, in place of a wrong guess" {
  tab = open_after("llhrhhr")
  tab.type("Habit", "reverse our last move")
  steal(tab, "habit")
  expect text_of(tab, ".quoted") == "Otherwise they copy our last move."
  expect ticks(tab) == "✓✓··✓✓·"
  steal(tab, "grudge")
  steal(tab, "anniversary")
  expect tab.texts(css(".quoted")) == [
    "Every 4 days, including day 3, they lower.",
    "After we lower two days running, they raise for the next 2 days.",
    "Otherwise they copy our last move.",
  ]
  expect ticks(tab) == "✓✓✓✓✓✓✓"
}

test "a spy who's called off reveals nothing" {
  tab = open_after("llh")
  tab.click("Spy on their habit")
  tab.press("escape")
  expect tab.count(css(".quoted")) == 0 and ticks(tab) == "···"
}

test "a plan under Ledger doesn't stretch the notebook, which is all on screen at 1280 by 800" {
  tab = open_after("rhl".repeat(5))
  tab.resize(1280, 800)
  write_theory(tab)
  tab.click("Ledger")
  height = tab.bounding_box(css(".notebook")).height
  pencil_in(tab, "llh")
  (top, notebook) = (tab.bounding_box(css(".page")).y, tab.bounding_box(css(".notebook")))
  expect notebook.height == height and notebook.y + notebook.height - top <= 800.0
}

test "no article's heading runs into Spy or Stolen at 360 wide" {
  tab = open_after("")
  tab.resize(360, 740)
  if each(false, true) { steal(tab, "grudge") }
  spies = tab.bounding_boxes(css(".spy"))
  expect spies.size == 3
  for i, heading in tab.bounding_boxes(css(".clause h3")) {
    expect heading.x + heading.width <= spies[i].x
  }

  expect not tab.overflows_horizontally(css(".clause h3"))
}

test "the score writes all of its numbers with commas" {
  tab = open_after("h".repeat(1501))
  write_theory(tab)
  expect text_of(tab, ".score") == "Fits 1,501 of 1,501 days"
  tab.type("Habit", "lower if we just held, else raise")
  expect text_of(tab, ".score") == "Fits 375 of 1,501 days, clashes with 1,126"
}

const way_back = "The game’s keys don’t play from a blank. Press Esc to get them back."

test "L in the habit's blank leaves the habit alone, and plays once we've done as the page says" {
  tab = open_after("lhlhl")
  write_theory(tab)
  before = saved_in(tab)
  tab.press_in("Habit", "l")
  expect saved_in(tab).current.theory.habit == Habit.copycat and saved_in(tab) == before
  expect tab.is_visible(way_back)
  tab.press("escape")
  expect not tab.is_visible(way_back)
  tab.press("l")
  expect tab.is_visible("Morning of day 7") and text_of(tab, ".score") == "Fits 6 of 6 days"
}

const blanks: List<Text> = [
  "Days between anniversaries", "Day of an anniversary", "Move on an anniversary", "Offense",
  "Move during a grudge", "Length of a grudge", "Habit",
]

test "no key that plays changes anything from any blank, and each says how to get the keys back" {
  set_time_limit(120s)
  tab = open_after("lhlhl")
  if each(false, true) { write_theory(tab) }
  (before, screen) = (saved_in(tab), tab.screen())
  expect tab.count(css("select")) == blanks.size

  // Caps Lock gives a capital with no Shift.
  keys = commands.filter(it => it.id != :help).map(it => it.keys.text())
  letters = keys.filter(key => key.to_int() is none)
  presses = keys + letters.map(key => key.upper_ascii()) + letters.map(key => "shift+{key}")
  expect presses.size == 12

  for blank in blanks {
    for key in presses {
      tab.press_in(blank, key)
      expect saved_in(tab) == before and tab.is_visible(way_back)
      tab.press("escape")
      expect tab.screen() == screen
    }
  }
}

test "the way back to the keys is in sight, even if the blank has been scrolled away" {
  window = each((1280, 800), (390, 800))
  tab = open_after("lhlhl")
  tab.resize(window.0, window.1)
  tab.focus(each("Days between anniversaries", "Habit"))
  tab.scroll_by(css(".notebook"), 0.0, -2000.0)
  tab.press("l")
  expect_in_sight(tab, css(".way-back"), window)
}

test "a game's key that's held down in a blank changes nothing, and the arrow keys still choose" {
  tab = open_after("lhlhl")
  write_theory(tab)
  tab.focus("Habit")
  tab.key_down("l")
  tab.key_repeat("l")
  tab.key_up("l")
  expect saved_in(tab).current.theory.habit == Habit.copycat
  tab.press("down")
  expect saved_in(tab).current.theory.habit == Habit.echo
}
