import json
import test_tabs { BrowserTab, TabStorageArea, css, open_blank_tab, open_tab, wait }
import ./clauses
import ./playing {
  open_after, open_at, play, present, quotes_in_dialog, save_unheard, saved_in, text_of,
  write_theory,
}
import ./rules/career { Career }
import ./rules/helpers {
  aloof, moves, peace_with_aloof, peace_with_prickly, posting_after, spell, winning_moves,
}
import ./rules/policy { Offense }
import ./rules/theory { Theory }

with test_tabs

test "a first visit deals a neighbor, and a reload doesn't reset the history" {
  tab = open_tab("/")
  expect tab.is_visible("Morning of day 1") and text_of(tab, ".heights") == "8 and 8"
  play(tab, "rl", predicted: "hh")
  news = text_of(tab, ".gazette")
  tab.reload()
  expect tab.is_visible("Morning of day 3") and text_of(tab, ".gazette") == news
}

test "a slow double click in a tab that's behind doesn't spend the morning that it catches up to" {
  tab = open_after("hhhhh")
  save_unheard(tab, Career(posting_after("hhhhhr")))
  tab.click("Lower our pole")
  wait(499ms)
  tab.click("Lower our pole")
  expect saved_in(tab) == Career(posting_after("hhhhhr"))
}

test "two tabs share one history, and a prediction doesn't carry over to another morning" {
  one = open_after("")
  other = open_tab("/")
  other.click("Predict lower")
  play(one, "r", predicted: "h")
  expect other.is_visible("Morning of day 2") and other.count(css("[aria-pressed=true]")) == 0
  play(other, "h", predicted: "r")
  expect one.is_visible("Morning of day 3") and one.count(css(".seal.earned")) == 2
}

fn at_next_border() -> Career {
  var career = Career(posting_after(winning_moves))
  career.carry_out(:move_on(:candid, 1), career.progress())
  career
}

test "an order from a tab that's behind doesn't spend a morning that it never showed" {
  tab = open_after("hhhhh")
  newer = each(Career(posting_after("hhhhhr")), at_next_border())
  save_unheard(tab, newer)
  play(tab, "l", predicted: each("", "h"))
  expect saved_in(tab) == newer
  expect tab.is_visible("Morning of day {newer.current.history.days.size + 1}")
}

test "an order for day 1 of an old border doesn't spend day 1 of the next" {
  tab = open_after("")
  save_unheard(tab, at_next_border())
  play(tab, "l", predicted: "h")
  expect saved_in(tab) == at_next_border()
}

test "a theory from a tab that's behind isn't written at another border" {
  tab = open_after("hh")
  save_unheard(tab, at_next_border())
  tab.type("Habit", "copy our last move")
  expect saved_in(tab).current.theory == Theory {}
}

// The next border, played to peace by the solution that was dealt with it.
fn at_next_treaty() -> Career {
  var career = at_next_border()
  for day in copy career.current.solution.days {
    career.carry_out(:order(day.ours, day.theirs), career.progress())
  }

  career
}

test "a tab that's behind doesn't choose the temper of a neighbor that it never named" {
  tab = open_after(winning_moves)
  tab.click("On to the next border")
  expect tab.is_visible("Trouble with Upper Snood")
  save_unheard(tab, at_next_treaty())
  tab.click("Inscrutable")
  expect saved_in(tab).treaties.size == 1 and saved_in(tab) == at_next_treaty()
  expect tab.is_visible("Peace with Upper Snood") and tab.count(css("dialog")) == 0
}

test "a tab that's behind doesn't rub out what another has written in the notebook" {
  tab = open_after("hh")
  newer = posting_after("hh", theory: Theory { year: 4, date: 3, celebration: :lower })
  save_unheard(tab, Career(newer))
  tab.type("Habit", "copy our last move")
  expect saved_in(tab).current.theory
    == Theory { year: 4, date: 3, celebration: :lower, habit: :copycat }
}

test "a choice in the notebook changes its own blank, whatever the others hold by then" {
  rewritten = Theory {
    year: 3,
    date: 1,
    celebration: :raise,
    offense: :looming,
    reprisal: :spite,
    length: 4,
    habit: :trend,
  }

  newer = each(Theory {}, rewritten)
  (blank, choice, expected) = each(
    ("Days between anniversaries", "4", Theory { ..newer, year: 4 }),
    ("Day of an anniversary", "3", Theory { ..newer, date: 3 }),
    ("Move on an anniversary", "lower", Theory { ..newer, celebration: :lower }),
    ("Offense", "raise", Theory { ..newer, offense: :raising }),
    ("Move during a grudge", "hold", Theory { ..newer, reprisal: :sulk }),
    ("Length of a grudge", "2", Theory { ..newer, length: 2 }),
    ("Habit", "copy our last move", Theory { ..newer, habit: :copycat }),
    ("Habit", "…", Theory { ..newer, habit: none }),
  )

  tab = open_after("hh", theory: Theory { year: 5, offense: :mimicry, habit: :echo })
  save_unheard(tab, Career(posting_after("hh", theory: newer)))
  tab.type(blank, choice)
  expect saved_in(tab) == Career(posting_after("hh", theory: expected))
}

test "the game goes on when it can't be saved" {
  tab = open_after("")
  tab.set_storage_full(true)
  play(tab, "rr", predicted: "hr")
  expect tab.is_visible("Morning of day 3")
}

test "a game that an earlier version saved goes on where it left off" {
  tab = open_blank_tab()
  tab.store(:local, "career", json.encode(Career(posting_after("hhhhh"))))
  tab.visit("/")
  expect tab.is_visible("Morning of day 6")
  play(tab, "r", predicted: "h")
  tab.reload()
  expect tab.is_visible("Morning of day 7") and saved_in(tab) == Career(posting_after("hhhhhr"))
}

// The page wrote this before it saved plans.
const career_without_plans: Str = embed "golden/career_without_plans.json"

test "a career that was saved before plans were opens as it was, with no plan" {
  tab = open_tab("/")
  tab.store(each(TabStorageArea.unsent, TabStorageArea.local), "career", career_without_plans)
  tab.reload()
  expect tab.is_visible("Morning of day 6") and text_of(tab, ".heights") == "8 and 7"
  expect tab.is_visible("Predict Upper Snood’s sealed order. Optional")
  expect text_of(tab, ".score") == "Fits 5 of 5 days" and tab.count(css(".finished")) == 3
  expect tab.count(css(".prospect")) == 0 and not tab.is_visible(warning)
  tab.click("Treaties")
  expect tab.is_visible("Peace with candid Grumbold")
  expect text_of(tab, ".terms dd") == "7 | 9 | 7 of 7 | 1 | 0"
  expect text_of(tab, ".likeness")
    == "Yours was unfinished. | Yours was unfinished. | This article was stolen."
  expect text_of(tab, ".honor").starts_with("You are awarded a firm handshake")
}

// The page wrote this before there were audiences.
const career_without_audiences: Str = embed "golden/career_without_audiences.json"

test "a career that was saved before audiences were opens as it was, with its honors" {
  tab = open_tab("/")
  tab.store(each(TabStorageArea.unsent, TabStorageArea.local), "career", career_without_audiences)
  tab.reload()
  expect tab.is_visible("Morning of day 6") and not tab.is_visible(warning)
  expect text_of(tab, ".score") == "Fits 5 of 5 days" and text_of(tab, ".prospect .date") == "6 | 7"
  present(tab)
  expect text_of(tab, ".reply .ruling").starts_with("Confirmed.")
  tab.click("Treaties")
  expect text_of(tab, ".terms dd") == "8 | 7 | 8 of 8 | 0 | 0"
  expect text_of(tab, ".honor").contains("the Order of the Modest Flag")
  expect tab.count(css(".archive .audiences")) == 0
}

// This was written before offenses had to be fresh, and both of its neighbors have the same one.
const career_with_repeated_offense: Str = embed "golden/career_with_repeated_offense.json"

test "a career that was saved with a repeated offense opens as it was, with its policies" {
  tab = open_tab("/")
  area = each(TabStorageArea.unsent, TabStorageArea.local)
  tab.store(area, "career", career_with_repeated_offense)
  tab.reload()
  expect tab.is_visible("Morning of day 6") and text_of(tab, ".heights") == "8 and 9"
  expect not tab.is_visible(warning)
  expect tab.texts(css("[aria-label=Offense] option"))
    == ["…".text()] + Offense.all.map(clauses.offense)

  tab.click("How to play")
  expect not ["fresh grievance", "ruled out"].any(it => tab.screen().contains(it))
  tab.click("Close")

  rest = peace_with_aloof().history.days[5..]
  play(tab, spell(rest.map(day => day.ours)), predicted: spell(rest.map(day => day.theirs)))
  expect tab.is_visible("Peace with Upper Snood") and tab.count(css(".day")) == 18
  expect saved_in(tab).treaties == [peace_with_prickly()]
  expect saved_in(tab).current.history.policy == aloof

  tab.click("On to the next border")
  expect quotes_in_dialog(tab) == ["make the same move as them that day"]
  tab.click("Candid")
  expect saved_in(tab).current.history.policy.grudge.offense != :mimicry
}

const warning =
  "Your saved game couldn’t be read, so this isn’t where you left off. Playing on will replace it."

test "a damaged save gives a new game, and says so until that's been played" {
  tab = open_after("rr")
  expect not tab.is_visible(warning)
  tab.store(:unsent, "career", "oops")
  tab.reload()
  expect tab.is_visible("Morning of day 1") and tab.is_visible(warning)
  play(tab, "r", predicted: "h")
  expect tab.is_visible("Morning of day 2") and not tab.is_visible(warning)
  expect tab.stored(:unsent, "career.unread") == "oops"
}

test "whatever is wrong with a save, and wherever it's kept, the player is told" {
  whole = json.encode(at_next_treaty())
  text = each(
    whole,
    "",
    whole.first_bytes(whole.size / 2),
    whole.replace(`"our_height":7`, `"our_height":6`),
    whole.replace("copycat", "from_a_later_version"),
    whole.replace(`"predictions":[`, `"predictions":[null,`),
  )

  tab = open_tab("/")
  tab.store(each(TabStorageArea.unsent, TabStorageArea.local), "career", text)
  tab.reload()
  expect tab.is_visible("Peace with Upper Snood") == (text == whole)
  expect tab.is_visible(warning) == (text != whole)

  // Whichever game is showing can be saved, and then there's nothing more to warn of.
  if text != whole { play(tab, "r", predicted: "h") }
  tab.reload()
  expect not tab.is_visible(warning)
}

test "a morning can be played from the keyboard, but not from inside a dialog or a blank" {
  tab = open_after("")
  tab.press("2")
  tab.press("l")
  wait(1s)
  expect text_of(tab, ".heights") == "7 and 8" and tab.count(css(".seal.earned")) == 1
  tab.press("3")
  tab.press("?")
  tab.press("r")
  tab.press("escape")
  tab.press_in("Move on an anniversary", "r")
  expect tab.is_visible("Morning of day 2")
}

test "a key that's pressed at the treaty doesn't reach the next border" {
  tab = open_after(winning_moves)
  tab.press("r")
  tab.press("1")
  expect tab.count(css(".day")) == 9
  tab.click("On to the next border")
  tab.click("Candid")
  expect tab.is_visible("Morning of day 1") and tab.count(css("[aria-pressed=true]")) == 0
}

test "random clicking breaks nothing" {
  set_time_limit(120s)
  open_after(each("", "hhhhh", winning_moves)).run_random_steps(80)
}

test "the page fits a phone, even with the longest clauses" {
  tab = open_after("rhl".repeat(10))
  tab.resize(360, 740)
  write_theory(tab)
  tab.type("Offense", "raise then lower, or lower then raise")
  tab.type("Habit", "lower if we just matched their move, else raise")
  expect not tab.overflows_horizontally(css("html"))
  tab.click("Ledger")
  expect not tab.overflows_horizontally(css("html"))
}

test "a key that's held down spends one day" {
  tab = open_after("hhhhh")
  tab.key_down("r")
  wait(1s)
  tab.key_repeat("r")
  tab.key_up("r")
  expect tab.is_visible("Morning of day 7")
}

test "no key plays a morning from anything that's open over the page, and each does once it's shut" {
  set_time_limit(120s)
  var career = at_next_border()
  career.carry_out(:order(:hold, :hold), career.progress())
  tab = open_at(career)
  tab.click("Ledger")
  opener = each(
    "How to play",
    "Treaties",
    "Spy on their habit",
    "Filter by Seen",
    "Filter by Our last move",
    "Filter by They",
    "Filter by Theory",
  )

  tab.click("Predict hold")
  tab.click(opener)
  for key in ["1", "2", "3", "r", "h", "l"] { tab.press(key) }
  tab.press("escape")
  expect saved_in(tab) == career and text_of(tab, "[aria-pressed=true]") == "Hold"
  tab.press("r")
  expect tab.is_visible("Morning of day 3")
}
