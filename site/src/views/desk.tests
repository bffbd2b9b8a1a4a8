import random
import test_tabs { css, wait }
import ../playing { open_after, play, saved_in, text_of }
import ../rules/helpers { moves, spell }

with test_tabs

test "right predictions earn seals, and a wrong one loses them" {
  tab = open_after("")
  play(tab, "rhh", predicted: "hrl")
  expect tab.count(css(".seal.earned")) == 3
  expect text_of(tab, ".outcome") == "Right! They lowered, as you predicted."
  play(tab, "h", predicted: "r")
  expect tab.count(css(".seal.earned")) == 0
  expect text_of(tab, ".outcome") == "You predicted raise, but they held."
}

test "no day passes without a prediction until the talks are open" {
  tab = open_after("hhhh")
  play(tab, "h")
  expect tab.is_visible("Morning of day 5") and tab.count(css(".seal.earned")) == 4
  expect text_of(tab, ".outcome") == "Make a prediction first. A guess will do."
  play(tab, "hh", predicted: "h")
  expect tab.is_visible("Morning of day 7") and tab.is_visible("Peace talks are open!")
  expect tab.count(css(".seal.earned")) == 5 and text_of(tab, ".outcome") == ""
}

test "a prediction outlasts writing in the notebook, but not a reload" {
  tab = open_after("hh")
  tab.click("Predict lower")
  tab.type("Habit", "copy our last move")
  expect text_of(tab, "[aria-pressed=true]") == "Lower"
  tab.reload()
  expect tab.count(css("[aria-pressed=true]")) == 0
  play(tab, "h")
  expect tab.is_visible("Morning of day 3")
  expect text_of(tab, ".outcome") == "Make a prediction first. A guess will do."
}

test "a double click spends one day" {
  tab = open_after("hhhhh")
  tab.double_click("Raise our pole")
  wait(1s)
  expect tab.is_visible("Morning of day 7")
}

test "a slow double click spends one day, and two separate clicks spend two" {
  (gap, morning, heights) = each((450ms, 7, "9 and 7"), (600ms, 8, "10 and 6"))
  tab = open_after("hhhhh")
  tab.click("Raise our pole")
  wait(gap)
  tab.click("Raise our pole")
  wait(1s)
  expect tab.is_visible("Morning of day {morning}") and text_of(tab, ".heights") == heights
}

data Attempt { pause_ms: Int, move: Move, is_by_key: Bool }

// Tries these orders once the talks are open, and checks which of them became days.
fn check_pace(attempts: [Attempt]) {
  tab = open_after("hhhhh")
  var taken = moves("hhhhh"), since_taken_ms = 1000
  for attempt in attempts {
    wait(Duration.from_ms(attempt.pause_ms))
    if attempt.is_by_key {
      tab.press(spell([attempt.move]))
    } else {
      tab.click("{words.order_name(attempt.move)} our pole")
    }

    since_taken_ms += attempt.pause_ms
    if since_taken_ms >= 500 {
      taken.push(attempt.move)
      since_taken_ms = 0
    }
  }

  // An order that was ignored isn't carried out later.
  wait(3s)
  expect saved_in(tab).current.history.days.map(day => day.ours) == taken
}

// Opening a page takes far longer than an order does, so this draws one long run of them. None
// lowers, which keeps peace from ending it.
test "an order is ignored just when it's within half a second of the last that was taken" {
  var rng = random.new(1)
  check_pace(List.filled_by(80, _ => Attempt {
    pause_ms: rng.below(700),
    move: if rng.below(2) == 0 { :raise } else { :hold },
    is_by_key: rng.below(2) == 0,
  }))
}

test "the half second is exact, for clicks and keys, and an ignored order doesn't prolong it" {
  (first_by_key, rest_by_key) = (each(false, true), each(false, true))
  check_pace([
    Attempt { pause_ms: 0, move: :raise, is_by_key: first_by_key },
    Attempt { pause_ms: 499, move: :lower, is_by_key: rest_by_key },
    Attempt { pause_ms: 2, move: :hold, is_by_key: rest_by_key },
  ])
}

test "an order that lacked its prediction wasn't taken, so the next needn't wait" {
  tab = open_after("hh")
  tab.click("Raise our pole")
  play(tab, "r", predicted: "l")
  expect tab.is_visible("Morning of day 4")
}
