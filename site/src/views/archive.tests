import json
import random
import test_tabs { BrowserTab, css, wait }
import ../playing { expect_in_sight, open_after, open_at, play, text_of }
import ../rules/career { Career }
import ../rules/helpers { career_of, peace_with_touchy, posting_after, spell, winning_moves }
import ../rules/nations { Nation }

with test_tabs

test "every finished history can be read again, after any later one" {
  tab = open_after(winning_moves, misses: "xx")
  expect not tab.is_visible("Treaties")
  tab.click("On to the next border")
  tab.click("Inscrutable")

  // This plays the neighbor that was really dealt, by the solution that came with it.
  career = json.decode<Career>(tab.stored(:unsent, "career") else "")
  solution = career.current.solution.days
  (ours, theirs) = (solution.map(day => day.ours), solution.map(day => day.theirs))
  play(tab, spell(ours), predicted: spell(theirs))
  expect tab.is_visible("Peace with Upper Snood")
  tab.click("On to the next border")
  tab.click("Candid")
  tab.reload()

  tab.click("Treaties")
  days = solution.size
  expect tab.is_visible("Peace with inscrutable Upper Snood")
  expect text_of(tab, ".terms dd") == "{days} | {days} | {days} of {days} | 0 | 0"
  tab.click("1. Grumbold")
  expect text_of(tab, ".terms dd") == "9 | 7 | 7 of 9 | 0 | 0"
  expect tab.count(css(".archive .day")) == 9
  tab.click("Close")
  expect tab.is_visible("Predict Vexilia’s sealed order.")
}

fn nation_of(number: Int) -> Nation { Nation.all[(number - 1) % Nation.all.size] }

// Opens Treaties in a career that has met each nation in turn.
fn open_treaties(count: Size, window: (Int, Int)) -> BrowserTab {
  solution = peace_with_touchy().solution
  treaties = List.filled_by(count, i => {
    var posting = Posting(nation_of(i + 1), :candid, solution)
    for day in solution.days { posting.play(day.ours, day.theirs) }
    posting
  })

  tab = open_at(career_of(treaties, posting_after("")))
  tab.resize(window.0, window.1)
  tab.click("Treaties")
  wait(1s)
  tab
}

// Expects this treaty's number to be in sight as the chosen one, along with its heading.
fn expect_on_show(tab: BrowserTab, number: Int, window: (Int, Int)) {
  (chosen, title) = (css("[aria-label=Borders] [aria-selected=true]"), nation_of(number).title)
  expect tab.texts(chosen) == ["{number}. {title}"]
  expect_in_sight(tab, chosen, window)
  expect text_of(tab, ".summary > h2") == "Peace with candid {title}"
  expect_in_sight(tab, css(".summary > h2"), window)
}

test "with 12 treaties, Treaties opens with the newest in sight as the chosen one" {
  window = each((1280, 800), (390, 800))
  expect_on_show(open_treaties(12, window), 12, window)
}

test "at any width and with any number of treaties, no way to choose one is out of sight" {
  set_time_limit(120s)
  var rng = random.new(1)
  count = Size(each(1, 4, 10, 102))
  tab = open_treaties(count, (1280, 800))
  for width in [320, 1920].list() + List.filled_by(3, _ => 320 + rng.below(900)) {
    tab.resize(width, 800)
    expect_on_show(tab, count, (width, 800))
    dialog = tab.bounding_box(css(".archive"))
    for box in tab.bounding_boxes(css(".archive :is(button, select):not(.papers *)")) {
      expect dialog.x <= box.x and box.x + box.width <= dialog.x + dialog.width
    }
  }
}
