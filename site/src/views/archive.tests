import random
import test_tabs { BrowserTab, css, wait }
import ../playing { expect_in_sight, open_after, open_at, play, saved_in, text_of }
import ../rules/helpers {
  career_of, moves, peace_with_touchy, posting_after, presenting, spell, touchy, winning_moves,
}
import ../rules/nations { Nation }

with test_tabs

test "every finished history can be read again, after any later one" {
  tab = open_after(winning_moves, predicted: "rr")
  expect not tab.is_visible("Treaties")
  tab.click("On to the next border")
  tab.click("Inscrutable")

  // This plays the neighbor that was really dealt, by the solution that came with it.
  solution = saved_in(tab).current.solution.days
  (ours, theirs) = (solution.map(day => day.ours), solution.map(day => day.theirs))
  play(tab, spell(ours), predicted: spell(theirs))
  expect tab.is_visible("Peace with Upper Snood")
  tab.click("On to the next border")
  tab.click("Candid")
  tab.reload()

  tab.click("Treaties")
  days = solution.size
  expect tab.is_visible("Peace with inscrutable Upper Snood")
  expect text_of(tab, ".terms dd") == "{days} | {days} | {days} of {days} | 0 | 0"
  tab.click("Older treaty")
  expect text_of(tab, ".terms dd") == "9 | 7 | 7 of 9 | 0 | 0"
  expect tab.count(css(".archive .day")) == 9
  tab.click("Close")
  expect tab.is_visible("Predict Vexilia’s sealed order.")
}

fn nation_of(number: Int) -> Nation { Nation.all[(number - 1) % Nation.all.size] }

// Opens Treaties in a career that has met each nation in turn.
fn open_treaties(count: Size, window: (Int, Int)) -> BrowserTab {
  solution = peace_with_touchy().solution
  treaties = List.filled_by(count, i => {
    var posting = Posting(nation_of(i + 1), :candid, solution)
    for day in solution.days { posting.play(day.ours, day.theirs) }
    posting
  })

  tab = open_at(career_of(treaties, posting_after("")))
  tab.resize(window.0, window.1)
  tab.click("Treaties")
  wait(1s)
  tab
}

// Expects this treaty's number to be in sight as the chosen one, along with its heading.
fn expect_on_show(tab: BrowserTab, number: Int, window: (Int, Int)) {
  title = nation_of(number).title
  expect tab.count(css(".chooser option:checked", text: "{number}. {title}")) == 1
  expect text_of(tab, ".summary hgroup").starts_with("Treaty {number} of ")
  expect text_of(tab, ".summary h2") == "Peace with candid {title}"
  expect_in_sight(tab, "Treaty", window)
  expect_in_sight(tab, css(".summary hgroup"), window)
}

test "with 12 treaties, Treaties opens with the newest in sight as the chosen one" {
  window = each((1280, 800), (390, 800))
  expect_on_show(open_treaties(12, window), 12, window)
}

test "at any width and with any number of treaties, no way to choose one is out of sight" {
  set_time_limit(120s)
  var rng = random.new(1)
  count = Size(each(1, 4, 10, 102))
  tab = open_treaties(count, (1280, 800))
  for width in [320, 1920].list() + List.filled_by(3, _ => 320 + rng.below(900)) {
    tab.resize(width, 800)
    expect_on_show(tab, count, (width, 800))
    dialog = tab.bounding_box(css(".archive"))
    for box in tab.bounding_boxes(css(".archive :is(button, select):not(.papers *)")) {
      expect dialog.x <= box.x and box.x + box.width <= dialog.x + dialog.width
    }
  }
}

test "clicks alone reach every treaty, and stop at the oldest and the newest" {
  set_time_limit(120s)
  window = each((1280, 800), (390, 800))
  tab = open_treaties(12, window)
  for (button, clicks, number) in [("Older", 11, 1), ("Newer", 9, 10), ("Newer", 2, 12)] {
    for _ in 0..clicks { tab.click("{button} treaty") }
    expect_on_show(tab, number, window)
    expect tab.is_disabled("Older treaty") == (number == 1)
    expect tab.is_disabled("Newer treaty") == (number == 12)
    if number != 10 { tab.press("enter") }
    expect_on_show(tab, number, window)
  }
}

test "the keyboard alone reaches any treaty, by its number or from either end" {
  set_time_limit(120s)
  (count, middle) = each((12, 10), (100, 50))
  window = each((1280, 800), (390, 800))
  tab = open_treaties(Size(count), window)
  expect_on_show(tab, count, window)
  expect text_of(tab, ".summary hgroup p") == "Treaty {count} of {count}"
  for key in ["tab", "tab", "home"] { tab.press(key) }
  expect_on_show(tab, 1, window)
  for digit in "{middle}".chars { tab.press("{digit}") }
  expect_on_show(tab, middle, window)
  tab.press("end")
  expect_on_show(tab, count, window)
  tab.press("up")
  expect_on_show(tab, count - 1, window)
}

test "the list offers each of 100 treaties" {
  set_time_limit(120s)
  tab = open_treaties(100, (390, 800))
  expect tab.count(css(".chooser option")) == 100
  for number in [1, 50, 100] {
    tab.type("Treaty", "{number}. {nation_of(number).title}")
    expect_on_show(tab, number, (390, 800))
  }
}

test "the buttons stay put in a tall window, though one treaty is longer than the next" {
  var longer = presenting(posting_after("hhhhh"), touchy)
  for move in moves("hlhlhlll") { longer.play(move, none) }
  tab = open_at(career_of([longer, peace_with_touchy()], posting_after("")))
  tab.resize(1920, 1200)
  tab.click("Treaties")
  wait(1s)
  button = tab.bounding_box("Older treaty")
  tab.click("Older treaty")
  expect tab.count(css(".archive .audiences")) == 1 and tab.bounding_box("Older treaty") == button
}
