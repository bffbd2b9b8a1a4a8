import test_tabs { BrowserTab, css }
import ../playing { open_after, play, text_of }

with test_tabs

// One row's marks from the first day on, as letters, with a dash where there's none.
fn marks(tab: BrowserTab, row: Str) -> Text {
  var letters = ""
  for number in 1..=tab.count(css(".day")) {
    mark = css("[data-day='{number}'] .mark.{row}")
    move = if tab.count(mark) == 0 { none } else { tab.attribute(mark, "data-move") }
    letters.add((move else "-").first_bytes(1))
  }

  letters
}

test "an empty chart says what it's for" {
  tab = open_after("")
  expect tab.count(css(".day")) == 0 and text_of(tab, ".today .date") == "1"
  expect tab.is_visible("Every day will be written here, and none can be rubbed out.")
}

test "each day's moves, prediction and sign are in that day's column" {
  tab = open_after("llhrhh", predicted: "r")
  play(tab, "r")
  expect marks(tab, "ours") == "llhrhhr"
  expect marks(tab, "theirs") == "hllrrhl"
  expect marks(tab, "predictions") == "rllrrh-"
  expect tab.count(css("[data-day='1'] .miss")) == 1 and tab.count(css(".hit")) == 5
  expect text_of(tab, "[data-sign=bunting] .date") == "3 | 7"
  expect text_of(tab, "[data-sign=cloud] .date") == "4"
}

test "the key names just the signs that the neighbor shows" {
  expect text_of(open_after(""), ".key li") == "Predicted rightly | Anniversary | Grudge"
  expect text_of(open_after("", temper: :guarded), ".key li")
    == "Predicted rightly | Anniversary | This neighbor hides its grudges."
}

test "the lines pass through each day's heights" {
  tab = open_after("llhr")

  // Our heights are 8 7 6 6 7, and theirs are 8 8 7 6 7. A height h is drawn at 126 - 8h.
  expect tab.attribute(css(".line .ours"), "points") == "0,62 32,70 64,78 96,78 128,70"
  expect tab.attribute(css(".line .theirs"), "points") == "0,62 32,62 64,70 96,78 128,70"
  expect tab.attribute(css("[data-day='1'] .point.ours"), "cy") == "70"
  expect tab.attribute(css("[data-day='1'] .point.theirs"), "cy") == "62"
}

fn check_today_shows(tab: BrowserTab) {
  strip = tab.bounding_box(css(".strip"))
  today = tab.bounding_box(css(".today"))
  expect strip.x < today.x and today.x + today.width <= strip.x + strip.width + 1.0
}

test "a long history is all there, and is scrolled to today" {
  tab = open_after("rhl".repeat(100))
  play(tab, "h")
  expect tab.count(css(".day")) == 301
  check_today_shows(tab)
}

test "the green band holds heights 1 to 3, and not 4" {
  tab = open_after("")
  expect tab.attribute(css(".band"), "y") == "98" and tab.attribute(css(".band"), "height") == "28"
}

test "the newest day stays in sight as the window narrows and widens, and the first can be reached" {
  tab = open_after("rhl".repeat(each(5, 30)))
  for width in [1280, 1000, 700, 360, 1280, 360] {
    tab.resize(width, 800)
    check_today_shows(tab)
  }

  // A browser scrolls by whole pixels, and the strip's width isn't a whole number.
  tab.scroll_by(css(".strip"), -5000, 0)
  expect (tab.bounding_box(css(".days")).x - tab.bounding_box(css(".strip")).x).abs() < 1.0
  play(tab, "h")
  check_today_shows(tab)
}

test "a short history starts at the left" {
  tab = open_after("rhl")
  tab.resize(1280, 800)
  expect tab.bounding_box(css(".days")).x == tab.bounding_box(css(".strip")).x
}
