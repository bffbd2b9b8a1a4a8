import test_tabs { BrowserTab, css, role }
import ../playing { open_after, open_at, pencil_in, play, text_of, write_theory }
import ../rules/career { Career }
import ../rules/helpers { posting_after, touchy, way_down }
import ../rules/policy { Article, Grudge, Offense, Policy }
import ../rules/temper { Temper }
import ../rules/theory { Theory }

with test_tabs

test "the ledger lists each day, newest first" {
  tab = open_after("llhr", predicted: "r")
  tab.type("Habit", "copy our move of two days ago")
  tab.click("Ledger")
  expect tab.texts(css("tbody td")).chunks(9).map(cells => cells.join(" ")) == [
    "4 grudge held raised raised 7 7 raise unexplained",
    "3 anniversary lowered lowered held 6 6 lower unexplained",
    "2 nothing lowered lowered lowered 6 7 lower clashes",
    "1 nothing held held lowered 7 8 raise fits",
  ]
}

test "an empty ledger says so, and then follows the game" {
  tab = open_after("")
  tab.click("Ledger")
  expect tab.is_visible("No days yet.")
  play(tab, "r", predicted: "h")
  expect text_of(tab, "tbody td:first-child") == "1"
}

test "a filter shows what they did after each of our lowerings" {
  tab = open_after("llhrlh")
  tab.click("Ledger")
  tab.click("Filter by Our last move")
  tab.click(role(:checkbox, "lowered"))
  expect text_of(tab, "tbody td:first-child") == "6 | 3 | 2"
}

test "typing the first letter of a filter's choice doesn't spend a day" {
  tab = open_after("hhhhl")
  tab.click("Ledger")
  tab.click("Filter by They")
  expect tab.is_visible(role(:checkbox, "lowered"))
  tab.press("l")
  expect tab.is_visible("Morning of day 6")
}

test "the whole Theory column shows at 1280 by 800, and can be filtered" {
  tab = open_after("hhhhh")
  tab.resize(1280, 800)
  write_theory(tab)
  tab.type("Move on an anniversary", "raise")
  tab.click("Ledger")
  (ledger, theory) = (tab.bounding_box(css(".ledger")), tab.bounding_box(css("th", text: "Theory")))
  expect theory.x + theory.width <= ledger.x + ledger.width
  tab.click("Filter by Theory")
  tab.click(role(:checkbox, "clashes"))
  expect text_of(tab, "tbody td:first-child") == "3"
}

// Nothing in the ledger may have to be scrolled to sideways, or end in "…".
fn check_columns_are_whole(tab: BrowserTab, ledger: Str) {
  expect not tab.overflows_horizontally(css("{ledger} :has(table)"))
  expect not tab.overflows_horizontally(css("{ledger} :is(th, td), {ledger} :is(th, td) *"))
  frame = tab.bounding_box(css(ledger))
  for heading in tab.bounding_boxes(css("{ledger} th")) {
    expect frame.x <= heading.x and heading.x + heading.width <= frame.x + frame.width + 0.5
  }
}

test "every column is whole at 1280 by 800, however it's sorted, before peace and after it" {
  set_time_limit(120s)

  // These days have each column's longest word, and numbers of three digits.
  var posting = posting_after("rrrr".repeat(25) + "llhl", theory: Theory { habit: :echo })
  place = each("before peace", "at peace", "under Treaties")
  if place != "before peace" {
    for move in way_down(posting.history) { posting.play(move, :lower) }
  }

  var career = Career(posting)
  if place == "under Treaties" { career.carry_out(:move_on(:candid, 1), career.progress()) }
  tab = open_at(career)
  tab.resize(1280, 800)
  if place == "under Treaties" { tab.click("Treaties") }
  within = if place == "under Treaties" { ".archive" } else { "main" }
  tab.click(css("{within} [role=tab]", text: "Ledger"))
  check_columns_are_whole(tab, "{within} .ledger")
  for number in 1..=tab.count(css("{within} th")) {
    for _ in 0..2 {
      tab.click(css("{within} th:nth-child({number}) button"))
      check_columns_are_whole(tab, "{within} .ledger")
    }
  }
}

test "a heading that wraps on a phone stays in its cell" {
  tab = open_after("hhhhh")
  tab.resize(360, 740)
  tab.click("Ledger")
  cell = tab.bounding_box(css("th", text: "Our last move"))
  label = tab.bounding_box(css("th span", text: "Our last move"))
  expect cell.y <= label.y and label.y + label.height <= cell.y + cell.height
}

test "the ledger lists each pencilled day in words, and no filter finds them" {
  tab = open_after("hhhhh")
  write_theory(tab)
  tab.click("Ledger")
  pencil_in(tab, "llh")
  expect tab.texts(css("[aria-label='Pencilled days'] li")) == [
    "Day 6, pencilled: we lower and they hold, with ours at 7 and theirs at 7. The theory expects no sign.",
    "Day 7, pencilled: we lower and they lower, with ours at 6 and theirs at 6. The theory expects an anniversary.",
    "Day 8, pencilled: we hold and they raise, with ours at 6 and theirs at 7. The theory expects a grudge.",
  ]

  expect text_of(tab, "tbody td:first-child") == "5 | 4 | 3 | 2 | 1"
  tab.click("Filter by Seen")
  expect tab.count(role(:checkbox, "grudge")) == 0
  tab.click(role(:checkbox, "anniversary"))
  expect text_of(tab, "tbody td:first-child") == "3"
}

// The days whose rows say that they gave offense.
fn offenses_in(tab: BrowserTab, within: Str) -> List<Text> {
  rows = tab.texts(css("{within} tbody tr")).filter(row => row.contains("gave offense"))
  rows.map(row => "{row.cut(' ').0}")
}

test "at peace and under Treaties, the ledger says which days gave offense, and not before" {
  tab = open_after("lhlhll")
  tab.click("Ledger")
  expect not text_of(tab, ".chronicle").lower_ascii().contains("offense")
  play(tab, "l", predicted: "l")
  expect tab.is_visible("Peace with Grumbold")
    and tab.has_text(css(".gazette"), "to 3. Grumbold lowered to 3")
  expect offenses_in(tab, "main") == ["7", "6"]
  tab.click("On to the next border")
  tab.click("Candid")
  expect not text_of(tab, ".chronicle").lower_ascii().contains("offense")
  tab.click("Treaties")
  tab.click(css(".archive [role=tab]", text: "Ledger"))
  expect offenses_in(tab, ".archive") == ["7", "6"]
}

// What the chart draws in each pencilled column, in the words that the ledger should have for it.
fn read_sketch(tab: BrowserTab) -> List<Text> {
  var lines = List<Text>()
  for number in tab.texts(css(".prospect .date")) {
    column = ".prospect[data-day='{number}']"
    var moves = List<Text>(), heights = List<Int>()
    for side in ["ours", "theirs"] {
      moves.push(tab.attribute(css("{column} .mark.{side}"), "data-move") else "")
      y = tab.attribute(css("{column} .point.{side}"), "cy") else ""
      heights.push((126 - (y.to_int() else panic("a point has no height"))) / 8)
    }

    sign = match tab.attribute(css(column), "data-sign") else "" {
      "bunting" => "an anniversary"
      "cloud" => "a grudge"
      else => "no sign"
    }

    lines.push(
      "Day {number}, pencilled: we {moves[0]} and they {moves[1]}, with ours at {heights[0]} and "
        + "theirs at {heights[1]}. The theory expects {sign}."
    )
  }

  lines
}

test "the ledger has the chart's controls, and every day that's pencilled on it" {
  set_time_limit(120s)
  var posting = posting_after("rrrrrrrr", temper: each(Temper.all))
  for article in Article.all { posting.steal(article) }
  tab = open_at(Career(posting))
  controls = [
    "Pencil in raise", "Erase the last pencilled day", "Ask the spy", "Pencil in lower",
    "Pencil in lower", "Pencil in hold", "Pencil in hold", "Hold our pole",
  ]

  tab.click("Ledger")
  for control in controls {
    tab.click(control)
    (listed, planner) =
      (tab.texts(css("[aria-label='Pencilled days'] li")), text_of(tab, ".planner"))
    tab.click("Chart")
    expect listed == read_sketch(tab) and planner == text_of(tab, ".planner")
    tab.click("Ledger")
  }
}

test "whatever the offense, the ledger names just the days that the chart rings" {
  set_time_limit(120s)
  secret = Policy {
    ..touchy,
    grudge: Grudge { offense: each(Offense.all), length: 2, reprisal: :sulk },
    habit: :patient,
  }

  // These moves give every kind of offense.
  var posting =
    posting_after("rlhhllll", predicted: "hhhhhhhh", secret: secret, temper: :inscrutable)
  for _ in 0..5 {
    posting.play(:hold, secret.answer(posting.history.days).move)
  }

  for move in way_down(posting.history) { posting.play(move, none) }

  tab = open_at(Career(posting))
  ringed = tab.texts(css(".day:has(.offense) .date"))
  tab.click("Ledger")
  tab.click("Filter by Offense")
  tab.click(role(:checkbox, "gave offense"))
  expect offenses_in(tab, "main") == ringed.reversed() and tab.count(css("tbody tr")) == ringed.size
}

test "a filter or an order by offense doesn't reach the next border's ledger" {
  tab = open_after("lhlhlll")
  tab.click("Ledger")
  tab.click(css("th button", text: "Offense"))
  tab.click("Filter by Offense")
  tab.click(role(:checkbox, "gave offense"))
  tab.press("escape")
  tab.click("On to the next border")
  tab.click("Candid")
  play(tab, "hh", predicted: "hh")
  expect text_of(tab, "tbody td:first-child") == "2 | 1"
  expect not text_of(tab, ".chronicle").lower_ascii().contains("offense")
}
