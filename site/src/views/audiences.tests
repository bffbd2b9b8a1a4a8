import test_tabs { BrowserTab, css, open_tab }
import ../playing {
  career_at, open_after, open_at, pencil_in, play, present, save_unheard, saved_in, text_of,
  write_theory,
}
import ../rules/career { Career }
import ../rules/helpers { posting_after, presenting, spiteful, touchy, with_length, written }
import ../rules/policy { GrudgeLength }

with test_tabs

const confirmation = "Confirmed. However you play on, this theory can’t fail before peace."

fn dare_of(moves: Str, day: Int) -> Text {
  "A dare: {moves}. Then this theory fails on day {day}, whatever you do that day."
}

fn check_closed(tab: BrowserTab, why: Str) {
  expect tab.is_disabled("Present your theory") and text_of(tab, ".petition p") == why
}

test "an audience needs open talks, and a whole theory that clashes with no day" {
  tab = open_after("hhhh")
  write_theory(tab)
  check_closed(tab, "There’s no audience until the talks are open.")
  play(tab, "h", predicted: "h")
  expect not tab.is_disabled("Present your theory") and tab.is_visible("Duke Osric will see you.")
  tab.type("Habit", "…")
  check_closed(tab, "There’s no audience for an unfinished theory.")
  tab.type("Habit", "copy our last move")
  tab.type("Move on an anniversary", "raise")
  check_closed(tab, "There’s no audience while it clashes with day 3.")
}

test "an audience is asked about first, spends no day, and its confirmation stands for good" {
  tab = open_after("hhhhh", theory: written(touchy))
  pencil_in(tab, "rr")
  before = saved_in(tab)
  tab.click("Present your theory")
  expect tab.is_visible("Present your theory to Duke Osric?")
  tab.click("Cancel")
  expect saved_in(tab) == before and tab.count(css(".audiences")) == 0

  present(tab)
  expect text_of(tab, ".reply .ruling") == confirmation and tab.is_focused(css(".reply"))
  expect text_of(tab, ".manner") == "Duke Osric drops his spoon. “Who told you?”"
  expect tab.is_visible("Morning of day 6") and text_of(tab, ".heights") == "8 and 7"
  expect text_of(tab, ".prospect .date") == "6 | 7" and text_of(tab, ".score") == "Fits 5 of 5 days"
  for move in "hlhlhlll".chars {
    check_closed(tab, "You’ve had a theory confirmed, and that stands for good.")
    play(tab, "{move}")
  }

  expect tab.is_visible("Peace with Grumbold") and tab.count(css(".day")) == 13
}

test "there's one audience a morning, which is listed with the theory as it was presented" {
  tab = open_after("hhhhh", theory: written(touchy))
  tab.type("Length of a grudge", "3")
  present(tab)
  tab.type("Length of a grudge", "2")
  for _ in 0..2 {
    check_closed(tab, "You’ve had this morning’s audience.")
    expect tab.texts(css(".audiences li :is(h3, p)")) == [
      "Day 6",
      "Every 4 days, including day 3, they lower.",
      "After we lower two days running, they raise for the next 3 days.",
      "Otherwise they copy our last move.",
      "Duke Osric snorts into his soup. “Turnip tops!”",
      dare_of("lower, lower, hold, hold", 10),
    ]
    tab.reload()
  }

  play(tab, "r")
  present(tab)
  expect text_of(tab, ".audiences h3") == "Day 7 | Day 6"
  expect tab.texts(css(".reply .ruling")) == [confirmation, dare_of("lower, lower, hold, hold", 10)]
}

test "a dare names its moves and its day, even if there are no moves" {
  (blank, choice, ruling) = each(
    (
      "Days between anniversaries",
      "3",
      "A dare, with no moves. This theory fails on day 6, whatever you do that day.".text(),
    ),
    ("Habit", "copy our move of two days ago", dare_of("hold, lower", 8)),
  )

  tab = open_after("hhhhh", theory: written(touchy))
  tab.type(blank, choice)
  present(tab)
  expect text_of(tab, ".reply .ruling") == ruling
  expect tab.is_visible("Pencil in the dare") == (blank == "Habit")
}

test "a dare goes round peace" {
  tab = open_after("lhlhlh")
  write_theory(tab)
  tab.type("Move during a grudge", "hold")
  present(tab)
  expect text_of(tab, ".heights") == "5 and 4"
  expect text_of(tab, ".reply .ruling") == dare_of("raise, lower, lower", 10)
}

test "the day that a dare names may be the one that makes peace" {
  tab = open_after("lhlhll", theory: written(touchy))
  tab.type("Days between anniversaries", "5")
  present(tab)
  expect text_of(tab, ".reply .ruling")
    == "A dare, with no moves. This theory fails on day 7, whatever you do that day."

  play(tab, "l", predicted: "l")
  expect tab.is_visible("Peace with Grumbold") and text_of(tab, ".day:has(.clashes) .date") == "7"
  expect text_of(tab, ".terms dd") == "7 | 7 | 7 of 7 | 0 | 1"
  expect text_of(tab, ".honor").starts_with("You are awarded the Order of the Modest Flag")
}

test "a candid neighbor dares a theory that gets only a sign wrong, and the dare fits a phone" {
  tab = open_after("hhhhh", secret: spiteful, theory: written(with_length(spiteful, 3)))
  tab.resize(360, 740)
  present(tab)
  expect text_of(tab, ".reply .ruling") == dare_of("raise, hold, hold", 9)
  reply = tab.bounding_box(css(".reply"))
  expect 0.0 <= reply.y and reply.y + reply.height <= 740.0
  expect not tab.overflows_horizontally(css("html"))
}

test "a request is dropped if another tab gives an order, changes a blank or has the audience" {
  (one, other) = (open_after("hhhhh", theory: written(touchy)), open_tab("/"))
  one.click("Present your theory")
  meanwhile = each("order", "blank", "audience", "pencil")
  match meanwhile {
    "order" => play(other, "h")
    "blank" => other.type("Length of a grudge", "3")
    "audience" => present(other)
    else => pencil_in(other, "h")
  }

  newer = saved_in(other)
  one.click("Go to the audience")

  // A plan is no part of the request.
  expect (saved_in(one) == newer) == (meanwhile != "pencil")
  for tab in [one, other] {
    expect tab.count(css(".reply")) == if meanwhile is "order" | "blank" { 0 } else { 1 }
  }
}

test "a request is dropped even if the tab hasn't heard what another has done" {
  same = posting_after("hhhhh", theory: written(touchy))
  later = posting_after("hhhhhh", theory: written(touchy))
  rewritten = posting_after("hhhhh", theory: written(with_length(touchy, 3)))
  var heard = presenting(same, with_length(touchy, 3))
  heard.revise(written(touchy))
  newer = each(Career(later), career_at(same, 1), Career(rewritten), Career(heard))

  tab = open_after("hhhhh", theory: written(touchy))
  tab.click("Present your theory")
  save_unheard(tab, newer)
  tab.click("Go to the audience")
  expect saved_in(tab) == newer
}

test "a dare can be pencilled in on its morning, and following it makes just the named day clash" {
  tab = open_after("hhhhh", theory: written(touchy))
  tab.type("Length of a grudge", "3")
  pencil_in(tab, "rrrrrr")
  present(tab)
  expect tab.count(css(".prospect")) == 6
  tab.reload()
  tab.click("Pencil in the dare")
  expect text_of(tab, ".prospect .date") == "6 | 7 | 8 | 9"
  play(tab, "l")
  expect not tab.is_visible("Pencil in the dare")
  play(tab, "lh")
  expect tab.count(css("[aria-label='Hold our pole'] .planned")) == 1
  play(tab, "hh")
  expect text_of(tab, ".day:has(.clashes) .date") == "10"
}

test "a tab that's a morning behind doesn't pencil in yesterday's dare" {
  var posting = presenting(posting_after("hhhhh"), with_length(touchy, 3))
  tab = open_at(Career(posting))
  posting.play(:raise, none)
  newer = Career(posting)
  save_unheard(tab, newer)
  tab.click("Pencil in the dare")
  expect saved_in(tab) == newer and tab.is_visible("Morning of day 7")
}

const explanation = "The chronicle marks ✗ against this theory, but it got every move right, and "
  + "missed only signs that this neighbor hid."

// A guarded `spiteful` has had five holds, and has confirmed its policy with a grudge this long.
fn open_at_confirmation(length: GrudgeLength) -> BrowserTab {
  theory = written(with_length(spiteful, length))
  tab = open_after("hhhhh", secret: spiteful, temper: :guarded, theory: theory)
  present(tab)
  expect text_of(tab, ".reply .ruling") == confirmation
  tab
}

test "a clash that peace uncovers is explained beside the confirmation, and under Treaties" {
  (length, clashes, explained) = each((3, "9 | 14", explanation.text()), (2, "", "".text()))
  tab = open_at_confirmation(length)
  play(tab, "rhhhrrlllllll")
  expect tab.count(css(".explanation")) == 0 and tab.count(css(".day .clashes")) == 0
  play(tab, "l")
  expect tab.is_visible("Peace with Grumbold")
  expect text_of(tab, ".day:has(.clashes) .date") == clashes
  expect text_of(tab, ".confirmed .reply .explanation") == explained

  tab.click("On to the next border")
  tab.click("Candid")
  expect tab.count(css(".explanation")) == 0
  tab.click("Treaties")
  expect text_of(tab, ".archive .day:has(.clashes) .date") == clashes
  expect text_of(tab, ".archive .confirmed .reply .explanation") == explained
}
