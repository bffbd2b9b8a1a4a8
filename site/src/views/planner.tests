import random
import test_tabs { BrowserTab, css, open_tab }
import ../playing {
  career_at, open_after, open_at, pencil_in, play, save_unheard, saved_in, steal, text_of,
  write_theory,
}
import ../rules/helpers { moves, posting_after, spell }
import ../rules/policy { Article }

with test_tabs

// The plan that the chart shows, as letters.
fn plan_in(tab: BrowserTab) -> Text {
  var letters = ""
  for number in tab.texts(css(".prospect .date")) {
    move = tab.attribute(css(".prospect[data-day='{number}'] .mark.ours"), "data-move")
    letters.add((move else "-").first_bytes(1))
  }

  letters
}

test "a plan needs a finished theory, and follows that theory and not the secret" {
  tab = open_after("l")
  expect tab.is_visible("Finish your theory to pencil in days ahead.")
  write_theory(tab)
  pencil_in(tab, "lhh")

  // They copy a lowering, lower for their anniversary, and raise for the grudge.
  expect text_of(tab, ".planner .note") == "In theory, 6 and 7 on day 4."
  expect tab.attribute(css(".sketch .ours"), "points") == "32,70 64,78 96,78 128,78"
  expect tab.attribute(css(".sketch .theirs"), "points") == "32,62 64,70 96,78 128,70"
  expect text_of(tab, ".prospect[data-sign=cloud] .date") == "4"
  tab.type("Move during a grudge", "hold")
  expect text_of(tab, ".planner .note") == "In theory, 6 and 6 on day 4."
  tab.click("Erase the last pencilled day")
  expect text_of(tab, ".prospect .date") == "2 | 3" and tab.is_visible("Morning of day 2")
}

test "a plan is used up as it's followed, and dropped when it isn't" {
  tab = open_after("hhhhh")
  write_theory(tab)
  pencil_in(tab, "lrh")
  play(tab, "l")
  expect text_of(tab, ".prospect .date") == "7 | 8" and plan_in(tab) == "rh"
  expect tab.count(css("[aria-label='Raise our pole'] .planned")) == 1
  play(tab, "l")
  expect tab.count(css(".prospect")) == 0 and tab.is_disabled("Erase the last pencilled day")
}

test "a plan is hidden while the theory is unfinished, and is still used up as it's followed" {
  tab = open_after("hhhhh")
  write_theory(tab)
  pencil_in(tab, "lh")
  tab.type("Habit", "…")
  expect tab.count(css(".prospect")) == 0 and tab.count(css(".planned")) == 0
  expect tab.is_visible("Finish your theory to pencil in days ahead.")

  play(tab, "l", predicted: "h")
  tab.type("Habit", "copy our last move")
  expect text_of(tab, ".prospect .date") == "7" and tab.count(css(".planned")) == 1
  expect text_of(tab, "[aria-label='Hold our pole'] .planned") == "planned"
  expect text_of(tab, ".planner .note") == "In theory, 7 and 6 on day 7."
}

test "a plan outlasts a reload, is the same in every tab, and ends in all of them" {
  one = open_after("hhhhh")
  write_theory(one)
  pencil_in(one, "llh")
  one.reload()
  expect text_of(one, ".prospect .date") == "6 | 7 | 8"
  expect text_of(one, ".planner .note") == "In theory, 6 and 7 on day 8."

  other = open_tab("/")
  other.type("Length of a grudge", "3")
  for tab in [one, other] { expect text_of(tab, ".prospect .date") == "6 | 7 | 8" }
  play(other, "l")
  for tab in [one, other] {
    expect tab.is_visible("Morning of day 7") and text_of(tab, ".prospect .date") == "7 | 8"
  }

  play(one, "h")
  for tab in [one, other] {
    expect tab.count(css(".prospect")) == 0
    tab.reload()
    expect tab.is_visible("Morning of day 8") and tab.count(css(".prospect")) == 0
  }
}

// Pencilling comes up most often, so that plans get long.
type Step = pencil | erase | follow | order | fill_in | rewrite | reload

const steps: List<Step> = [
  :pencil, :pencil, :pencil, :pencil, :erase, :follow, :order, :fill_in, :rewrite, :reload,
]

test "whatever two tabs do in turn, both show the plan that was left, and only orders make days" {
  set_time_limit(120s)
  var rng = random.new(each(0..3))
  tabs = [open_after("rrrrr"), open_tab("/")]
  write_theory(tabs[0])
  var played = "rrrrr", planned = ""
  for _ in 0..40 {
    (tab, letter) = (tabs[rng.below(2)], spell([Move.all[rng.below(3)]]))
    step = steps[rng.below(steps.size)]
    match step {
      :pencil => {
        pencil_in(tab, letter)
        planned.add(letter)
      }
      :erase => if not planned.is_empty() {
        tab.click("Erase the last pencilled day")
        planned.truncate(planned.size - 1)
      }
      :follow | :order => {
        given = if step == :follow and planned != "" { planned.first_bytes(1) } else { letter }
        play(tab, given)
        played.add(given)
        planned = "{planned.strip_prefix(given) else ""}"
      }
      :fill_in => tab.type("Length of a grudge", "{rng.between(2, 4)}")
      :rewrite => {
        tab.type("Habit", "…")
        tab.type("Habit", "reverse our last move")
      }
      :reload => tab.reload()
    }

    for shown in tabs {
      expect plan_in(shown) == planned and shown.is_visible("Morning of day {played.size + 1}")
    }

    expect saved_in(tab).current.history.days.map(day => day.ours) == moves(played)
  }
}

// Opens a border at which the spy has brought everything, and pencils in this plan.
fn open_with_plan(plan: Str, after: Str = "hhhhh", treaties: Size = 0) -> BrowserTab {
  var posting = posting_after(after)
  for article in Article.all { posting.steal(article) }
  tab = open_at(career_at(posting, treaties))
  pencil_in(tab, plan)
  tab
}

// A tab that shows "ll" pencilled in after five holds, and hasn't heard what `ahead` has saved.
fn open_behind(ahead: BrowserTab) -> BrowserTab {
  newer = saved_in(ahead)
  ahead.close()
  tab = open_with_plan("ll")
  save_unheard(tab, newer)
  tab
}

test "pencilling in a tab that's a morning or a border behind is dropped, and it catches up" {
  (after, treaties) = each(("hhhhhl", 0), ("hhhhh", 1))
  tab = open_behind(open_with_plan("hr", after: after, treaties: Size(treaties)))
  newer = saved_in(tab)
  tab.click("Predict raise")
  tab.click(each("Pencil in lower", "Erase the last pencilled day", "Ask the spy"))
  expect plan_in(tab) == "hr" and saved_in(tab) == newer
  expect tab.is_visible("Morning of day {after.size + 1}")
  expect tab.count(css("[aria-pressed=true]")) == 0
}

test "a tab that has missed only some pencilling works on the newest plan" {
  tab = open_behind(open_with_plan("hrh"))
  (control, left) = each(
    ("Pencil in lower", "hrhl"),
    ("Erase the last pencilled day", "hr"),
    ("Hold our pole", "rh"),
    ("Lower our pole", ""),
  )

  tab.click(control)
  expect plan_in(tab) == left
}

test "peace ends a plan that went further, and the next border starts without one" {
  one = open_with_plan("lhh", after: "lhlhll")
  other = open_tab("/")
  expect plan_in(other) == "lhh"
  play(other, "l")
  one.reload()
  for tab in [one, other] {
    expect tab.is_visible("Peace with Grumbold") and plan_in(tab) == ""
  }

  one.click("On to the next border")
  one.click("Candid")
  write_theory(one)
  for tab in [one, other] {
    expect tab.is_visible("Morning of day 1") and plan_in(tab) == ""
  }
}

test "the spy's way down replaces the plan, and is kept like any other" {
  tab = open_with_plan("rr")
  tab.click("Ask the spy")
  route = plan_in(tab)
  tab.reload()
  expect plan_in(tab) == route and not route.starts_with("rr")
  expect text_of(tab, ".planner .note b") == "Sensible!"
}

test "a player who has stolen everything is shown a way down, and it works" {
  tab = open_after("rrrrrrrr")
  write_theory(tab)
  steal(tab, "anniversary")
  steal(tab, "grudge")
  expect not tab.is_visible("Ask the spy")
  steal(tab, "habit")
  tab.click("Ask the spy")
  expect text_of(tab, ".planner .note b") == "Sensible!"
  for _ in 0..tab.count(css(".prospect")) { play(tab, plan_in(tab).first_bytes(1)) }
  expect tab.is_visible("Peace with Grumbold") and tab.count(css(".prospect")) == 0
}

test "the spy shows no way down until the talks are open" {
  tab = open_after("hhhh")
  for article in ["anniversary", "grudge", "habit"] { steal(tab, article) }
  expect not tab.is_visible("Ask the spy")
  play(tab, "h", predicted: "h")
  expect tab.is_visible("Ask the spy")
}
