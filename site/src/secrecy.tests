// A briefing is proved to keep the secret. These tests check that the page doesn't go round it, by
// swapping the neighbor for others who have shown just the same, and looking for any difference.
import test_tabs { BrowserTab, css }
import ./playing {
  career_at, open_after, open_at, pencil_in, present, save, saved_in, steal, text_of, write_theory,
}
import ./rules/career { Career }
import ./rules/helpers {
  allows_peace, days_under, lookalikes, moves, posting_after, touchy, with_length, written,
}
import ./rules/policy { Anniversary, Article, Grudge, Policy }
import ./rules/posting { Posting }
import ./rules/temper { Temper }

with test_tabs

// Under `touchy`, these draw a habit, a habit, an anniversary and a grudge.
const opening = "llhr"

// Of these predictions for the opening, only the first is right.
const guesses = "hhhh"

// The things about a policy that a page might let slip.
fn secrets_of(secret: Policy) -> List<Text> {
  days = days_under(secret, moves(opening))
  (today, yesterday) = (secret.answer(days), secret.answer(days[..days.size - 1]))
  Policy { anniversary, grudge, habit } = secret
  [
    "today {today.reason.name} {today.move.name}",
    "yesterday {yesterday.reason.name} {secret.is_offended(days)}",
    "anniversary {anniversary.year} {anniversary.date}",
    "celebration {anniversary.move.name}",
    "offense {grudge.offense.name}",
    "reprisal {grudge.reprisal.name}",
    "length {grudge.length}",
    "habit {habit.name}",
  ]
}

// A few of these policies, which among them differ from `touchy` in every way that any does.
fn stand_ins(policies: [Policy], temper: Temper) -> List<Posting> {
  var seen = Set.of(secrets_of(touchy)), chosen = List<Posting>()
  for other in policies {
    secrets = secrets_of(other)
    if secrets.all(it => seen.has(it)) or not allows_peace(other) { continue }
    chosen.push(posting_after(opening, predicted: guesses, secret: other, temper: temper))
    for it in secrets { seen.add(it) }
  }

  if chosen.size < 3 { panic("there are too few lookalikes to show anything") }
  chosen
}

// Puts the other neighbor in the save, with the notebook, the plan and the spies that the player
// had.
fn swap_in(tab: BrowserTab, take other: Posting) {
  saved = saved_in(tab)
  played = saved.current
  for article in played.stolen { other.steal(article) }
  other.revise(played.theory)
  other.replan(played.pencilled)
  save(tab, career_at(other, saved.treaties.size))
}

// The attributes that can change how an element looks, or what it says when it's pointed at.
const pinned: List<Text> = [
  "class", "style", "d", "points", "transform", "x", "y", "cx", "cy", "r", "width", "height",
  "fill", "stroke", "opacity", "title", "data-sign", "data-move", "aria-pressed",
]

// A selector for each element from this one down, which pins its place and these attributes.
fn pin_down(tab: BrowserTab, path: Str, names: [Text]) -> List<Text> {
  pins = names.map(name => match tab.attribute(css(path), name) {
    some(value) => "[{name}='{value}']"
    none => ":not([{name}])"
  })

  var selectors: List<Text> = [path + pins.join("")]
  for child in 1..=tab.count(css("{path} > *")) {
    selectors.append(pin_down(tab, "{path} > :nth-child({child})", names))
  }

  selectors
}

// The page's words, and a pin for each of its elements.
data Snapshot { screen: Text, pins: List<Text> }

fn snapshot_of(tab: BrowserTab, attributes: [Text]) -> Snapshot {
  Snapshot { screen: tab.screen(), pins: pin_down(tab, ".page", attributes) }
}

fn expect_same_page(tab: BrowserTab, snapshot: Snapshot) {
  expect tab.screen() == snapshot.screen
  expect tab.count(css(".page, .page *")) == snapshot.pins.size
  expect tab.count(css(snapshot.pins.join(", "))) == snapshot.pins.size
}

test "the page's words and drawings are the same for any neighbor who has shown the same" {
  set_time_limit(120s)
  temper = each(Temper.all)
  tab = open_after(opening, predicted: guesses, temper: temper)
  write_theory(tab)
  pencil_in(tab, "llh")
  before = snapshot_of(tab, pinned)

  for other in stand_ins(lookalikes(opening, temper), temper) {
    tab.press("1")
    expect tab.count(css("[aria-pressed=true]")) == 1
    swap_in(tab, other)

    // The prediction is dropped, which shows that the page has taken in the new neighbor.
    expect tab.count(css("[aria-pressed=true]")) == 0 and tab.count(css(".prospect")) == 3
    expect_same_page(tab, before)
  }
}

test "the ledger and a spy's question give nothing away" {
  set_time_limit(120s)
  temper = each(Temper.all)
  tab = open_after(opening, predicted: guesses, temper: temper)
  tab.type("Habit", "copy our last move")
  tab.click("Ledger")
  ledger = tab.screen()
  tab.click("Spy on their grudge")
  question = tab.screen()
  tab.press("escape")

  for other in stand_ins(lookalikes(opening, temper), temper) {
    swap_in(tab, other)
    expect tab.screen() == ledger
    tab.click("Spy on their grudge")
    expect tab.screen() == question
    tab.press("escape")
  }
}

test "a spy gives away one article, and nothing of the others" {
  article = each(Article.all)
  tab = open_after(opening, predicted: guesses, temper: :inscrutable)
  steal(tab, article.name)
  screen = tab.screen()
  rivals = lookalikes(opening, :inscrutable)
  alike = rivals.filter(it => it.extract(article) == touchy.extract(article))

  for other in stand_ins(alike, :inscrutable) {
    swap_in(tab, other)
    expect tab.screen() == screen
  }

  unlike = rivals.filter(it => it.extract(article) != touchy.extract(article))
  swap_in(tab, stand_ins(unlike, :inscrutable)[0])
  expect tab.screen() != screen
}

// After three holds or five, this neighbor has shown just what `touchy` has. It lowers on day 6,
// when `touchy` holds.
const hasty = Policy { ..touchy, anniversary: Anniversary { year: 3, date: 3, move: :lower } }

test "the page keeps the secret with the talks closed or open, at the first border or a later one" {
  set_time_limit(120s)
  (temper, holds, treaties) = (each(Temper.all), each(3, 5), Size(each(0, 1)))
  neighbors =
    [touchy, hasty].map(it => posting_after("h".repeat(holds), secret: it, temper: temper))
  tab = open_at(career_at(neighbors[0], treaties))
  expect tab.is_visible("Peace talks are open!") == (holds == 5)
  for i, opener in ["Chart", "Ledger", "Treaties"][..2 + treaties] {
    tab.click(opener)
    before = snapshot_of(tab, ["class"])
    swap_in(tab, neighbors[(i + 1) % 2])
    expect_same_page(tab, before)
  }
}

test "nothing hints at the reply, up to and including the question that's asked first" {
  set_time_limit(120s)
  temper = each(Temper.all)
  tab = open_after("hhhhh", temper: temper, theory: written(touchy))
  screen = tab.screen()
  tab.click("Present your theory")
  question = snapshot_of(tab, ["class", "title", "disabled"])
  tab.press("escape")

  swap_in(tab, posting_after("hhhhh", secret: with_length(touchy, 3), temper: temper))
  expect tab.screen() == screen
  tab.click("Present your theory")
  expect_same_page(tab, question)

  // `touchy` would have confirmed it.
  tab.click("Go to the audience")
  expect text_of(tab, ".reply .ruling").starts_with("A dare: lower, lower, hold, hold.")
}

test "a dare doesn't say what the neighbor will do, or which article is wrong" {
  set_time_limit(120s)

  // After hold and lower, `touchy` lowers. These hold, raise from habit, and raise for a grudge.
  neighbors = [
    Policy { ..touchy, habit: :echo },
    Policy { ..touchy, habit: :contrary },
    Policy { ..touchy, grudge: Grudge { ..touchy.grudge, offense: :irreverence } },
  ].map(it => Career(posting_after("hhhhh", secret: it, theory: written(touchy))))

  tab = open_at(neighbors[0])
  present(tab)
  tab.click("Pencil in the dare")
  expect text_of(tab, ".reply .ruling").starts_with("A dare: hold, lower.")
  before = snapshot_of(tab, ["class"])
  for other in neighbors[1..] {
    save(tab, other)
    present(tab)
    tab.click("Pencil in the dare")
    expect_same_page(tab, before)
  }
}
