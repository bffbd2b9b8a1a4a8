#!/usr/bin/env python3
"""Checks that the page's whole HTML is the same for neighbors who have shown the same.

A page test can read only the attributes that it names, and only the text that shows. This compares
everything, at drawn stages of play, and loads the page afresh for each neighbor.
"""
import json
import os
import random
import sys
import tempfile
from concurrent.futures import ProcessPoolExecutor

from chromium import Browser, serve, skip_without_chromium
from neighbors import (
    MOVES, POLICIES, after_move, answer, gave_offense, grudge_left, is_low, saved_history,
    saved_posting, solution)

# The articles whose days each temper marks with a sign.
SIGNS = {"candid": ("anniversary", "grudge"), "guarded": ("anniversary",), "inscrutable": ()}
BLANKS = {
    "anniversary": ("year", "date", "celebration"),
    "grudge": ("offense", "length", "reprisal"),
    "habit": ("habit",),
}
NATIONS = ("grumbold", "snood", "vexilia", "huffland", "tiff", "dudgeon", "pique", "umbrage")

# How many days have passed, and whether the first five predictions were right.
STAGES = {"early": (1, 4, False), "closed": (5, 9, False), "opening": (5, 5, True), "open": (6, 9, True)}

# Clicks each of these buttons that's there, and gives the page after each step.
CLICK_ALL = """async names => {
  const frame = () => new Promise(requestAnimationFrame)
  const page = () => document.documentElement.outerHTML
    + [...document.querySelectorAll("select")].map(it => it.value)
    + document.activeElement.cloneNode().outerHTML
  const pages = []
  const look = async step => {
    await frame()
    for (let last; last !== (last = page());) await frame()

    // The widgets' ids are random.
    pages.push([step, page().replace(/[0-9a-f]{8}(-[0-9a-f]{4}){3}-[0-9a-f]{12}/g, "id")])
  }
  const click = async name => {
    const named = [...document.querySelectorAll("button:enabled")]
      .filter(it => (it.ariaLabel ?? it.textContent.trim()).match(name))
    if (named.length) { named[0].click(); await look(`clicking ${name}`) }
  }

  while (!document.querySelector(".desk")) await frame()
  await look("loading")
  for (const name of names) await click(name)
  return pages
}"""


def secrets(policy, days):
    """The things about a policy that a page might let slip."""
    return {
        **policy._asdict(),
        **dict(zip(("today's reason", "today's move"), answer(policy, days))),
        "reasons": [answer(policy, days[:i])[0] for i in range(len(days))],
        "offenses": [gave_offense(policy, days, i + 1) for i in range(len(days))],
        "grudge left": grudge_left(policy, days),
    }


def shown(policy, earlier, temper):
    reason, move = answer(policy, earlier)
    return move, reason if reason in SIGNS[temper] else None


def draw_rivals(rng, policy, days, temper, stolen):
    """Two lookalikes. The first will answer today differently, and the second differs all it can."""
    alike = POLICIES
    for blank in (it for article in stolen for it in BLANKS[article]):
        alike = [it for it in alike if getattr(it, blank) == getattr(policy, blank)]
    for i in range(len(days)):
        seen = shown(policy, days[:i], temper)
        alike = [it for it in alike if shown(it, days[:i], temper) == seen]

    alike, ours = rng.sample(alike, min(len(alike), 200)), secrets(policy, days)
    differences = {
        other: {name for name, value in secrets(other, days).items() if value != ours[name]}
        for other in alike
    }
    first = next((it for it in alike if "today's move" in differences[it] and solution(it)), None)
    if first:
        alike.sort(key=lambda it: -len(differences[it] | differences[first]))
        return first, next(filter(solution, alike))


def draw_careers(rng, temper, treaties, stage):
    """Saves that differ only in the neighbor's secrets, and the day that's to be played from them."""
    fewest, most, are_talks_open = STAGES[stage]
    rivals = None
    while not rivals:
        stolen = rng.sample(list(BLANKS), rng.choice((0, 0, 1, 2)))
        policy, days = rng.choice(POLICIES), []
        for _ in range(rng.randint(fewest, most)):
            days = after_move(policy, days, rng.choice(list(MOVES)))
        if not any(map(is_low, days)) and solution(policy):
            rivals = draw_rivals(rng, policy, days, temper, stolen)

    predictions = [
        day.theirs if are_talks_open and i < 5 else None if i == 3 else rng.choice(list(MOVES))
        for i, day in enumerate(days)
    ]
    guess = rng.choice((policy, *rivals, rng.choice(POLICIES)))._asdict()
    written = list(guess) if rng.random() < 0.7 else rng.sample(list(guess), rng.randrange(7))
    theory = {it: guess[it] for it in written}
    theory |= {it: getattr(policy, it) for article in stolen for it in BLANKS[article]}
    if "celebration" in theory:
        theory["celebration"] = MOVES[theory["celebration"]]
    plan = [MOVES[days[-1].ours], *rng.choices(list(MOVES.values()), k=3)][:rng.randrange(5)]

    # If the talks were open in time, there's been an audience on the morning that's to be played.
    presented = saved_history(rng.choice(POLICIES), [], [])["policy"]
    audiences = [{"day": len(days), "theory": presented, "reply": {"dare": plan}}] * (stage == "open")

    solved = solution(policy)
    past = [
        saved_posting(policy, solved, [day.theirs for day in solved], nation=nation, temper=temper)
        for nation in NATIONS[:treaties]
    ]
    careers = [
        {"treaties": past, "current": saved_posting(
            it, days[:-1], predictions[:-1],
            nation=NATIONS[treaties], temper=temper, theory=theory, stolen=stolen, pencilled=plan,
            audiences=audiences)}
        for it in (policy, *rivals)
    ]
    return careers, MOVES.get(predictions[-1], "hold"), MOVES[days[-1].ours]


def tour(browser, address, career, prediction, move):
    """Plays one morning, reloads, and opens all that can be opened. It gives each page that it saw."""
    browser.open_at(address, career)
    order = f"{move.title()} our pole"
    pages = browser.run(f"({CLICK_ALL})({['Pencil in the dare', f'Predict {prediction}', order]})")

    # While the talks are closed, an order with no prediction only brings a reminder.
    names = [order] * ("Peace talks are open!" not in pages[-1][1]) + [
        "Predict lower", "Pencil in lower", "Ledger", "Treaties", "Close", "How to play", "Close",
        "Present your theory", "Cancel", "Filter by Theory", "Spy on their"]
    browser.visit(address)
    pages += browser.run(f"({CLICK_ALL})({names})")
    morning = f"Morning of day {len(career['current']['history']['days']) + 2}<"
    if "be read" in pages[0][1] or morning not in pages[-1][1]:
        sys.exit(f"the page didn't play a day from {json.dumps(career)}")
    return pages


def check_same(first, other, scene):
    for (step, one), (_, two) in zip(first, other):
        if one != two:
            start = max(0, len(os.path.commonprefix([one, two])) - 150)
            sys.exit(f"{scene}: the pages differ after {step}:\n{one[start:][:300]}\n{two[start:][:300]}")


def check_temper(temper, address):
    """Tries each stage at the first border, and at a later one."""
    rng, steps = random.Random(temper), set()
    with tempfile.TemporaryDirectory(ignore_cleanup_errors=True) as profile:
        with Browser(profile, address) as browser:
            for stage, later in zip(STAGES, rng.sample((1, 1, 2, 5), len(STAGES))):
                for treaties in (0, later):
                    careers, prediction, move = draw_careers(rng, temper, treaties, stage)
                    first, *others = (tour(browser, address, it, prediction, move) for it in careers)
                    for other in others:
                        check_same(first, other, f"{temper}, {stage}, with {treaties} treaties")
                    steps |= {step for step, _ in first}
    for name in ("Pencil in the dare", "Present your theory", "Cancel"):
        if f"clicking {name}" not in steps:
            sys.exit(f"no {temper} neighbor was compared after {name}")


def main():
    skip_without_chromium()
    address = serve(os.environ["SITE"])
    with ProcessPoolExecutor(len(SIGNS)) as pool:
        list(pool.map(check_temper, SIGNS, [address] * len(SIGNS)))


if __name__ == "__main__":
    main()
