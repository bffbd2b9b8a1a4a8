#!/usr/bin/env python3
"""Checks that the ruler replies within a second after 1,000 days, in the hardest case known."""
import os
import random
import sys
import tempfile

from chromium import Browser, serve, skip_without_chromium
from neighbors import MOVES, Policy, after_move, is_low, saved_history, saved_posting

# Both grudges call for the same move as the habit, so the theory can't fail, but the ruler has to
# keep count of each. That makes some 27,000 situations.
SECRET = Policy(5, 1, 0, "lowering_twice", 4, "spite", "contrary")
THEORY = SECRET._replace(offense="changing_course")

# Gives the reply, and the milliseconds from accepting the question until it has been painted.
PRESENT = """(async () => {
  const frame = () => new Promise(requestAnimationFrame)
  const button = async name => {
    for (;; await frame()) {
      const found = [...document.querySelectorAll("button:enabled")].find(it => it.textContent == name)
      if (found) return found
    }
  }

  (await button("Present your theory")).click()
  const accept = await button("Go to the audience")
  await frame()
  await frame()
  const start = performance.now()
  accept.click()
  while (!document.querySelector(".confirmed")) await frame()
  await frame()
  return [document.querySelector(".audiences li").textContent, performance.now() - start]
})()"""


def long_career(audiences):
    rng, days = random.Random(1), []
    while len(days) < 1000:
        longer = after_move(SECRET, days, rng.choice(list(MOVES)))
        days = days if is_low(longer[-1]) else longer
    presented = saved_history(SECRET._replace(habit="echo"), [], [])["policy"]
    return {"treaties": [], "current": saved_posting(
        SECRET, days, [day.theirs for day in days], nation="grumbold", temper="inscrutable",
        theory={**THEORY._asdict(), "celebration": MOVES[THEORY.celebration]},
        audiences=[{"day": 6 + i, "theory": presented, "reply": {"dare": ["lower"]}} for i in range(audiences)])}


def time_reply(browser, address, career):
    browser.open_at(address, career)
    reply, milliseconds = browser.run(PRESENT)
    if not reply.startswith("Day 1001") or "Confirmed." not in reply:
        sys.exit(f"the reply was {reply!r}")
    return milliseconds


def check_speed(browser, address, audiences):
    # Other scripts run beside this one and can hold it up, so it gets several tries.
    for _ in range(10):
        milliseconds = time_reply(browser, address, long_career(audiences))
        print(f"after {audiences} audiences, the reply took {milliseconds:.0f} ms")
        if milliseconds < 1000:
            return
    sys.exit("the reply never came within a second")


def main():
    skip_without_chromium()
    address = serve(os.environ["SITE"])
    with tempfile.TemporaryDirectory(ignore_cleanup_errors=True) as profile:
        with Browser(profile, address) as browser:
            for audiences in (0, 995):
                check_speed(browser, address, audiences)


main()
