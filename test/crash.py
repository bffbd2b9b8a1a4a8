#!/usr/bin/env python3
"""Kills the browser in the middle of a game, and checks that every day is still there."""
import os
import sys
import tempfile
import time

from chromium import Browser, serve, skip_without_chromium

NEWS = 'document.querySelector(".gazette")?.textContent ?? ""'


class Game(Browser):
    def expect_news(self, start):
        deadline = time.monotonic() + 20
        while not (news := self.run(NEWS) or "").startswith(start):
            if time.monotonic() > deadline:
                sys.exit(f"expected {start!r}, but the page says {news!r}")
            time.sleep(0.1)
        return news

    def play_day(self, number):
        for label in ("Predict hold", "Raise our pole"):
            self.run(f"document.querySelector('[aria-label=\"{label}\"]').click()")
        news = self.expect_news(f"Day {number}.")
        time.sleep(1)
        return news


def main():
    skip_without_chromium()
    address = serve(os.environ["SITE"])
    with tempfile.TemporaryDirectory(ignore_cleanup_errors=True) as profile:
        with Game(profile, address) as browser:
            browser.expect_news("You are Flagmaster")
            browser.play_day(1)

            # Chromium writes a page's first save within five seconds, and holds later ones back.
            time.sleep(6)
            browser.play_day(2)
            news = browser.play_day(3)
            time.sleep(3)

        with Game(profile, address) as browser:
            browser.expect_news(news)
            browser.play_day(4)


main()
