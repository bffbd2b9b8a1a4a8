# Reviews

## 2027-01-09, at 6f67da1

I found one small bug, and none in the rules of the game.

### What I tried

All of it was in Chromium, on the built page.

- 346 borders in three careers, at all three tempers, against a plain model. Heights, signs, ✓ and ✗, offenses, peace, "Fewest possible", 639 dares, 218 confirmations, the explanation beside one, and the dialog's quotes all agreed. No offense repeated either of the last two, and no deal took over 0.3 s.
- 200 deals each for the ticket's cases 1 and 2, and its cases 5 and 6.
- Double clicks and double taps on the dialogs' buttons, at widths from 360 to 1920, a held Enter, and keys with Ctrl, Alt and Meta. Nothing was spent, stolen or chosen by accident.
- Two tabs: from a first visit, ordering at the same instant, and both choosing the next border. They always ended up with the same history.
- A save that was cut short and then put back, and storage that's full. The page warned of both.
- 3,000 days at one border, where a day takes about 0.2 s, and 1,200 treaties, which load in about 0.5 s.

### Bugs

**1. Treaties hides the newest borders' tabs, including the one that it's showing.** Nothing is lost.

- Input: a career with 12 treaties, in a window of 1280 by 800. Click "Treaties". It starts at 10 treaties.
- Right answer: the chosen tab, "12. Huffland", is in sight, and it's plain how to reach each of the others. README.md says that finished histories are kept there, and these are the latest ones.
- What it did: it showed tabs 1 to 9, with none of them chosen, and no scrollbar, arrow or cut-off label to say that there are more. Under them was treaty 12, headed "Peace with candid Huffland", which reads as the visible "4. Huffland". Once another tab has been clicked, neither clicks nor the ordinary mouse wheel reach 10 to 12. Scrolling sideways does, and so do the arrow keys. On a phone 390 wide, the chosen tab is out of sight with 5 treaties.

### For the owner to decide

1. **The offense is still easy to guess.** After a first peace with the ticket's C, 130 of 200 new neighbors took offense at "fail to hold on their anniversary". After A and B, 121 of 200 had "make the same move as them that day". So guessing whichever of those two the dialog doesn't quote is right about 6 times in 10, against 197 in 400 before the ticket. That breaks no rule of the ticket, but it misses its aim. Over the three careers, those two were 55% of the offenses, and "hold two days running" came up 5 times in 346.
2. **With both of those ruled out, only four habits come up.** I saw just those in 60 deals. The ticket asks for all nine. This is README.md's open question.
3. **Going back to a build from before audiences loses them, with no warning.** I had a theory confirmed, served that build, played a day, and went forward again. The confirmation was gone, and with it the claim to the Grand Cross. README.md names this gap. A tab of that build that had merely been left open lost nothing in my one try: it said that it couldn't save.
4. **A tab that's still running the build before fresh offenses deals repeats,** 3 times in 8 after C, even with the new build open beside it. README.md names this gap.
5. **Any change replaces an unreadable save, even a choice in one blank of the notebook.** The page warns first, and the old text stays in the browser's storage, but the page has no way to get it back. One damaged save costs every treaty.

## 2027-01-09, at af5f2f5

This second review looked where the first didn't, and found no new bug. The code hasn't changed since then, so that review's bug and its five points still stand.

### What I tried

All of it was in Chromium, on the built page.

- 60 first deals against a plain model. Each could be solved in 14 days, recovered from any blunder in 30, and resisted alternating. At each, the spy's way down was a shortest one, and the ledger worded every pencilled day rightly. I followed 10 of them to peace.
- 2,100 marks of unfinished theories, against every way of finishing them. No ✓ or ✗ was wrong. For the dots, see point 4.
- The ledger at up to 1,100 days and the chart at 200: scrolling to day 1, filtering while scrolled, switching between treaties, and going on to the next border with a filter set.
- The keys from dialogs inside dialogs and with the focus lost, with Caps Lock, and on a Russian layout. Clicks and taps outside a dialog, over an order's button, and a double click on the order that makes peace. None spent a day by accident.
- Killing the browser from 0.02 to 1 s after an audience, coming back by the Back button, and waking a frozen tab. Nothing was lost. With storage blocked, the page played on and warned.
- Dark mode, forced colors, and windows down to 320 wide or 320 high. There's one blemish: at 320 wide, both Lower buttons stick out of the desk's card, and the page is 4 pixels too wide.

### For the owner to decide

1. **Once the warning about saving is dismissed, days go unsaved with nothing to show it.** With storage full on day 7, I gave an order, dismissed "Your changes couldn't be saved on this device", and played 10 more days in 70 s. The warning never came back. A reload went from day 18 to day 7. A warning that stayed up for as long as saving fails would suit a game with no reset.
2. **Just after a blank is filled in, the game's keys rewrite the theory.** Choose a habit, and press L to lower. No day is played, as README.md says, but the blank still has the focus, so the habit becomes "lower if we just held, else raise". Nothing says so, and there's no undo but to remember the old choice.
3. **A cycle of three moves still brings the poles down without any deduction.** The dealer checks only two moves, from the start. In the model, repeating hold, hold, lower got both poles to 3 or lower within 60 days for 56 of 200 first deals that the page made. Alternating hold and lower after five holds did for 14. That keeps the rule, but it's the kind of play that the rule was meant to stop.
4. **A dot can stand where nothing could explain the day.** How to play says that it means "an unfinished article might explain it". Hold on day 1 against the ticket's A, guarded, with the true anniversary, no grudge, and the habit "lower if we just held, else raise". Day 1 gets a dot, though no grudge can apply on day 1, and the habit is plainly wrong. That was so of 14 of the 949 dots. README.md says that these marks are only tested.
5. **The treaty credits a stolen article to the player.** With a wrong habit in the notebook, I sent the spy for it and made peace. The treaty said "Yours was the same." The spy writes over the guess, and the question beforehand doesn't say that it will.
