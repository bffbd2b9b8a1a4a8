# Reviews

## 2027-01-09, at 6f67da1

I found one small bug, and none in the rules of the game.

### What I tried

All of it was in Chromium, on the built page.

- 346 borders in three careers, at all three tempers, against a plain model. Heights, signs, ✓ and ✗, offenses, peace, "Fewest possible", 639 dares, 218 confirmations, the explanation beside one, and the dialog's quotes all agreed. No offense repeated either of the last two, and no deal took over 0.3 s.
- 200 deals each for the ticket's cases 1 and 2, and its cases 5 and 6.
- Double clicks and double taps on the dialogs' buttons, at widths from 360 to 1920, a held Enter, and keys with Ctrl, Alt and Meta. Nothing was spent, stolen or chosen by accident.
- Two tabs: from a first visit, ordering at the same instant, and both choosing the next border. They always ended up with the same history.
- A save that was cut short and then put back, and storage that's full. The page warned of both.
- 3,000 days at one border, where a day takes about 0.2 s, and 1,200 treaties, which load in about 0.5 s.

### Bugs

**1. Treaties hides the newest borders' tabs, including the one that it's showing.** Nothing is lost.

- Input: a career with 12 treaties, in a window of 1280 by 800. Click "Treaties". It starts at 10 treaties.
- Right answer: the chosen tab, "12. Huffland", is in sight, and it's plain how to reach each of the others. README.md says that finished histories are kept there, and these are the latest ones.
- What it did: it showed tabs 1 to 9, with none of them chosen, and no scrollbar, arrow or cut-off label to say that there are more. Under them was treaty 12, headed "Peace with candid Huffland", which reads as the visible "4. Huffland". Once another tab has been clicked, neither clicks nor the ordinary mouse wheel reach 10 to 12. Scrolling sideways does, and so do the arrow keys. On a phone 390 wide, the chosen tab is out of sight with 5 treaties.

### For the owner to decide

1. **The offense is still easy to guess.** After a first peace with the ticket's C, 130 of 200 new neighbors took offense at "fail to hold on their anniversary". After A and B, 121 of 200 had "make the same move as them that day". So guessing whichever of those two the dialog doesn't quote is right about 6 times in 10, against 197 in 400 before the ticket. That breaks no rule of the ticket, but it misses its aim. Over the three careers, those two were 55% of the offenses, and "hold two days running" came up 5 times in 346.
2. **With both of those ruled out, only four habits come up.** I saw just those in 60 deals. The ticket asks for all nine. This is README.md's open question.
3. **Going back to a build from before audiences loses them, with no warning.** I had a theory confirmed, served that build, played a day, and went forward again. The confirmation was gone, and with it the claim to the Grand Cross. README.md names this gap. A tab of that build that had merely been left open lost nothing in my one try: it said that it couldn't save.
4. **A tab that's still running the build before fresh offenses deals repeats,** 3 times in 8 after C, even with the new build open beside it. README.md names this gap.
5. **Any change replaces an unreadable save, even a choice in one blank of the notebook.** The page warns first, and the old text stays in the browser's storage, but the page has no way to get it back. One damaged save costs every treaty.
