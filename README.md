# The Neighbor's Flagpole

This is a game of deduction across a very small border. Each morning you raise, hold or lower your telescoping flagpole, and the neighbor moves theirs by a secret policy. Work the policy out, predict five of their moves in a row, and then get both poles down to 3 or lower. There's no reset, so every experiment stays in the history.

## Starting it

The game is a web page of HTML and SVG, written in Stet. Building it needs Node 22.15 or later.

    stet run --watch    # serves it at http://127.0.0.1:8080
    stet test           # runs the tests, some of them in Chromium
    stet test --scripts # runs those in test/ too, which need Python 3
    stet prove          # proves the claims
    stet release        # writes the site to site/dist

## Your first mornings

Each morning, first predict that they'll raise, hold or lower, with the buttons or the keys 1, 2 and 3. Then give your own order, with R, H or L, which ends the day.

Your first neighbor is always candid Grumbold, but its policy is dealt at random. Try this in a new game, reading the news under the picture after each day.

| Press | To | The news begins |
|-|-|-|
| 2, then L | predict a hold, and lower | Day 1. We lowered to 7. |
| 2, then H | predict a hold, and hold | Day 2. We held at 7. |
| 3, then R | predict a lowering, and raise | Day 3. We raised to 8. |

The rest of the news is what Grumbold did, and the desk says whether you predicted it. The **chronicle** keeps every day, as a chart or as a ledger to filter.

By day 5 you'll have seen bunting, which marks an anniversary. A cloud marks a grudge, and any other day shows their habit. Fill in your guesses under **Your theory**, and the chronicle marks the days that they fit. The notebook then says what your theory expects today, so predict that. If you're stuck, a **spy** will steal an article.

## The rules

A rule that's proved ends with the names of its claims, which are in site/src/rules. Take any other as only tested. [A later section](#what-is-proved-and-what-is-only-tested) says more about both.

### Days and peace

- Poles start at 8, and move one whole step as ordered, from 1 to 12. A move past either end counts as that move, though the pole stays put, so you predict an order and not a height. (Proved: `latest`, `moved`, `Day.followed_by`, `moves_in_steps`.)
- Until peace, an order adds one day, with your move and your prediction. It changes nothing else but your plan. (Proved: `Posting.plays_to`, `Career.carry_out`.)
- Five right predictions in a row open the talks for good. There's peace exactly when they're open and both poles are at 3 or lower, so if the poles are already low, the fifth makes peace at once. (Proved: `History.are_talks_open`, `History.is_at_peace`.)
- Each day needs a prediction until the talks open, and after that it's optional.
- Each border has one running history, which you can't leave before peace. Nothing that you do removes or changes a past day, a prediction, an audience or a treaty. (Proved: `Career`, `Posting`, `Career.moves_on_to`.)

### The neighbor's policy

A policy has three articles.

1. **The anniversary** comes every 3 to 5 days, and always brings the same move.
2. **The grudge** follows one kind of offense, and lasts 2 to 4 days.
3. **The habit** decides any other day, from the last three days at most.

The neighbor keeps to these rules.

- It follows the first article that applies. A grudge lasts exactly its own length after the latest offense, so a neighbor stays cross for over 4 days only if it's offended afresh. (Proved: `Policy.answer`.)
- It decides from earlier days alone, so your move and your prediction can't change that morning's response. (Proved: `History`, `cannot_peek`.)
- It forgets any move made more than 5 days ago, though the heights remain. It's 5 because some offenses take two days to give. (Proved: `forgets`.)

### What you're told

The page draws a border from a *briefing*, which is a record of all that you may know.

- A neighbor's *temper* decides its signs. A candid one shows which past days were anniversaries and which were grudges, a guarded one shows only the anniversaries, and an inscrutable one shows neither.
- Until peace, the briefing tells you nothing of the policy beyond the neighbor's moves, those signs, the ruler's replies and what you've stolen. (Proved: `keeps_secret`.)
- The briefing has the border's real days, streak, talks, peace, theory, plan and audiences, and each stolen article exactly. Each day has its own moves, prediction and sign. (Proved: `Briefing.new`, `entries_of`.)
- Peace uncovers the policy, every sign, and which days gave offense.

### Your theory and the spy

- The notebook keeps what you write, except over a stolen article or after peace. Filling in one blank changes no other. (Proved: `Posting.revises_to`, `Theory.filled_in`.)
- Your theory says just what's in its blanks, and is whole once all seven are filled. (Proved: `Theory.anniversary`, `Theory.grudge_if_checkable`, `Theory.policy`.)
- An article is finished once its own blanks are filled. But a grudge about their anniversary waits for the anniversary too, as the notebook says, even if it was stolen.
- A day gets ✗ exactly when no way of finishing the theory would give its move and sign. An unfinished article may be finished in any way, whatever is in its blanks so far. So nothing clashes if the finished articles are the true ones. (Proved: `verdict_of`, `truth_never_clashes`.)
- A whole theory gets ✓ on all the days that it doesn't clash with. (Proved: `verdict_of`.)
- An unfinished theory gets ✓ where it fits, and a dot where it doesn't but some finishing would.
- Each day is marked from just that day and those before, so two dots may need different finishings. (Proved: `entries_of`.)
- A spy copies just the article that you asked for, in place of yours. (Proved: `Posting.steals_to`.)
- With all three stolen and the talks open, the spy will also pencil in a way down.

### Plans

Once your theory is whole, you can **pencil in** days ahead.

- Until peace, pencilling adds a day to the end of the plan, erasing takes off the last, and a dare or the spy's way down replaces it. None of them changes anything else. (Proved: `Posting.replans_to`, `Career.carry_out`.)
- An order that follows the plan uses up a day of it, and one that strays or makes peace ends it. Nothing else can change the plan. (Proved: `Posting.plays_to`, `Career.carry_out`.)
- Pencilled days have just the moves and heights that your theory leads to. (Proved: `rehearse`.)
- They show the anniversary or grudge that the theory expects, even where the neighbor would hide it. The ledger lists them in words, apart from its table, so no filter finds them.
- A plan is saved with its border, so it outlasts a reload and is the same in every tab. It's hidden, but kept, while the theory is unfinished, even if it's a dare.

### Audiences

You can **present your theory** to their ruler, who considers every way that you could play on until peace. A theory *fails* on a day if it gets wrong their move, or a sign that their temper shows before peace.

- You get an audience exactly when the talks are open, there's no peace yet, and the notebook has the whole theory that you present, with no clash. There's one a morning at most, and none after a confirmation. (Proved: `Posting.grants_audience`, `Posting.presents_to`, `tells_of_obstacle`.)
- An audience records its day, your theory and the reply. It changes nothing else, and spends no day. (Proved: `Posting.presents_to`.)
- A theory that can never fail is **confirmed** for good, however it's worded. Any other gets a **dare**, which is the fewest moves, none making peace, after which it fails on the next day. Among equally short dares the ruler prefers hold, then lower, then raise, at the first move that differs. (Proved: `Hearing.deserves`, `Hearing.reply`.)
- The day that a dare names may be the one that makes peace. You can pencil a dare in on the morning that it's given, if it has any moves.
- Peace may uncover a sign that clashes with a confirmed theory. If the notebook has that theory, a line beside the confirmation says that it got every move right, and missed only hidden signs. It's still that theory if its anniversary is worded another way, with the same days and move.

### The treaty

- The treaty counts the stolen articles, and counts and lists the audiences.
- You earn the Order of the Open Book exactly when a theory was confirmed and nothing was stolen, and its Grand Cross if that was at the first audience. Any other honor goes by the number of articles stolen. (Proved: `honor_of`.)
- The treaty says that an article was stolen exactly when it was. It compares any other with your notebook as that stood at peace. Your finished anniversary is the same exactly when it has the true one's days and move. (Proved: `likeness_of`, `compare`, `Posting.revises_to`.)
- A grudge or a habit is the same if each blank is, and an article that differs is quoted. The treaty calls an article unfinished only if one of its own blanks is empty.
- No game is shorter than "Fewest possible", and **The shortest way** is a game of just that length. (Proved: `is_fair`, `Survey`, `Posting.shortest_way`.)
- Finished histories are kept under **Treaties**, which opens at the newest. You can pick another from its numbered list, or step to an older or a newer one.

### A new neighbor

Peace opens the next border, where you choose the neighbor's temper. The dealer draws policies at random and throws back any that fails a check, so "Fewest possible" and the first three rules here are checked on every deal. What's proved of those is that the checks are right, and that no deal skips them.

- Peace can be reached from the start, in 14 days or fewer. (Proved: `Posting`, `is_fair`, `deal`, `begin`, `Career.moves_on_to`.)
- Whatever you've done, both poles can still be brought to 3 or lower within 30 days. (Proved: `is_fair`, `Survey`, `follows_from_moves`.)
- Alternating two moves from the start doesn't bring them there within 60 days. (Proved: `resists_alternating`.)
- Nor does making one move every day for 60 days, which also never draws one response five times running. No deal skips that check, as `deal` proves, but the check itself is only tested. A cycle of three moves may bring the poles down.
- The border has the temper that you chose, and starts with no days, theory, plan, stolen article or audience. (Proved: `Career.moves_on_to`.)
- The offense is neither of the last two neighbors', and the habit isn't the last one's. The list of what's ruled out has just those offenses, each once. (Proved: `Career.moves_on_to`, `deal`, `Career.ruled_out`.)
- An older offense may come back, and some offenses are likelier than others. Only the dialog for the next border quotes what's ruled out. The notebook always offers all eight, since an older save may repeat one.
- Each of the other nine habits is as likely, unless "make the same move as them that day" and "fail to hold on their anniversary" are both ruled out. Then six habits have no policy that passes the checks, and each of the other four is as likely, except the last neighbor's. Those are the one that reverses our last move, and those that lower if we just held, if our last two moves match, or if we just matched their move.

### Keys and clicks

- A tab ignores any order within half a second of the last that it took, so that a double click doesn't spend two days.
- The keys don't play from a blank, or while a dialog or a filter is open.
- In a blank whose list is closed, R, H, L, 1, 2 and 3 change nothing, and the page says to press Esc, which leaves the blank. The arrows, the other keys and an open list work as the browser has them.

### Saving

- The game is saved in the browser, with its audiences and treaties, and outlasts a crash.
- The morning's prediction isn't saved. It's dropped by a reload, or when another tab saves anything, even a pencilled day.
- While the latest save has failed, a warning stays along the bottom of the window, above any dialog, and says that a reload would lose the unsaved play. It can't be dismissed, and play goes on. The next change tries again, and the warning goes once all is saved.
- A save is checked each time that it's read. Its days must follow from its policy, its solution must reach peace, and its treaties must be at peace.
- If it can't be read, the page says so and offers a new game, or the one that an earlier version left. Any change then replaces the save, though its text stays in the browser's storage.
- A career that was saved before there were plans, audiences or fresh offenses opens with its policies and honors. The rules for a new neighbor and the ruler's past replies aren't checked again, so an older or edited save may not meet them all.
- An older build drops the plan or the audiences when it saves, if it doesn't know of them, and keeps the rest. It may also deal a repeated offense.
- The save can be read and edited, which is acceptable in a game for one. It includes the policy, so someone who reads it or clears it can cheat, and an edited one can give a wrong "Fewest possible", shortest way or past reply.

### Several tabs

- A browser's tabs share one game, and one that's refused for being behind catches up.
- A tab that's a morning behind can't give an order, change the plan or have an audience, and one that's a border behind can't do anything. A request for an audience is also dropped if another tab has changed the theory, or had that morning's audience. (Proved: `Career.carry_out`, `Posting.presents_to`.)
- If another tab saves while this one has unsaved play, this one doesn't save over it, and warns until it's reloaded.

## What is proved, and what is only tested

The rules that are marked as proved hold for every policy and history. Their claims judge the neighbor by promises.stet, which states the three articles a second time, apart from the code that plays them. The proofs leave three gaps, which are only tested.

- They don't cover the page. Passing on your clicks and keys, with the morning that was shown, is only tested, and so are the words, the figures, the drawings and saving.
- They say that an answer is right, and not that one comes. Tests show that the dealer finds a policy for every habit and after any two offenses. It goes by a table of which habits and offenses go together, which a test compares with its checks, and it's proved that no deal is asked for that the table rules out. test/audience.py expects the ruler to reply within a second, after 1,000 days, in the hardest case that we know.
- They take as given that a candid or guarded neighbor shows the right sign for each article.

The other rules are only tested too, though no test runs an older build, or a save that's been edited to cheat. Most tests are examples, and these go further.

- Two tests check that the page shows no more than the briefing, by swapping the neighbor for others who have shown the same. secrecy.tests compares words and drawings. test/secrecy.py compares the whole HTML, at each temper and with each dialog open, for drawn histories of up to 9 days. Neither looks at timing.
- An unfinished theory's marks are compared with every way of finishing it, for drawn theories.
- The check on repeating one move is compared with 200 days of play, for every policy.
- The ledger is compared with the chart's pencilled days and offenses, and has every column whole at 1280 by 800.
- The warning about saving shows exactly when a reload would lose something, in drawn runs of play during which storage fills and is freed.
- test/crash.py kills Chromium in the middle of a game, and expects to find every day.

## Known limits

- In a window 320 pixels wide, the Lower buttons stick out of the desk.
- In a short window, the warning about saving can cover the desk's buttons until the page is scrolled.
- Stet's pages are experimental, and this one has been tried only in Chromium.

## The code

The code is in site/src, and saved/ records the layout of a saved game.

- rules/ has the game, with no vars or views. posting.stet has what you can do at a border, and briefing.stet has what you're told. theory.stet keeps the blanks, and verdict.stet marks the days. The lemmas are in rules/proofs/.
- game.stet has the page's state, and views/ draws it from a briefing. The views get a policy or the offenses that are ruled out only at peace.
- clauses.stet words a policy. words.stet words the news, the signs, the ruler's replies, the citations, the tempers and both questions. Labels, short remarks and the help are in the views that show them, and the nations' names are in rules/nations.stet.
- Tests sit beside what they test, except for saving.tests, two_tabs.tests and secrecy.tests, which cover the whole page. rules/helpers.tests builds borders, playing.tests drives the page, and golden/ has saves from earlier versions.
- In the project's test/, chromium.py drives the browser for the three scripts, and neighbors.py is a plain model that writes their saves.

promises.stet, the other spec functions, the tests' slow models and neighbors.py repeat the code in order to check it, so don't merge them with it.

The page uses Stet's look, icons, dialogs, tabs, shortcuts and extra/data_table. It leaves some parts that might have fitted.

- Treaties has a select and not widgets/tabs, since a career outgrows one row.
- The chart doesn't use extra/zoomable, since it grows in one direction and only has to scroll.
- The news and the warning about saving aren't widgets/toasts, since both have to stay in sight.
- A chart column's hint is an SVG title and not widgets/tooltips, since the ledger gives the keyboard the same facts.
- Audiences are a list and not a data table, since each is a few sentences, with nothing to sort or filter by.
