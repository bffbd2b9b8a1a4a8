# The Neighbor's Flagpole

A game of deduction across a very small border. Each morning you raise, hold or lower your telescoping flagpole, and the neighbor answers by a secret policy. Work the policy out, predict five responses in a row, and then get both poles down to 3 or lower. There's no reset, so every experiment stays in the history.

It's a web page of HTML and SVG, written in Stet. Stet's pages are experimental, and this one has been tried only in Chromium. It needs Node 22.15 or later to build.

    stet run --watch    # serves it at http://127.0.0.1:8080
    stet test           # runs the tests, some of them in Chromium
    stet test --scripts # runs those in test/ too, which need Python 3
    stet prove          # proves the claims
    stet release        # writes the site to site/dist

## How to play

Pick a prediction (keys 1, 2, 3), and then your own move (R, H, L). A policy has three articles, and the first that applies decides the day:

1. **The anniversary** comes every 3 to 5 days, and always brings the same move.
2. **The grudge** follows one kind of offense, and lasts 2 to 4 days. Each new offense starts the count again.
3. **The habit** decides any other day, from the last three days at most.

The **chronicle** shows every day, as a chart or as a ledger to filter. Fill in the blanks of **your theory**, and it's checked against each of those days. A day gets ✓ if it fits, a dot if it doesn't but some way of finishing the theory would give its move and sign, and otherwise ✗. Once it's finished, you can **pencil in** days ahead, and see where the theory says they lead. The ledger lists those in words, apart from its table, so no filter finds them. If you're stuck, a **spy** will steal an article, which replaces yours in the notebook, and which the treaty records. With all three stolen and the talks open, the spy will also show a way down.

Once the talks are open, you can **present your theory** to their ruler, if it's whole and clashes with no day. There's one audience a morning at most, and it spends no day. The ruler considers every way that you could play on until peace. A theory fails on a day if it gets wrong their move, or a sign that their temper shows before peace.

- If it can never fail, it's **confirmed**, however it's worded. That stands for good, and there are no more audiences.
- Otherwise you get a **dare**: the fewest moves, none making peace, after which it fails on the next day. Among equally short dares the ruler prefers hold, then lower, then raise, at the first move that differs. On that morning you can pencil the dare in, if it has any moves.

Peace uncovers the policy, and which days gave offense. The treaty counts and lists the audiences, compares each article with your notebook's or says that it was stolen, and shows **the shortest way** that the game could have gone. With no article stolen, a confirmation earns the Order of the Open Book, or its Grand Cross if it came at the first audience. Finished histories are kept under **Treaties**, which opens at the newest. Pick another from its numbered list, or step to an older or a newer one.

Peace also opens the next border, where you choose how much the neighbor gives away. A new neighbor's offense is neither of the last two neighbors', and the dialog quotes those that are ruled out. An older offense may come back. The habit is any of the nine that the last neighbor didn't have, each as likely, except as below.

## What the owner has settled

- The deal stays as strict as it is. So when "make the same move as them that day" and "fail to hold on their anniversary" are both ruled out, the habit is any of the four that can be dealt, except the last neighbor's, each as likely. Those are the one that reverses our last move, and those that lower if we just held, if our last two moves match, or if we just matched their move. The other six have no policy with another offense that passes the dealer's checks.
- Some offenses are likelier than others, and a cycle of three moves may bring the poles down.
- Older builds and unreadable saves stay as they are. An older build may drop a plan or the audiences, or deal a repeated offense, and any change replaces a save that can't be read.

## Where the brief was silent

- Poles run from 1 to 12, and start at 8. A move past either end counts as that move, and the pole stays put. So a prediction is of the neighbor's order, and not of its height.
- Five in a row opens the talks for good. Until then each day needs a prediction, and afterward it's optional. If both poles are already low, the fifth right prediction makes peace at once.
- The policy is secret until peace, apart from any article that a spy has stolen. Until then the page shows nothing of it beyond the neighbor's moves, the signs that its temper allows and the ruler's replies. A candid neighbor shows which past days were anniversaries and which were grudges, a guarded one shows only the anniversaries, and an inscrutable one shows neither.
- Each offense's grudge expires, within 4 days. A neighbor may stay cross for longer, for as long as it's offended afresh.
- Each border has one running history, and only peace ends it.
- A tab ignores any order within half a second of the last that it took, so that a double click doesn't spend two days. The keys don't play from a blank, or while a dialog or a filter is open.
- In a blank whose list is closed, R, H, L, 1, 2 and 3 change nothing, and the page says that Esc gets them back. Esc leaves the blank. The arrows, the other keys and an open list work as the browser has them.
- A plan is kept with its border, so it outlasts a reload and is the same in every tab. Following it uses it up, and straying from it or making peace ends it, whichever tab gives the order. It's hidden, but kept, while the theory is unfinished, even if it's a dare.
- Each day is marked by itself, so two dots may need different finishings. An unfinished article may be finished in any way, whatever is in its blanks so far. A grudge about their anniversary is unfinished until the anniversary is finished too, as the notebook says, even if it was stolen.
- A pencilled day shows the anniversary or grudge that the theory expects, even where the neighbor would hide it.
- An audience is saved with its border, and is never lost or changed. A request for one is dropped if another tab has meanwhile changed the morning, the border or the theory, or had that morning's audience.
- The day that a dare names may be the one that makes peace. A sign that only peace uncovers doesn't count against a theory, so the chronicle may then show a clash for one that was confirmed. If it does, and the notebook has that theory, a line beside the confirmation says that it got every move right, and missed only hidden signs. An anniversary that's worded another way, with the same days and move, is still that theory's.
- The treaty compares the notebook as it stood at peace, after which no tab can write in it. An article is unfinished there only if one of its own blanks is empty. Anniversaries with the same days and move are the same.
- No policy is dealt for which alternating two moves from the start brings both poles to 3 or lower within 60 days. A saved border keeps its policy all the same.
- A border that was dealt before offenses had to be fresh may repeat one. So only the dialog for the next border says what's ruled out, and the notebook always offers all eight.
- The morning's prediction isn't saved. It's dropped by a reload, or when another tab saves anything, even a pencilled day.
- The game is saved in the browser, where it outlasts a crash, and is shared by its tabs. If another tab has already played the morning that this one shows, its order, pencilling or erasing is dropped and it catches up. Anything that it does at a border that another tab has left is dropped too.
- While the latest save has failed, a warning stays along the bottom of the window, above any dialog, and says that a reload would lose the unsaved play. It can't be dismissed, and play goes on. The next change tries again, and the warning goes once all is saved. If another tab has saved meanwhile, this one doesn't save over it, and warns until it's reloaded.
- The save can be read and edited, which is acceptable in a game for one. It includes the policy, so someone who reads it or clears it can cheat, and one that's been edited can give a wrong "Fewest possible", shortest way or past reply.
- If the save can't be read, the page says so and offers a new game, or the one that an earlier version left. Playing on replaces the save, though its text stays in the browser's storage.

## The rules that it keeps

The rules in these tables are **proved**, for every policy and history, by the claims in site/src/rules. The claims judge the neighbor by promises.stet, which states the three articles a second time, apart from the code that plays them. Two gaps apply throughout:

- The proofs cover the rules of the game, and not the page around them. Passing on your clicks, drawing and wording the results, and saving are only tested.
- They say that an answer is right, and not that one comes. That a deal or a reply finishes is only tested.

| Playing a day | Where |
|-|-|
| A pole moves one whole step as ordered, and never goes below 1 or above 12. | `moved`, `Day.followed_by`, `moves_in_steps` |
| The neighbor decides from earlier days alone. Your move and your prediction can't change that morning's response. | `History`, `cannot_peek` |
| The neighbor follows the first article that applies. A grudge lasts exactly its own length after the latest offense, and never more than 4 days. | `Policy.answer` |
| The neighbor forgets any move made more than 5 days ago, though the poles' heights remain. It's 5 because some offenses take two days to give. | `forgets` |
| There's peace exactly when five predictions in a row have been right, and both poles are at 3 or lower. | `History.is_at_peace` |
| Until peace, an order adds one day, with your move and your prediction. It uses up a day of your plan if it follows it, and ends the plan if it strays or makes peace. Nothing else changes. | `Posting.plays_to`, `Career.carry_out` |
| Nothing that you do removes or changes a past day, a prediction, an audience or a treaty. You can't leave a border before peace. | `Career`, `Posting`, `Career.moves_on_to` |
| A tab that's a morning behind can't give an order, change the plan or have an audience. One that's a border behind can't do anything. | `Career.carry_out` |

The dealer draws policies at random, and throws back any that fails a check. So the first four rules below are checked on every deal. What's proved is that the checks are right, and that no deal skips them.

| A new neighbor | Where |
|-|-|
| Peace can be reached from the start, in 14 days or fewer. | `Posting`, `is_fair`, `deal`, `begin`, `Career.moves_on_to` |
| No game is shorter than "Fewest possible", and "The shortest way" is a game of just that length. | `is_fair`, `Survey`, `Posting.shortest_way` |
| Whatever you've done, both poles can still be brought to 3 or lower within 30 days. | `is_fair`, `Survey`, `follows_from_moves` |
| Alternating two moves from the start doesn't bring both poles to 3 or lower within 60 days. | `resists_alternating` |
| Its offense is neither of the last two neighbors', and its habit isn't the last one's. The list of what's ruled out has just those offenses, each once. | `Career.moves_on_to`, `deal`, `Career.ruled_out` |
| It has the temper that you chose, and starts with no days, theory, plan, stolen article or audience. | `Career.moves_on_to` |

| Your notebook and plan | Where |
|-|-|
| The notebook keeps what you write, except over a stolen article or after peace. Filling in one blank changes no other. | `Posting.revises_to`, `Theory.filled_in` |
| A spy copies just the article that you asked for. | `Posting.steals_to` |
| Your theory says just what's in its blanks, and is whole once all seven are filled. | `Theory.anniversary`, `Theory.grudge`, `Theory.policy` |
| A whole theory fits exactly the days whose move and sign it gets right, and gets no dots. | `Theory.verdict` |
| Any theory clashes with exactly the days whose move and sign no way of finishing it would give. So it never clashes if its finished articles are the true ones. Any other day gets ✓ or a dot, and for an unfinished theory, which of those is only tested. | `Theory.verdict`, `truth_never_clashes` |
| Until peace, pencilling adds a day to the end of your plan, erasing takes off the last, and a dare or the spy's way down replaces it. None of them changes anything else, and only they or an order can change the plan. | `Posting.replans_to`, `Career.carry_out` |
| Pencilled days have just the moves and heights that your theory leads to. | `rehearse` |

| Audiences and the treaty | Where |
|-|-|
| You get an audience exactly when the talks are open, there's no peace yet, and the notebook has the whole theory that you present, with no clash. There's one a morning at most, and none after a confirmation. | `Posting.grants_audience`, `Posting.presents_to` |
| An audience records its day, your theory and the reply, and changes nothing else. | `Posting.presents_to` |
| The ruler never lies. A confirmed theory can't fail before peace, however you play on. A dare makes no peace, and your theory fails on the day after it. It's the shortest dare, and the ruler's preferred one of that length. | `Hearing.deserves`, `Hearing.reply` |
| You earn the Open Book exactly when a theory was confirmed and nothing was stolen, and its Grand Cross if that was at the first audience. Any other honor goes by the number of articles stolen. | `honor_of` |
| The treaty says that an article was stolen exactly when it was, and then doesn't compare it with yours. | `likeness_of` |
| Unless it was stolen, the treaty calls your finished anniversary the same exactly when it has the true one's days and move. | `likeness_of`, `compare` |

The page draws a border from a *briefing*, which is a record of all that the player may know.

| What you're told | Where |
|-|-|
| Until peace, the briefing keeps the secret. It tells you nothing of the policy beyond the neighbor's moves, the signs that its temper shows, the ruler's replies and what you've stolen. | `keeps_secret` |
| The briefing has the border's real days, streak, talks, peace, theory, plan and audiences, and each stolen article exactly. | `Briefing.new` |
| Each day in the chronicle has its own moves, prediction and sign. Your theory's mark for a day depends on just that day and those before. | `Posting.entries` |

These are **checked at run time**.

- A saved game is read only if its days follow from its policy, its solution reaches peace and its treaties are at peace. The rules for a new neighbor and the ruler's past replies aren't checked again, so an older or edited save may not meet them all.
- Each deal throws back a policy if one move, made every day for 60 days, brings the poles down or draws one response five times running. It's proved that no deal skips that check, and the check itself is only tested.

These are **only tested**.

- The page shows no more than the briefing. game.stet gives the views a policy or the offenses that are ruled out only at peace, and a way down only once all three articles are stolen. secrecy.tests swaps the neighbor for others who have shown the same, and compares the page's words, and each element's place, class, style, shape, position, color and title. That's after four days at each temper, and it compares words and classes with the talks open too, at a second border, at the question before an audience, and after the same dare from different neighbors.
- test/secrecy.py compares the page's whole HTML in the same way, for neighbors, histories, theories, plans and spies that it draws. It tries each temper at four stages, at the first border and a later one, and opens the ledger, a filter and each dialog that there is before peace. Its histories have 9 days at most, and it doesn't look at timing.
- The words of each offense, reprisal and habit name the right case.
- A candid or guarded neighbor does show its signs, with the right one for each article. The proved rules that mention signs take that as given.
- The dealer finds a policy, for every habit and after any two offenses, and each habit that's left is as likely. It goes by a table of which habits and offenses go together, which a test compares with the dealer's checks, trying every policy wherever the table says no. It's proved that no deal is asked for that the table rules out.
- That the dialog for the next border quotes what's ruled out, and when a confirmed theory's clashes are explained.
- The ruler's reply comes within a second. test/audience.py times the hardest case that we know of, after 1,000 days, which takes about half of that.
- The words of a reply, with the day that a dare names, the reason that's given when there's no audience, and that "Pencil in the dare" passes on the dare's moves.
- How the treaty compares a grudge or a habit, which articles it calls unfinished, and what it quotes.
- The check on repeating one move agrees with 200 days of play, for every policy.
- The numbers and signs of pencilled days, and that every tab shows the saved plan.
- The ledger has the same pencilled days and offenses as the chart, and every column is whole at 1280 by 800.
- A career that was saved before plans were, or before audiences were, still opens with its honors. site/src/golden has one of each. A build from before then drops the plan or the audiences if it saves, and keeps the rest.
- A career whose neighbors share an offense still opens, with its policies. site/src/golden has one of those too. A tab that's still running a build from before offenses had to be fresh may deal a repeat.
- The warning about saving shows exactly when a reload would lose something, in drawn runs of play during which storage fills and is freed.
- Everything else on the page: that it passes on the move and the prediction that were chosen and the morning that it showed, that a day needs a prediction until the talks open, the figures, the drawings, the keys and what they do in a blank, choosing among the treaties, the half second between orders, saving, and two tabs at once. test/crash.py kills Chromium in the middle of a game.

## Known limits

- In a window 320 pixels wide, the Lower buttons stick out of the desk.
- In a short window, the warning about saving can cover the desk's buttons until the page is scrolled.

## The code

site/src/rules has the game, with no vars or views. Its proofs/ has the lemmas about the dealer's search, the ruler's, and the marks of an unfinished theory. game.stet has the page's state, views/ draws it from a briefing, and clauses.stet and words.stet have the wording. saved/ records the layout of a saved game. In test/, chromium.py drives the browser for the three scripts, and neighbors.py is a plain model that writes their saves.

The page uses Stet's look, icons, dialogs, tabs, shortcuts and extra/data_table. It leaves some parts that might have fitted. Treaties has a select and not widgets/tabs, since a career outgrows one row. The chart doesn't use extra/zoomable, since it grows in one direction and only has to scroll. News of each day stays in a fixed line and not in widgets/toasts, since it's worth reading until the next move. Nor is the warning about saving a toast, since those can be dismissed. A chart column's hint is an SVG title and not widgets/tooltips, since the ledger gives the keyboard the same facts about every day, past or pencilled. Audiences are a list and not a data table, since each is a few sentences, with nothing to sort or filter by.
