# The Neighbor's Flagpole

A game of deduction across a very small border. Each morning you raise, hold or lower your telescoping flagpole, and the neighbor answers by a secret policy. Work the policy out, predict five responses in a row, and then get both poles down to 3 or lower. There's no reset, so every experiment stays in the history.

It's a web page of HTML and SVG, written in Stet. Stet's pages are experimental, and this one has been tried only in Chromium. It needs Node 22.15 or later to build.

    stet run --watch    # serves it at http://127.0.0.1:8080
    stet test           # runs the tests, some of them in Chromium
    stet prove          # proves the claims
    stet release        # writes the site to site/dist

## How to play

Pick a prediction (keys 1, 2, 3), and then your own move (R, H, L). A policy has three articles, and the first that applies decides the day:

1. **The anniversary** comes every 3 to 5 days, and always brings the same move.
2. **The grudge** follows one kind of offense, and lasts 2 to 4 days. Each new offense starts the count again.
3. **The habit** decides any other day, from the last three days at most.

The **chronicle** shows every day, as a chart or as a ledger to filter. Fill in the blanks of **your theory**, and it's checked against each of those days. Once it's finished, you can **pencil in** days ahead, and see where the theory says they lead. If you're stuck, a **spy** will steal an article, which the treaty records. With all three stolen and the talks open, the spy will also show a way down.

Peace uncovers the policy and opens the next border, where you choose how much the neighbor gives away. Finished histories are kept under **Treaties**.

## Where the brief was silent

- Poles run from 1 to 12, and start at 8. A move past either end counts as that move, and the pole stays put. So a prediction is of the neighbor's order, and not of its height.
- Five in a row opens the talks for good. Until then each day needs a prediction, and afterward it's optional. If both poles are already low, the fifth right prediction makes peace at once.
- Each border has one running history, and only peace ends it.
- An order within 0.4 seconds of the last is ignored, so that a double click doesn't spend two days.
- The game is saved in the browser, and shared by its tabs. The save includes the policy, so someone who reads it or clears it can cheat. A damaged save gives a new game.

## The rules that it keeps

These are **proved**, for every policy and history. The claims are in site/src/rules.

| Rule | Where |
|-|-|
| A pole moves one whole step in the direction ordered, unless it holds or is at the end of its travel. | `moved`, `moves_in_steps` |
| The neighbor's response follows from earlier days alone. No move or prediction changes that morning's response. | `History`, `cannot_peek` |
| The neighbor acts on a grudge only within 4 days of an offense, and nothing that happened more than 5 days ago affects a response, except through the poles' heights. The fifth day is there because some offenses take two days to give. | `Policy.answer`, `forgets` |
| Every policy in play comes with a legal game that reaches peace from the start. That holds because it's checked on every deal, and a policy that fails is thrown back. | `Posting`, `deal` |
| There's peace exactly when five predictions in a row have been right, and both poles are at 3 or lower. | `History.is_at_peace` |
| Playing, theorizing, spying and moving on never remove or change a past day or prediction, and a border can't be left before peace. | `Career`, `History.play` |
| If each finished article of a theory is right, no day is judged to clash with it. Giving the judge the right day is only tested. | `truth_never_clashes` |

These are **only tested**.

- Each offense, reprisal, habit and anniversary does what its words say.
- The dealer finds a policy, for every habit.
- A dealt policy can be solved in 14 days, and no blunder leaves low poles more than 30 days off. No single move, made every day, brings the poles down or draws one response five times running. The dealer checks these on every deal. It's proved that its search loses nothing by merging alike histories, but not that the search is right.
- "Fewest possible" is the fewest, which is compared with trying every list of up to 12 moves.
- Everything on the page: the figures, the drawings, the keys, saving, and two tabs at once.

## The code

site/src/rules has the game, with no vars or views. game.stet has the page's state, views/ draws it, and clauses.stet and words.stet have the wording. saved/ records the layout of a saved game.

The page uses Stet's look, icons, dialogs, tabs, shortcuts and extra/data_table. It leaves three parts that might have fitted. The chart doesn't use extra/zoomable, since it grows in one direction and only has to scroll. News of each day stays in a fixed line and not in widgets/toasts, since it's worth reading until the next move. A chart column's hint is an SVG title and not widgets/tooltips, since the ledger already gives the same facts to the keyboard.
