// The rules of the game. Their numbers come from the code that keeps them.
import widgets/dialog
import widgets/shortcuts
import ../commands { commands }
import ../rules/dealer { longest_solution }
import ../rules/poles { highest, lowest, sensible_height, starting_height }
import ../rules/policy { longest_grudge, longest_year, shortest_grudge, shortest_year }
import ./dialog_header { DialogHeader }
import ./symbols { SignIcon }

pub view Help(on.close) {
  <dialog.Dialog class="help" aria-label="How to play" on.close={on.close()}>
    <DialogHeader title="How to play" on.close={on.close()}/>
    <p>
      "Each morning, both countries raise, hold or lower their poles by one step. Predict the "
      "neighbor’s move "
      <b>"five days in a row"</b>
      " to open peace talks. Then get "
      <b>"both poles to {sensible_height} or lower"</b>
      ", and the treaty is signed."
    </p>
    <Articles/>
    <Promises/>
    <AudienceRules/>
    <h3>"If you’re stuck"</h3>
    <p>
      "Fill in your theory, and the chronicle marks each day ✓ if it fits and ✗ if it clashes. A "
      "dot means that an unfinished article might explain it. A spy can steal any article. Once "
      "you’ve stolen all three and opened the talks, you can ask the spy for a way down."
    </p>
    <h3>"Keys"</h3>
    <shortcuts.Sheet commands={commands}/>
  </dialog.Dialog>
}

view Articles() {
  <h3>"They follow the first of these that applies"</h3>
  <ol>
    <li>
      <b>"The anniversary. "</b>
      <SignIcon sign={:bunting}/>
      " In so small a country, a year lasts {shortest_year} to {longest_year} days. On one day of "
      "it, they always make the same move."
    </li>
    <li>
      <b>"The grudge. "</b>
      <SignIcon sign={:cloud}/>
      " One thing that we might do offends them. They take it badly for {shortest_grudge} to "
      "{longest_grudge} days, from the next morning. Offend them again, and the count starts over."
    </li>
    <li>
      <b>"The habit. "</b>
      "On any other day, they go by the last three days at most. Where there’s nothing to reverse, "
      "step toward or follow, they hold."
    </li>
  </ol>
}

view Promises() {
  <h3>"What you can count on"</h3>
  <ul>
    <li>"They decide from earlier days alone, and never see today’s move or any prediction."</li>
    <li>
      "Poles run from {lowest} to {highest}. A move past either end still counts, but the pole "
      "stays put. Before day 1, both had held at {starting_height}, which offended nobody."
    </li>
    <li>
      "There’s no reset, and no need for one. Someone who knew the policy could make peace in "
      "{longest_solution} days or fewer, and no blunder puts it out of reach."
    </li>
  </ul>
}

view AudienceRules() {
  <h3>"An audience with their ruler"</h3>
  <p>
    "Once the talks are open, you can present a whole theory that clashes with no day. There’s one "
    "audience a morning at most, and it spends no day. The ruler never lies, and considers every "
    "way that you could play on until peace."
  </p>
  <ul>
    <li>
      "If your theory could never get their move wrong, or a sign that they let you see, it’s "
      <b>"confirmed"</b>
      " for good, however it’s worded. With no article stolen, that earns the Order of the Open "
      "Book, or its Grand Cross at the first audience."
    </li>
    <li>
      "Otherwise you get a "
      <b>"dare"</b>
      ": the fewest moves, none making peace, after which your theory fails on the next day. You "
      "can pencil it in that morning, and you needn’t follow it."
    </li>
  </ul>
}
