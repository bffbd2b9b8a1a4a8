// The line of news under the picture.
import ../rules/nations
import ../rules/briefing { Briefing }
import ../words

pub view Gazette(briefing: Briefing) {
  <p class="gazette" role="status">
    if briefing.entries.last() is some(entry) {
      <b>"Day {entry.number}. "</b>
      {words.report(briefing.days, entry.sign, briefing.nation)}
    } else {
      <b>"You are Flagmaster of {nations.home}. "</b>
      "{briefing.nation.ruler}’s pole follows a secret policy. Experiment, and work it out."
    }
  </p>
}
