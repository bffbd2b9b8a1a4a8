// The line of news under the picture.
import ../rules/nations
import ../rules/posting { Posting }
import ../words

pub view Gazette(posting: Posting) {
  live days = posting.history.days

  <p class="gazette" role="status">
    if posting.signs().last() is some(sign) {
      <b>"Day {@days.size}. "</b>
      {words.report(@days, sign, posting.nation)}
    } else {
      <b>"You are Flagmaster of {nations.home}. "</b>
      "{posting.nation.ruler}’s pole follows a secret policy. Experiment, and work it out."
    }
  </p>
}
