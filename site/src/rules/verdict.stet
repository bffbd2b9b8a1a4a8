// How a theory stands up to one day of the record. A verdict isn't given the secret, so it tells
// only what could be worked out from the chronicle.
import ./poles { Day, Move }
import ./policy {
  Anniversary, Answer, Article, Grudge, Habit, Offense, Policy, Reprisal, longest_grudge,
  longest_year,
}
import ./promises { article_due, move_due }
import ./temper { Sign, Temper, sign_of }
import ./theory { Theory }

part proofs/verdict

// A day is unexplained if the theory misses it, but some way of finishing it wouldn't.
pub type Verdict = fits | clashes | unexplained

// Whether some wording of that article would apply after `earlier`, and call for this move.
fn could_call_for(theory: Theory, article: Article, earlier: [Day], move: Move) -> Bool {
  match article {
    // An anniversary can be put on any day and given any move, and no article overrules it.
    :anniversary => true
    :grudge => grudge_for(theory, earlier, move) is not none
    :habit => Habit.all.any(habit => habit.move(earlier) == move)
  }
}

// A grudge that would call for this move after `earlier`, and the anniversary that it goes with.
fn grudge_for(theory: Theory, earlier: [Day], move: Move) -> (Grudge, Anniversary)? {
  reprisal = try Reprisal.all.first_where(it => it.move(earlier) == move)

  // The longest grudge applies whenever a shorter one would. The longest year lets an unfinished
  // anniversary fall on any day that it goes back to, without falling on this morning too.
  for date in 1..=longest_year {
    anniversary = theory.anniversary() else Anniversary { year: longest_year, date, move }
    if anniversary.falls_on(earlier.size + 1) { continue }
    for offense in Offense.all {
      grudge = Grudge { offense, length: longest_grudge, reprisal }
      if grudge.days_left(earlier, anniversary) > 0 { return (grudge, anniversary) }
    }
  }

  none
}

// Whether that policy is a way of finishing this theory. An unfinished article may become anything,
// whatever is in its blanks so far.
spec fn can_become(theory: Theory, whole: Policy) -> Bool {
  (theory.anniversary() is none or theory.anniversary() == whole.anniversary)
    and (theory.grudge_if_checkable() is none or theory.grudge_if_checkable() == whole.grudge)
    and (theory.habit is none or theory.habit == whole.habit)
}

// Whether that policy would have given this `response` and this `sign` after `earlier`.
spec fn would_give(
  whole: Policy,
  earlier: [Day],
  response: Move,
  sign: Sign?,
  temper: Temper,
) -> Bool {
  article = article_due(whole, earlier)
  move_due(whole, article, earlier) == response and sign_of(temper, article) == sign
}

// Judges the theory by the `response` and the `sign` that followed `earlier`.
pub fn verdict_of(
  theory: Theory,
  earlier: [Day],
  response: Move,
  sign: Sign?,
  temper: Temper,
) -> Verdict {
  claim if result == :fits { theory.answer(earlier)?.move == response }

  // A whole theory fits just the days on which it would have shown what the neighbor did.
  claim if theory.policy() is some(whole) {
    (result == :fits) == would_give(whole, earlier, response, sign, temper)
  }

  // Any theory clashes with just the days that no way of finishing it would explain. A whole
  // theory is its own only finishing, so it leaves no day unexplained.
  claim (result != :clashes) == any whole: Policy {
    can_become(theory, whole) and would_give(whole, earlier, response, sign, temper)
  }

  proof articles_are_enough(theory, earlier, response, sign, temper)
  expected = theory.answer(earlier)
  if expected is some(answer)
      and answer.move == response
      and sign_of(temper, answer.reason) == sign {
    return :fits
  }

  // An unfinished article excuses the miss if, once finished, it could decide the day as it went.
  has_excuse = Article.all.any(
    article => (expected is not some(answer) or article.overrules(answer.reason))
      and not theory.is_checkable(article)
      and sign_of(temper, article) == sign
      and could_call_for(theory, article, earlier, response)
  )
  if has_excuse { :unexplained } else { :clashes }
}

// The notebook never talks a player out of the truth. If every finished article is right, then no
// day clashes, however much is still blank or hidden.
pub proof fn truth_never_clashes(theory: Theory, secret: Policy, earlier: [Day], temper: Temper) {
  require theory.anniversary() is none or theory.anniversary() == secret.anniversary
  require theory.grudge_if_checkable() is none or theory.grudge_if_checkable() == secret.grudge
  require theory.habit is none or theory.habit == secret.habit

  spec real = secret.answer(earlier)
  claim verdict_of(theory, earlier, real.move, sign_of(temper, real.reason), temper) != :clashes
}
