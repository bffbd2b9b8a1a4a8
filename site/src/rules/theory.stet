// The player's guess at a policy, and how it stands up to the record. A verdict isn't given the
// secret, so it tells only what could be worked out from the chronicle.
import json { Json }
import ./poles { Day, Move }
import ./policy {
  Anniversary, Answer, Article, Date, Grudge, GrudgeLength, Habit, Offense, Policy, Reprisal,
  YearLength, longest_grudge, longest_year,
}
import ./promises { article_due, move_due }
import ./temper { Sign, Temper, sign_of }

part proofs/theory

// An article counts only once all of its blanks are filled.
pub data Theory {
  year: YearLength? = none,
  date: Date? = none,
  celebration: Move? = none,
  offense: Offense? = none,
  reprisal: Reprisal? = none,
  length: GrudgeLength? = none,
  habit: Habit? = none,
}

pub Theory is Json

// What's written in one blank, where none rubs it out.
pub type Filling =
  | year(YearLength?)
  | date(Date?)
  | celebration(Move?)
  | offense(Offense?)
  | reprisal(Reprisal?)
  | length(GrudgeLength?)
  | habit(Habit?)

pub fn Theory.filled_in(self, filling: Filling) -> Theory {
  // A blank changes only if it's the one that's being filled.
  claim result.year == if filling is :year(it) { it } else { @year }
  claim result.date == if filling is :date(it) { it } else { @date }
  claim result.celebration == if filling is :celebration(it) { it } else { @celebration }
  claim result.offense == if filling is :offense(it) { it } else { @offense }
  claim result.reprisal == if filling is :reprisal(it) { it } else { @reprisal }
  claim result.length == if filling is :length(it) { it } else { @length }
  claim result.habit == if filling is :habit(it) { it } else { @habit }

  match filling {
    :year(year) => Theory { ..self, year }
    :date(date) => Theory { ..self, date }
    :celebration(celebration) => Theory { ..self, celebration }
    :offense(offense) => Theory { ..self, offense }
    :reprisal(reprisal) => Theory { ..self, reprisal }
    :length(length) => Theory { ..self, length }
    :habit(habit) => Theory { ..self, habit }
  }
}

// A day is unexplained if the theory misses it, but some way of finishing it wouldn't.
pub type Verdict = fits | clashes | unexplained

pub fn Theory.anniversary(self) -> Anniversary? {
  claim if result is some(it) {
    @year == it.year and @date == it.date and @celebration == it.move
  } else {
    @year is none or @date is none or @celebration is none
  }

  Anniversary { year: try @year, date: try @date, move: try @celebration }
}

pub fn Theory.grudge(self) -> Grudge? {
  claim if result is some(it) {
    @offense == it.offense and @length == it.length and @reprisal == it.reprisal
  } else {
    @offense is none
      or @length is none
      or @reprisal is none
      or (@offense == Offense.irreverence and @anniversary() is none)
  }

  // Nobody can tell who moved on an anniversary without knowing when those are.
  if @offense == Offense.irreverence and @anniversary() is none { return none }
  Grudge { offense: try @offense, length: try @length, reprisal: try @reprisal }
}

pub fn Theory.policy(self) -> Policy? {
  // A theory stands for a policy exactly when all seven blanks say what that policy does.
  claim every secret: Policy {
    (result == secret) == @is_corrected(self, secret, [:anniversary, :grudge, :habit])
  }

  Policy { anniversary: try @anniversary(), grudge: try @grudge(), habit: try @habit }
}

pub fn Theory.has(self, article: Article) -> Bool {
  match article {
    :anniversary => @anniversary() is not none
    :grudge => @grudge() is not none
    :habit => @habit is not none
  }
}

// Whether this has the `known` articles as the secret has them, and the others as `guess` has them.
pub spec fn Theory.is_corrected(self, guess: Theory, secret: Policy, known: [Article]) -> Bool {
  Policy { anniversary, grudge, habit } = secret
  (if known.has(:anniversary) {
    @year == anniversary.year and @date == anniversary.date and @celebration == anniversary.move
  } else {
    @year == guess.year and @date == guess.date and @celebration == guess.celebration
  })
    and (if known.has(:grudge) {
      @offense == grudge.offense and @reprisal == grudge.reprisal and @length == grudge.length
    } else {
      @offense == guess.offense and @reprisal == guess.reprisal and @length == guess.length
    })
    and (if known.has(:habit) { @habit == habit } else { @habit == guess.habit })
}

// Writes in one article as the secret has it, and leaves the others alone.
pub fn Theory.copy_from(edit self, secret: Policy, article: Article) {
  match article {
    :anniversary => {
      @year = secret.anniversary.year
      @date = secret.anniversary.date
      @celebration = secret.anniversary.move
    }
    :grudge => {
      @offense = secret.grudge.offense
      @reprisal = secret.grudge.reprisal
      @length = secret.grudge.length
    }
    :habit => @habit = secret.habit
  }
}

// What the first finished article that applies says about the morning after `earlier`.
pub fn Theory.answer(self, earlier: [Day]) -> Answer? {
  claim if @policy() is some(whole) { result == whole.answer(earlier) }

  if @anniversary() is some(anniversary) and anniversary.falls_on(earlier.size + 1) {
    Answer { move: anniversary.move, reason: :anniversary }
  } else if @grudge() is some(grudge) and grudge.days_left(earlier, @anniversary()) > 0 {
    Answer { move: grudge.reprisal.move(earlier), reason: :grudge }
  } else {
    Answer { move: (try @habit).move(earlier), reason: :habit }
  }
}

// Whether some wording of that article would apply after `earlier`, and call for this move.
fn Theory.could_call_for(self, article: Article, earlier: [Day], move: Move) -> Bool {
  match article {
    :anniversary => true
    :grudge => @grudge_for(earlier, move) is not none
    :habit => Habit.all.any(habit => habit.move(earlier) == move)
  }
}

// A grudge that would call for this move after `earlier`, and the anniversary that it goes with.
fn Theory.grudge_for(self, earlier: [Day], move: Move) -> (Grudge, Anniversary)? {
  reprisal = try Reprisal.all.first_where(it => it.move(earlier) == move)

  // The longest grudge applies whenever a shorter one would. The longest year lets an unfinished
  // anniversary fall on any day that it goes back to, without falling on this morning too.
  for date in 1..=longest_year {
    anniversary = @anniversary() else Anniversary { year: longest_year, date, move }
    if anniversary.falls_on(earlier.size + 1) { continue }
    for offense in Offense.all {
      grudge = Grudge { offense, length: longest_grudge, reprisal }
      if grudge.days_left(earlier, anniversary) > 0 { return (grudge, anniversary) }
    }
  }

  none
}

// Whether that policy is a way of finishing this theory. An unfinished article may become anything,
// whatever is in its blanks so far.
spec fn Theory.can_become(self, whole: Policy) -> Bool {
  (@anniversary() is none or @anniversary() == whole.anniversary)
    and (@grudge() is none or @grudge() == whole.grudge)
    and (@habit is none or @habit == whole.habit)
}

// Whether that policy would have given this `response` and this `sign` after `earlier`.
spec fn would_give(
  whole: Policy,
  earlier: [Day],
  response: Move,
  sign: Sign?,
  temper: Temper,
) -> Bool {
  article = article_due(whole, earlier)
  move_due(whole, article, earlier) == response and sign_of(temper, article) == sign
}

// Judges the theory by the `response` and the `sign` that followed `earlier`.
pub fn Theory.verdict(
  self,
  earlier: [Day],
  response: Move,
  sign: Sign?,
  temper: Temper,
) -> Verdict {
  claim if result == :fits { @answer(earlier)?.move == response }
  claim if @policy() is not none { result != :unexplained }

  // A whole theory fits just the days on which it would have shown what the neighbor did.
  claim if @policy() is some(whole) {
    (result == :fits) == would_give(whole, earlier, response, sign, temper)
  }

  // Any theory clashes with just the days that no way of finishing it would explain.
  claim (result != :clashes) == any whole: Policy {
    @can_become(whole) and would_give(whole, earlier, response, sign, temper)
  }

  proof articles_are_enough(self, earlier, response, sign, temper)
  expected = @answer(earlier)
  if expected is some(answer)
      and answer.move == response
      and sign_of(temper, answer.reason) == sign {
    return :fits
  }

  // Only an article that comes before the one that applied could have overruled it.
  rank = if expected is some(answer) { Int(answer.reason) } else { Article.all.size }
  has_excuse = Article.all.any(
    article => Int(article) < rank
      and not @has(article)
      and sign_of(temper, article) == sign
      and @could_call_for(article, earlier, response)
  )
  if has_excuse { :unexplained } else { :clashes }
}

// The notebook never talks a player out of the truth. If every finished article is right, then no
// day clashes, however much is still blank or hidden.
pub proof fn truth_never_clashes(theory: Theory, secret: Policy, earlier: [Day], temper: Temper) {
  require theory.anniversary() is none or theory.anniversary() == secret.anniversary
  require theory.grudge() is none or theory.grudge() == secret.grudge
  require theory.habit is none or theory.habit == secret.habit

  spec real = secret.answer(earlier)
  claim theory.verdict(earlier, real.move, sign_of(temper, real.reason), temper) != :clashes
}
