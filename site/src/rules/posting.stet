// One tour of duty, at one border.
import json { Json }
import ./history { History }
import ./nations { Nation }
import ./poles { Move }
import ./policy { Article }
import ./temper { Sign, Temper, sign_of }
import ./theory { Theory, Verdict }

pub type Posting {
  pub readonly nation: Nation,
  pub readonly temper: Temper,
  pub readonly history: History,
  pub readonly solution: History,
  pub readonly theory: Theory = Theory {},
  pub readonly stolen: List<Article> = [],
}
  // A peaceful ending is reachable from the start, since here's a game that reaches it.
  claim @solution.policy == @history.policy and @solution.is_at_peace()

pub Posting is Json

pub fn Posting.new(nation: Nation, temper: Temper, solution: History) -> Posting {
  proved require solution.is_at_peace()
  claim result.history.days.is_empty()

  Posting { nation, temper, history: History(solution.policy), solution }
}

// Peace opens the archives, and then every day's reason can be seen.
pub fn Posting.openness(self) -> Temper {
  if @history.is_at_peace() { :candid } else { @temper }
}

// What was seen on each day so far.
pub fn Posting.signs(self) -> List<Sign?> {
  temper = @openness()
  days = @history.days[..]
  List.filled_by(days.size, i => sign_of(temper, @history.policy.answer(days[..i]).reason))
}

// Whether each day gave offense, as far as we've been told. That's secret until there's peace.
pub fn Posting.known_offenses(self) -> List<Bool> {
  is_told = @history.is_at_peace()
  days = @history.days[..]
  List.filled_by(days.size, i => is_told and @history.policy.is_offended(days[..i + 1]))
}

// How the theory fares on each day so far.
pub fn Posting.verdicts(self) -> List<Verdict> {
  (days, signs, temper) = (@history.days[..], @signs(), @openness())
  List.filled_by(days.size, i => @theory.verdict(days[..i], days[i].theirs, signs[i], temper))
}

// Whether `later` is this posting, with all that has happened in it and perhaps more.
pub spec fn Posting.leads_to(self, later: Posting) -> Bool {
  size = @history.days.size
  later.history.policy == @history.policy
    and later.history.days.size >= size
    and later.history.days[..size] == @history.days
    and later.history.predictions[..size] == @history.predictions
}

pub fn Posting.play(edit self, move: Move, prediction: Move?) {
  claim (old self).leads_to(self)

  @history.play(move, prediction)
}

// What a spy has brought back can't be overwritten.
pub fn Posting.revise(edit self, theory: Theory) {
  claim @history == old @history

  @theory = theory
  for article in @stolen { @theory.copy_from(@history.policy, article) }
}

// A spy copies one article into the notebook. The treaty will mention it, and is never amended.
pub fn Posting.steal(edit self, article: Article) {
  claim @history == old @history

  if @stolen.has(article) or @history.is_at_peace() { return }
  @stolen.push(article)
  @theory.copy_from(@history.policy, article)
}
