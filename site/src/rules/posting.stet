// One tour of duty, at one border.
import json { Json }
import ./history { History }
import ./nations { Nation }
import ./poles { Day, Move }
import ./policy { Article }
import ./temper { Sign, Temper, sign_of }
import ./theory { Theory, Verdict }

pub type Posting {
  pub readonly nation: Nation,
  pub readonly temper: Temper,
  pub readonly history: History,
  pub readonly solution: History,
  pub readonly theory: Theory = Theory {},
  pub readonly stolen: List<Article> = [],
}
  // A peaceful ending is reachable from the start, since here's a game that reaches it.
  claim @solution.policy == @history.policy and @solution.is_at_peace()

pub Posting is Json

pub fn Posting.new(nation: Nation, temper: Temper, solution: History) -> Posting {
  proved require solution.is_at_peace()
  claim result.history.days.is_empty()

  Posting { nation, temper, history: History(solution.policy), solution }
}

// Peace opens the archives, and then every day's reason can be seen.
pub fn Posting.openness(self) -> Temper {
  if @history.is_at_peace() { :candid } else { @temper }
}

// What was seen on each day so far.
pub fn Posting.signs(self) -> List<Sign?> {
  temper = @openness()
  days = @history.days[..]
  List.filled_by(days.size, i => sign_of(temper, @history.policy.answer(days[..i]).reason))
}

// All that the player may know about one day. Whether it gave offense is secret until there's
// peace.
pub data Entry {
  key number: Int,
  day: Day,
  our_last: Move,
  prediction: Move?,
  sign: Sign?,
  verdict: Verdict,
  is_known_offense: Bool,
}

pub fn Posting.entries(self) -> List<Entry> {
  (days, signs, temper) = (@history.days[..], @signs(), @openness())
  is_over = @history.is_at_peace()
  List.filled_by(days.size, i => Entry {
    number: i + 1,
    day: days[i],
    our_last: poles.latest(days[..i]).ours,
    prediction: @history.predictions[i],
    sign: signs[i],
    verdict: @theory.verdict(days[..i], days[i].theirs, signs[i], temper),
    is_known_offense: is_over and @history.policy.is_offended(days[..i + 1]),
  })
}

// Whether `later` is this posting, with all that has happened in it and perhaps more.
pub spec fn Posting.leads_to(self, later: Posting) -> Bool {
  size = @history.days.size
  later.history.policy == @history.policy
    and later.history.days.size >= size
    and later.history.days[..size] == @history.days
    and later.history.predictions[..size] == @history.predictions
}

pub fn Posting.play(edit self, move: Move, prediction: Move?) {
  claim (old self).leads_to(self)

  @history.play(move, prediction)
}

// What a spy has brought back can't be overwritten.
pub fn Posting.revise(edit self, theory: Theory) {
  claim @history == old @history

  @theory = theory
  for article in @stolen { @theory.copy_from(@history.policy, article) }
}

// A spy copies one article into the notebook. The treaty will mention it, and is never amended.
pub fn Posting.steal(edit self, article: Article) {
  claim @history == old @history

  if @stolen.has(article) or @history.is_at_peace() { return }
  @stolen.push(article)
  @theory.copy_from(@history.policy, article)
}
