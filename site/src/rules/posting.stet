// One tour of duty, at one border, and all that the player can do there. briefing.stet has what
// they're told.
import json { Json }
import ./audience { Audience, Circumstances }
import ./history { History }
import ./nations { Nation }
import ./plan { rest_after }
import ./poles { Move }
import ./policy { Article, Policy }
import ./promises { after_move, article_due, move_due }
import ./ruler { Hearing }
import ./temper { Temper, sign_of }
import ./theory { Theory }
import ./verdict { verdict_of }

pub type Posting {
  pub readonly nation: Nation,
  pub readonly temper: Temper,
  pub readonly history: History,
  pub readonly solution: History,
  pub readonly theory: Theory = Theory {},
  pub readonly stolen: List<Article> = [],
  pub readonly pencilled: List<Move> = [],
  pub readonly audiences: List<Audience> = [],
}
  // A peaceful ending is reachable from the start, since here's a game that reaches it.
  claim @solution.policy == @history.policy and @solution.is_at_peace()

  // No method changes the policy, a past day, a past prediction or an audience.
  claim every method { (old self).leads_to(self) }

pub Posting is Json

pub fn Posting.new(nation: Nation, temper: Temper, solution: History) -> Posting {
  proved require solution.is_at_peace()
  claim result.nation == nation and result.temper == temper and result.solution == solution
  claim result.history.days.is_empty() and result.theory == Theory {} and result.stolen.is_empty()
  claim result.pencilled.is_empty() and result.audiences.is_empty()

  Posting { nation, temper, history: History(solution.policy), solution }
}

// This border as it would have gone for someone who knew the policy, and played its solution.
pub fn Posting.shortest_way(self) -> Posting {
  claim result.history == @solution and result.theory.policy() == @history.policy

  var theory = Theory {}
  for article in Article.all { theory.copy_from(@history.policy, article) }
  Posting { nation: @nation, temper: @temper, history: @solution, solution: @solution, theory }
}

// Whether `later` is this posting, with all that has happened in it and perhaps more.
pub spec fn Posting.leads_to(self, later: Posting) -> Bool {
  size = @history.days.size
  later.history.policy == @history.policy
    and later.history.days.size >= size
    and later.history.days[..size] == @history.days
    and later.history.predictions[..size] == @history.predictions
    and later.audiences.size >= @audiences.size
    and later.audiences[..@audiences.size] == @audiences
}

// Whether `later` is this posting with one more day, on which just this move and this prediction
// were made and the neighbor kept to its articles. After peace there are no more days.
pub spec fn Posting.plays_to(self, later: Posting, move: Move, prediction: Move?) -> Bool {
  if @history.is_at_peace() { return later == self }
  later.history.days == after_move(@history.policy, @history.days, move)
    and later.history.predictions == @history.predictions + [prediction]
    and (later.nation, later.temper) == (@nation, @temper)
    and later.solution == @solution
    and later.theory == @theory
    and later.stolen == @stolen
    and later.audiences == @audiences
    // Following a plan uses up its first day. Straying from it ends it, and so does peace.
    and if @pencilled.first() == move and not later.history.is_at_peace() {
      [move] + later.pencilled == @pencilled
    } else {
      later.pencilled.is_empty()
    }
}

pub fn Posting.play(edit self, move: Move, prediction: Move?) {
  claim (old self).plays_to(self, move, prediction)

  if @history.is_at_peace() { return }
  @history.play(move, prediction)
  @pencilled = if @history.is_at_peace() { [] } else { rest_after(@pencilled, move) }
}

// Whether `later` is this posting with these moves pencilled in, and nothing else changed. After
// peace there's nothing to plan.
pub spec fn Posting.replans_to(self, later: Posting, moves: [Move]) -> Bool {
  if @history.is_at_peace() { return later == self }
  later == Posting { ..self, pencilled: later.pencilled } and later.pencilled == moves
}

pub fn Posting.replan(edit self, moves: [Move]) {
  claim (old self).replans_to(self, moves)

  if not @history.is_at_peace() { @pencilled = moves.list() }
}

// Whether `later` is this posting with `guess` in the notebook, apart from the stolen articles.
// The treaty reports the notebook, so after peace nothing more is written.
pub spec fn Posting.revises_to(self, later: Posting, guess: Theory) -> Bool {
  if @history.is_at_peace() { return later == self }
  later == Posting { ..self, theory: later.theory }
    and later.theory.is_corrected(guess, @history.policy, @stolen)
}

// What a spy has brought back can't be overwritten.
pub fn Posting.revise(edit self, theory: Theory) {
  claim (old self).revises_to(self, theory)

  if @history.is_at_peace() { return }
  @theory = theory
  for i, article in @stolen {
    // Without this, the proof takes a long search.
    invariant @theory.is_corrected(theory, @history.policy, @stolen[..i])

    @theory.copy_from(@history.policy, article)
  }
}

// Whether `later` is this posting with that article stolen, and nothing else learned.
pub spec fn Posting.steals_to(self, later: Posting, article: Article) -> Bool {
  if @stolen.has(article) or @history.is_at_peace() { return later == self }
  later == Posting { ..self, theory: later.theory, stolen: later.stolen }
    and later.stolen == @stolen + [article]
    and later.theory.is_corrected(@theory, @history.policy, [article])
}

// A spy copies one article into the notebook. The treaty will mention it, and is never amended.
pub fn Posting.steal(edit self, article: Article) {
  claim (old self).steals_to(self, article)

  if @stolen.has(article) or @history.is_at_peace() { return }
  @stolen.push(article)
  @theory.copy_from(@history.policy, article)
}

// Whether this theory gets the move and the sign of every day so far right.
spec fn Posting.bears_out(self, whole: Policy) -> Bool {
  every i, day in @history.days {
    earlier = @history.days[..i]
    (real, supposed) = (article_due(@history.policy, earlier), article_due(whole, earlier))
    move_due(whole, supposed, earlier) == day.theirs
      and sign_of(@temper, supposed) == sign_of(@temper, real)
  }
}

// There's an audience once the talks are open and until peace, for a whole theory that clashes with
// no day. There's one a morning at most, and none after a confirmation.
pub spec fn Posting.grants_audience(self) -> Bool {
  whole = @theory.policy() else return false
  @history.are_talks_open()
    and not @history.is_at_peace()
    and @bears_out(whole)
    and every past in @audiences {
      past.day != @history.days.size + 1 and past.reply != :confirmed
    }
}

// Whether `later` is this posting with one more audience, at which this theory got the reply that
// it deserved, and nothing else changed. There's none if the notebook has come to say another.
pub spec fn Posting.presents_to(self, later: Posting, whole: Policy) -> Bool {
  if not @grants_audience() or @theory.policy() != whole { return later == self }
  held = later.audiences.last() else return false
  later == Posting { ..self, audiences: later.audiences }
    and later.audiences == @audiences + [held]
    and held.day == @history.days.size + 1
    and held.theory == whole
    and @hearing_of(whole).deserves(held.reply)
}

fn Posting.hearing_of(self, whole: Policy) -> Hearing {
  claim result.secret == @history.policy and result.theory == whole
  claim result.temper == @temper and result.days == @history.days

  Hearing { secret: @history.policy, theory: whole, temper: @temper, days: @history.days }
}

// The first day that the theory clashes with, going by the signs that the temper shows.
fn Posting.first_clash(self) -> Int? {
  claim if @theory.policy() is some(whole) { (result is none) == @bears_out(whole) }

  for i, day in @history.days {
    earlier = @history.days[..i]
    sign = sign_of(@temper, @history.policy.answer(earlier).reason)
    if verdict_of(@theory, earlier, day.theirs, sign, @temper) == :clashes { return i + 1 }
  }

  none
}

fn Posting.circumstances(self) -> Circumstances {
  Circumstances {
    today: @history.days.size + 1,
    is_at_peace: @history.is_at_peace(),
    are_talks_open: @history.are_talks_open(),
    audiences: @audiences,
    is_theory_whole: @theory.policy() is not none,
    first_clash: @first_clash(),
  }
}

pub fn Posting.present(edit self, whole: Policy) {
  claim (old self).presents_to(self, whole)

  if @circumstances().obstacle() is not none or @theory.policy() != whole { return }
  reply = @hearing_of(whole).reply()
  @audiences.push(Audience { day: @history.days.size + 1, theory: whole, reply })
}
