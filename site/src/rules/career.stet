// Everything that the page remembers. The only way to leave a border is to make peace there.
import json { Json }
import ./dealer
import ./plan
import ./poles { Move }
import ./policy { Article, Habit, Offense, Policy }
import ./posting { Posting }
import ./temper { Temper }
import ./theory { Filling, Theory }

pub type Career { pub readonly treaties: List<Posting>, pub readonly current: Posting }
  claim every past in @treaties { past.history.is_at_peace() }

  // No method loses a treaty, a day or an audience, and a border is left only by filing it with the
  // treaties.
  claim every method {
    (@treaties == old @treaties and (old @current).leads_to(@current))
      or @treaties == old @treaties + [old @current]
  }

pub Career is Json

pub fn Career.new(first: Posting) -> Career {
  claim result.treaties.is_empty() and result.current == first

  Career { treaties: [], current: first }
}

pub fn begin(seed: Size) -> Career {
  claim result.treaties.is_empty() and result.current.history.days.is_empty()
  claim dealer.is_fair(result.current.solution)
  claim dealer.resists_alternating(result.current.history.policy)

  habit = Habit.all[seed % Habit.all.size]
  Career(Posting(:grumbold, :candid, dealer.deal(seed, habit)))
}

// All that a player can do to a career. The notebook is written a blank at a time, and a plan a day
// at a time, so that a tab that's behind can't undo another's writing.
pub type Deed =
  | order(move: Move, prediction: Move?)
  | pencil_in(Move)
  | erase
  | pencil_route(List<Move>)
  | fill_in(Filling)
  | steal(Article)
  | present(Policy)
  | move_on(temper: Temper, seed: Size)

// Whether the deed is meant for the morning that the player saw, and not just for that border.
table Deed.belongs_to_morning(self) -> Bool {
  :order(_, _) or :present(_)                 => true
  :pencil_in(_) or :erase or :pencil_route(_) => true
  :fill_in(_) or :steal(_) or :move_on(_, _)  => false
}

// How far a career has got. A tab may show less than has been saved, until it hears from the
// others.
pub data Progress { treaties: Int, days: Int }

pub fn Career.progress(self) -> Progress {
  claim result.treaties == @treaties.size and result.days == @current.history.days.size

  Progress { treaties: @treaties.size, days: @current.history.days.size }
}

// Whether `later` is this career with just that deed done.
spec fn Career.changes_to(self, later: Career, deed: Deed) -> Bool {
  (before, after) = (@current, later.current)
  keeps_treaties = later.treaties == @treaties
  match deed {
    :order(move, prediction) => keeps_treaties and before.plays_to(after, move, prediction)
    :pencil_in(move) => keeps_treaties and before.replans_to(after, before.pencilled + [move])
    :erase => keeps_treaties
      and before.replans_to(after, before.pencilled[..max(before.pencilled.size - 1, 0)])
    :pencil_route(route) => keeps_treaties and before.replans_to(after, route)
    :fill_in(filling) =>
      keeps_treaties and before.revises_to(after, before.theory.filled_in(filling))
    :steal(article) => keeps_treaties and before.steals_to(after, article)
    :present(whole) => keeps_treaties and before.presents_to(after, whole)
    :move_on(temper, _) => @moves_on_to(later, temper)
  }
}

// The only way to change a career. `shown` is what the player saw when they chose the deed.
pub fn Career.carry_out(edit self, deed: Deed, shown: Progress) {
  // Nothing is done at a border that the player wasn't looking at, and no unseen morning is spent,
  // planned from or given an audience. Anything else is done just as it was asked.
  claim if shown.treaties != old @treaties.size {
    self == old self
  } else if deed is :order(_, _) | :pencil_in(_) | :erase | :pencil_route(_) | :present(_)
      and shown.days != old @current.history.days.size {
    self == old self
  } else {
    (old self).changes_to(self, deed)
  }

  if shown.treaties != @treaties.size { return }
  if deed.belongs_to_morning() and shown != @progress() { return }
  match deed {
    :order(move, prediction) => @current.play(move, prediction)
    :pencil_in(move) => @current.replan(@current.pencilled + [move])
    :erase => @current.replan(plan.without_last(@current.pencilled))
    :pencil_route(route) => @current.replan(route)
    :fill_in(filling) => @current.revise(@current.theory.filled_in(filling))
    :steal(article) => @current.steal(article)
    :present(whole) => @current.present(whole)
    :move_on(temper, seed) => @move_on(temper, seed)
  }
}

// Whether this neighbor takes offense at that, or the one before did.
spec fn Career.has_lately_met(self, offense: Offense) -> Bool {
  @current.history.policy.grudge.offense == offense
    or (@treaties.last() is some(before) and before.history.policy.grudge.offense == offense)
}

// The offenses that the next neighbor can't have, with the older one first. This neighbor's is
// among them, so they're secret until peace.
pub fn Career.ruled_out(self) -> List<Offense> {
  claim every offense: Offense { result.has(offense) == @has_lately_met(offense) }
  claim result.size == 1 or (result.size == 2 and result[0] != result[1])

  latest = @current.history.policy.grudge.offense
  earlier = @treaties.last()?.history.policy.grudge.offense else latest
  if earlier == latest { [latest] } else { [earlier, latest] }
}

// The habits that the next neighbor may have.
fn Career.next_habits(self) -> List<Habit> {
  // They're the other nine, but for one pair of offenses that leaves six habits with no fit policy.
  claim every habit: Habit {
    result.has(habit)
      == (habit != @current.history.policy.habit
        and (habit is :contrary | :patient | :steady | :flattered
          or not (@has_lately_met(:mimicry) and @has_lately_met(:irreverence))))
  }

  // There's always a next border to go to.
  claim not result.is_empty()

  ruled_out = @ruled_out()
  Habit.all.filter(
    habit => habit != @current.history.policy.habit and dealer.can_deal(habit, ruled_out)
  )
}

// Whether `later` has filed this border's treaty, and is at a fair new one that has the chosen
// temper, another habit and a fresh offense, and of which nothing is known. Before peace there's no
// moving on.
spec fn Career.moves_on_to(self, later: Career, temper: Temper) -> Bool {
  if not @current.history.is_at_peace() { return later == self }
  next = later.current
  later.treaties == @treaties + [@current]
    and next.history.days.is_empty()
    and next.temper == temper
    and next.theory == Theory {}
    and next.stolen.is_empty()
    and next.pencilled.is_empty()
    and next.audiences.is_empty()
    and dealer.is_fair(next.solution)
    and dealer.resists_alternating(next.history.policy)
    and next.history.policy.habit != @current.history.policy.habit
    and not @has_lately_met(next.history.policy.grudge.offense)
}

fn Career.move_on(edit self, temper: Temper, seed: Size) {
  claim (old self).moves_on_to(self, temper)

  if not @current.history.is_at_peace() { return }
  habits = @next_habits()
  solution = dealer.deal(seed, habits[seed % habits.size], ruled_out: @ruled_out())
  next = Posting(@current.nation.next(), temper, solution)
  @treaties.push(replace(edit @current, next))
}
