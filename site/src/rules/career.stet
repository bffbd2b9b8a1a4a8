// Everything that the page remembers. The only way to leave a border is to make peace there.
import json { Json }
import ./dealer
import ./poles { Move }
import ./policy { Article, Habit }
import ./posting { Posting }
import ./temper { Temper }
import ./theory { Filling, Theory }

pub type Career { pub readonly treaties: List<Posting>, pub readonly current: Posting }
  claim every past in @treaties { past.history.is_at_peace() }

  // No method loses a treaty or a day, and a border is left only by filing it with the treaties.
  claim every method {
    (@treaties == old @treaties and (old @current).leads_to(@current))
      or @treaties == old @treaties + [old @current]
  }

pub Career is Json

pub fn Career.new(first: Posting) -> Career {
  claim result.treaties.is_empty() and result.current == first

  Career { treaties: [], current: first }
}

pub fn begin(seed: Size) -> Career {
  claim result.treaties.is_empty() and result.current.history.days.is_empty()
  claim dealer.is_fair(result.current.solution)

  habit = Habit.all[seed % Habit.all.size]
  Career(Posting(:grumbold, :candid, dealer.deal(seed, habit)))
}

pub fn Career.play(edit self, move: Move, prediction: Move?) {
  claim @treaties == old @treaties and (old @current).plays_to(@current, move, prediction)

  @current.play(move, prediction)
}

// This takes one blank and not a whole theory, so a tab that's behind can't undo another's writing.
pub fn Career.fill_in(edit self, filling: Filling) {
  claim @treaties == old @treaties
  claim (old @current).revises_to(@current, (old @current.theory).filled_in(filling))

  @current.revise(@current.theory.filled_in(filling))
}

pub fn Career.steal(edit self, article: Article) {
  claim @treaties == old @treaties and (old @current).steals_to(@current, article)

  @current.steal(article)
}

// Moves on to the next border, whose habit is never that of the last.
pub fn Career.move_on(edit self, temper: Temper, seed: Size) {
  claim if old @current.history.is_at_peace() {
    @treaties == old @treaties + [old @current] and @current.history.days.is_empty()
  } else {
    identical(self, old self)
  }

  // The new border has the temper that was chosen, and nothing is known of it.
  claim if old @current.history.is_at_peace() {
    @current.temper == temper and @current.theory == Theory {} and @current.stolen.is_empty()
  }

  claim if old @current.history.is_at_peace() {
    dealer.is_fair(@current.solution)
      and @current.history.policy.habit != old @current.history.policy.habit
  }

  if not @current.history.is_at_peace() { return }
  habits = Habit.all.filter(habit => habit != @current.history.policy.habit)
  next = Posting(@current.nation.next(), temper, dealer.deal(seed, habits[seed % habits.size]))
  @treaties.push(replace(edit @current, next))
}
