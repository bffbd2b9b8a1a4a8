// Everything that the page remembers. The only way to leave a border is to make peace there.
import json { Json }
import ./dealer
import ./poles { Move }
import ./policy { Article, Habit }
import ./posting { Posting }
import ./temper { Temper }
import ./theory { Theory }

pub type Career { pub readonly treaties: List<Posting>, pub readonly current: Posting }
  claim every past in @treaties { past.history.is_at_peace() }

pub Career is Json

pub fn Career.new(first: Posting) -> Career { Career { treaties: [], current: first } }

pub fn begin(seed: Size) -> Career {
  habit = Habit.all[seed % Habit.all.size]
  Career(Posting(:grumbold, :candid, dealer.deal(seed, habit)))
}

pub fn Career.play(edit self, move: Move, prediction: Move?) {
  claim @treaties == old @treaties and (old @current).leads_to(@current)

  @current.play(move, prediction)
}

pub fn Career.revise(edit self, theory: Theory) {
  claim @treaties == old @treaties and @current.history == old @current.history

  @current.revise(theory)
}

pub fn Career.steal(edit self, article: Article) {
  claim @treaties == old @treaties and @current.history == old @current.history

  @current.steal(article)
}

// Moves on to the next border, whose habit is never that of the last.
pub fn Career.move_on(edit self, temper: Temper, seed: Size) {
  claim if old @current.history.is_at_peace() {
    @treaties == old @treaties + [old @current] and @current.history.days.is_empty()
  } else {
    identical(self, old self)
  }

  if not @current.history.is_at_peace() { return }
  habits = Habit.all.filter(habit => habit != @current.history.policy.habit)
  next = Posting(@current.nation.next(), temper, dealer.deal(seed, habits[seed % habits.size]))
  @treaties.push(replace(edit @current, next))
}
