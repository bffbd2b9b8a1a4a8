// The player's guess at a policy, as seven blanks to fill in. verdict.stet judges it.
import json { Json }
import ./poles { Day, Move }
import ./policy {
  Anniversary, Answer, Article, Date, Extract, Grudge, GrudgeLength, Habit, Offense, Policy,
  Reprisal, YearLength,
}

// An article is "filled" once none of its own blanks is empty, which is enough for the treaty to
// compare it. It's "checkable" once days can be judged by it, which is when the notebook calls it
// finished. The two differ only for a grudge that awaits the anniversary.
pub data Theory {
  year: YearLength? = none,
  date: Date? = none,
  celebration: Move? = none,
  offense: Offense? = none,
  reprisal: Reprisal? = none,
  length: GrudgeLength? = none,
  habit: Habit? = none,
}

pub Theory is Json

// What's written in one blank, where none rubs it out.
pub type Filling =
  | year(YearLength?)
  | date(Date?)
  | celebration(Move?)
  | offense(Offense?)
  | reprisal(Reprisal?)
  | length(GrudgeLength?)
  | habit(Habit?)

pub fn Theory.filled_in(self, filling: Filling) -> Theory {
  // A blank changes only if it's the one that's being filled.
  claim result.year == if filling is :year(it) { it } else { @year }
  claim result.date == if filling is :date(it) { it } else { @date }
  claim result.celebration == if filling is :celebration(it) { it } else { @celebration }
  claim result.offense == if filling is :offense(it) { it } else { @offense }
  claim result.reprisal == if filling is :reprisal(it) { it } else { @reprisal }
  claim result.length == if filling is :length(it) { it } else { @length }
  claim result.habit == if filling is :habit(it) { it } else { @habit }

  match filling {
    :year(year) => Theory { ..self, year }
    :date(date) => Theory { ..self, date }
    :celebration(celebration) => Theory { ..self, celebration }
    :offense(offense) => Theory { ..self, offense }
    :reprisal(reprisal) => Theory { ..self, reprisal }
    :length(length) => Theory { ..self, length }
    :habit(habit) => Theory { ..self, habit }
  }
}

pub fn Theory.anniversary(self) -> Anniversary? {
  claim if result is some(it) {
    @year == it.year and @date == it.date and @celebration == it.move
  } else {
    @year is none or @date is none or @celebration is none
  }

  Anniversary { year: try @year, date: try @date, move: try @celebration }
}

fn Theory.grudge_if_filled(self) -> Grudge? {
  Grudge { offense: try @offense, length: try @length, reprisal: try @reprisal }
}

// Nobody can tell who moved on an anniversary without knowing when those are.
pub fn Theory.grudge_awaits_anniversary(self) -> Bool {
  @offense == Offense.irreverence and @anniversary() is none
}

pub fn Theory.grudge_if_checkable(self) -> Grudge? {
  claim if result is some(it) {
    @offense == it.offense and @length == it.length and @reprisal == it.reprisal
  } else {
    @offense is none
      or @length is none
      or @reprisal is none
      or (@offense == Offense.irreverence and @anniversary() is none)
  }

  if @grudge_awaits_anniversary() { none } else { @grudge_if_filled() }
}

pub fn Theory.extract_if_filled(self, article: Article) -> Extract? {
  match article {
    :anniversary => :anniversary(try @anniversary())
    :grudge => :grudge(try @grudge_if_filled())
    :habit => :habit(try @habit)
  }
}

pub fn Theory.policy(self) -> Policy? {
  // A theory stands for a policy exactly when all seven blanks say what that policy does.
  claim every secret: Policy {
    (result == secret) == @is_corrected(self, secret, [:anniversary, :grudge, :habit])
  }

  Policy { anniversary: try @anniversary(), grudge: try @grudge_if_checkable(), habit: try @habit }
}

pub fn Theory.is_checkable(self, article: Article) -> Bool {
  match article {
    :anniversary => @anniversary() is not none
    :grudge => @grudge_if_checkable() is not none
    :habit => @habit is not none
  }
}

// Whether this has the `known` articles as the secret has them, and the others as `guess` has them.
pub spec fn Theory.is_corrected(self, guess: Theory, secret: Policy, known: [Article]) -> Bool {
  Policy { anniversary, grudge, habit } = secret
  (if known.has(:anniversary) {
    @year == anniversary.year and @date == anniversary.date and @celebration == anniversary.move
  } else {
    @year == guess.year and @date == guess.date and @celebration == guess.celebration
  })
    and (if known.has(:grudge) {
      @offense == grudge.offense and @reprisal == grudge.reprisal and @length == grudge.length
    } else {
      @offense == guess.offense and @reprisal == guess.reprisal and @length == guess.length
    })
    and (if known.has(:habit) { @habit == habit } else { @habit == guess.habit })
}

// Writes in one article as the secret has it, and leaves the others alone.
pub fn Theory.copy_from(edit self, secret: Policy, article: Article) {
  match article {
    :anniversary => {
      @year = secret.anniversary.year
      @date = secret.anniversary.date
      @celebration = secret.anniversary.move
    }
    :grudge => {
      @offense = secret.grudge.offense
      @reprisal = secret.grudge.reprisal
      @length = secret.grudge.length
    }
    :habit => @habit = secret.habit
  }
}

// What the first finished article that applies says about the morning after `earlier`.
pub fn Theory.answer(self, earlier: [Day]) -> Answer? {
  claim if @policy() is some(whole) { result == whole.answer(earlier) }

  if @anniversary() is some(anniversary) and anniversary.falls_on(earlier.size + 1) {
    Answer { move: anniversary.move, reason: :anniversary }
  } else if @grudge_if_checkable() is some(grudge)
      and grudge.days_left(earlier, @anniversary()) > 0 {
    Answer { move: grudge.reprisal.move(earlier), reason: :grudge }
  } else {
    Answer { move: (try @habit).move(earlier), reason: :habit }
  }
}
