// Why a day can be judged an article at a time, without trying every way of finishing a theory.
part of verdict

// Whether that article calls for this move, or is unfinished and could overrule the one that
// applies.
spec fn allows(theory: Theory, article: Article, earlier: [Day], move: Move) -> Bool {
  expected = theory.answer(earlier)
  expected == Answer { move, reason: article }
    or ((expected is not some(answer) or article.overrules(answer.reason))
      and not theory.is_checkable(article)
      and could_call_for(theory, article, earlier, move))
}

// An anniversary that falls on this day, and on none of the four before it or after it.
spec fn anniversary_on(number: Int, move: Move) -> Anniversary {
  Anniversary { year: 5, date: (number + 4).floor_mod(5) + 1, move }
}

// Nobody lowers twice and holds twice within three days, so one of these two grudges is dormant.
spec fn dormant_grudge(earlier: [Day]) -> Grudge {
  offense: Offense = if poles.ago(earlier, 2).ours == :hold {
    :lowering_twice
  } else {
    :holding_twice
  }

  Grudge { offense, length: 2, reprisal: :sulk }
}

// The theory, finished so that its own articles decide the morning after `earlier` if they can.
spec fn finished_quietly(theory: Theory, earlier: [Day]) -> Policy {
  Policy {
    anniversary: theory.anniversary() else anniversary_on(earlier.size + 2, :hold),
    grudge: theory.grudge_if_checkable() else dormant_grudge(earlier),
    habit: theory.habit else :copycat,
  }
}

spec fn can_give(theory: Theory, article: Article, earlier: [Day], move: Move) -> Bool {
  any whole: Policy {
    can_become(theory, whole)
      and article_due(whole, earlier) == article
      and move_due(whole, article, earlier) == move
  }
}

proof fn finishing_gives(theory: Theory, whole: Policy, earlier: [Day]) {
  require can_become(theory, whole)

  spec answer = whole.answer(earlier)
  claim can_give(theory, answer.reason, earlier, answer.move)
}

// Each case names a finishing that gives the move.
proof fn allowed_can_be_given(theory: Theory, article: Article, earlier: [Day], move: Move) {
  require allows(theory, article, earlier, move)
  claim can_give(theory, article, earlier, move)

  spec quiet = finished_quietly(theory, earlier)
  if theory.is_checkable(article) {
    finishing_gives(theory, quiet, earlier)
  } else if article == :anniversary {
    finishing_gives(
      theory,
      Policy { ..quiet, anniversary: anniversary_on(earlier.size + 1, move) },
      earlier,
    )
  } else if article == :habit {
    if Habit.all.first_where(it => it.move(earlier) == move) is some(habit) {
      finishing_gives(theory, Policy { ..quiet, habit }, earlier)
    }
  } else if grudge_for(theory, earlier, move) is some((grudge, anniversary)) {
    finishing_gives(theory, Policy { ..quiet, anniversary, grudge }, earlier)
  }
}

// If a finishing's grudge decides the morning, then the search finds one that makes the same move.
proof fn grudge_is_found(theory: Theory, whole: Policy, earlier: [Day]) {
  require theory.anniversary() is none or theory.anniversary() == whole.anniversary
  require not whole.anniversary.falls_on(earlier.size + 1)
  require whole.grudge.days_left(earlier, whole.anniversary) > 0
  claim grudge_for(theory, earlier, whole.grudge.reprisal.move(earlier)) is not none
}

proof fn finishing_is_allowed(theory: Theory, whole: Policy, earlier: [Day]) {
  require can_become(theory, whole)

  spec article = article_due(whole, earlier)
  claim allows(theory, article, earlier, move_due(whole, article, earlier))

  // This brings in the claims that tie the code to the promises, which saves a long search.
  spec answer = whole.answer(earlier)
  if answer.reason == :grudge { grudge_is_found(theory, whole, earlier) }
}

// Some finishing explains a day just when the theory allows an article that has that day's sign.
proof fn articles_are_enough(
  theory: Theory,
  earlier: [Day],
  move: Move,
  sign: Sign?,
  temper: Temper,
) {
  claim (any whole: Policy {
    can_become(theory, whole) and would_give(whole, earlier, move, sign, temper)
  })
    == any article in Article.all {
      sign_of(temper, article) == sign and allows(theory, article, earlier, move)
    }

  prove every whole: Policy {
    if can_become(theory, whole) and would_give(whole, earlier, move, sign, temper) {
      allows(theory, article_due(whole, earlier), earlier, move)
    }
  } by {
    finishing_is_allowed(theory, whole, earlier)
  }

  prove every article in Article.all {
    if allows(theory, article, earlier, move) { can_give(theory, article, earlier, move) }
  } by {
    allowed_can_be_given(theory, article, earlier, move)
  }
}
