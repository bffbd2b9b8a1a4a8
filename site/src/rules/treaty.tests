import random
import ./helpers {
  every_grudge, moves, posting_after, presenting, spiteful, touchy, way_down, with_length, written,
}
import ./policy { Anniversary, Grudge }
import ./poles { Move }
import ./ruler { Reply }
import ./temper { Temper, sign_of }

fn with_anniversary(year: policy.YearLength, date: policy.Date, move: Move) -> Policy {
  Policy { ..touchy, anniversary: Anniversary { year, date, move } }
}

test "anniversaries with the same days and move are the same, however they're worded" {
  secret = with_anniversary(4, 1, :lower)
  expect compare(written(with_anniversary(4, 5, :lower)), secret, :anniversary) == :same
  other = each(
    with_anniversary(4, 2, :lower),
    with_anniversary(5, 1, :lower),
    with_anniversary(4, 5, :hold),
  )

  expect compare(written(other), secret, :anniversary)
    == :different(:anniversary(other.anniversary))
}

test "an article is unfinished just when one of its own blanks is empty" {
  secret = Policy { ..touchy, grudge: Grudge { ..touchy.grudge, offense: :irreverence } }
  whole = written(secret)
  (theory, unfinished) = each(
    (Theory { ..whole, year: none }, Article.anniversary),
    (Theory { ..whole, date: none }, Article.anniversary),
    (Theory { ..whole, celebration: none }, Article.anniversary),
    (Theory { ..whole, offense: none }, Article.grudge),
    (Theory { ..whole, reprisal: none }, Article.grudge),
    (Theory { ..whole, length: none }, Article.grudge),
    (Theory { ..whole, habit: none }, Article.habit),
  )

  for article in Article.all {
    expect compare(theory, secret, article)
      == if article == unfinished { :unfinished } else { :same }
  }
}

test "a grudge or a habit that differs in any blank is quoted as it was written" {
  (guess, article) = each(
    (Policy { ..touchy, grudge: Grudge { ..touchy.grudge, offense: :looming } }, Article.grudge),
    (Policy { ..touchy, grudge: Grudge { ..touchy.grudge, reprisal: :sulk } }, Article.grudge),
    (Policy { ..touchy, grudge: Grudge { ..touchy.grudge, length: 4 } }, Article.grudge),
    (Policy { ..touchy, habit: :echo }, Article.habit),
  )

  expect compare(written(guess), touchy, article) == :different(guess.extract(article))
}

// Which audiences are explained, if these moves end the game with this theory in the notebook.
fn explained_after(take posting: Posting, kept: Theory, ours: Str) -> List<Bool> {
  posting.revise(kept)
  for move in moves(ours) { posting.play(move, none) }
  briefing = Briefing(posting)
  expect briefing.is_at_peace
  briefing.audiences.map(audience => needs_explaining(audience, briefing))
}

test "clashes are explained only if they're the confirmed theory's, however its day is worded" {
  confirmed = with_length(spiteful, 3)
  (kept, is_explained) = each(
    (written(confirmed), true),
    (Theory { ..written(confirmed), date: 4 }, true),
    (Theory { ..written(confirmed), date: 2 }, false),
    (Theory { ..written(confirmed), length: 4 }, false),
    (Theory { ..written(confirmed), habit: :echo }, false),
    (Theory { ..written(confirmed), habit: none }, false),
    (written(spiteful), false),
  )

  posting =
    posting_after("hhhhh", secret: spiteful, temper: each(Temper.guarded, Temper.inscrutable))
  expect explained_after(presenting(posting, confirmed), kept, "rhhhrrllllllll") == [is_explained]
}

test "a dared theory's clashes aren't explained" {
  theory = with_length(spiteful, 3)
  dared = presenting(posting_after("hhhhh", secret: spiteful), theory)
  expect explained_after(dared, written(theory), "rhhhrrllllllll") == [false]
}

// The explanation says this, so it has to be true of any confirmed theory and any way to peace.
test "a confirmed theory got every move right, and clashes only over signs that were hidden" {
  set_time_limit(120s)
  temper = each(Temper.all)
  var rng = random.new(1), explained = 0
  for grudge in every_grudge().filter(it => it.reprisal == :spite) {
    theory = Policy { ..spiteful, grudge }
    var posting = presenting(posting_after("hhhhh", secret: spiteful, temper: temper), theory)
    if posting.audiences.last()?.reply != Reply.confirmed { continue }
    for _ in 0..20 { posting.play(Move.all[rng.below(3)], none) }
    for move in way_down(posting.history) { posting.play(move, none) }

    days = posting.history.days
    for i, day in days {
      (real, supposed) = (spiteful.answer(days[..i]), theory.answer(days[..i]))
      expect supposed.move == day.theirs
      expect sign_of(temper, supposed.reason) == sign_of(temper, real.reason)
    }

    if needs_explaining(posting.audiences[0], Briefing(posting)) { explained += 1 }
  }

  expect (explained == 0) == (temper == :candid)
}
