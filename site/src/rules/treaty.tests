import ./helpers { touchy, written }
import ./policy { Anniversary }
import ./poles

fn with_anniversary(year: policy.YearLength, date: policy.Date, move: poles.Move) -> Policy {
  Policy { ..touchy, anniversary: Anniversary { year, date, move } }
}

test "anniversaries with the same days and move are the same, however they're worded" {
  secret = with_anniversary(4, 1, :lower)
  expect compare(written(with_anniversary(4, 5, :lower)), secret, :anniversary) == :same
  other = each(
    with_anniversary(4, 2, :lower),
    with_anniversary(5, 1, :lower),
    with_anniversary(4, 5, :hold),
  )

  expect compare(written(other), secret, :anniversary)
    == :different(:anniversary(other.anniversary))
}

test "an article is unfinished just when one of its own blanks is empty" {
  secret = Policy { ..touchy, grudge: Grudge { ..touchy.grudge, offense: :irreverence } }
  whole = written(secret)
  (theory, unfinished) = each(
    (Theory { ..whole, year: none }, Article.anniversary),
    (Theory { ..whole, date: none }, Article.anniversary),
    (Theory { ..whole, celebration: none }, Article.anniversary),
    (Theory { ..whole, offense: none }, Article.grudge),
    (Theory { ..whole, reprisal: none }, Article.grudge),
    (Theory { ..whole, length: none }, Article.grudge),
    (Theory { ..whole, habit: none }, Article.habit),
  )

  for article in Article.all {
    expect compare(theory, secret, article)
      == if article == unfinished { :unfinished } else { :same }
  }
}

test "a grudge or a habit that differs in any blank is quoted as it was written" {
  (guess, article) = each(
    (Policy { ..touchy, grudge: Grudge { ..touchy.grudge, offense: :looming } }, Article.grudge),
    (Policy { ..touchy, grudge: Grudge { ..touchy.grudge, reprisal: :sulk } }, Article.grudge),
    (Policy { ..touchy, grudge: Grudge { ..touchy.grudge, length: 4 } }, Article.grudge),
    (Policy { ..touchy, habit: :echo }, Article.habit),
  )

  expect compare(written(guess), touchy, article) == :different(guess.extract(article))
}
