// Why the ruler's reply is true of every way of playing on, though it tries one for each situation.
part of ruler

// Numbers the lists of moves from the best dare to the worst: none, hold, lower, raise, hold twice,
// and so on.
spec fn rank(moves: [Move]) -> Int {
  claim result >= 0 and (result == 0) == moves.is_empty()

  last = moves.last() else return 0
  3 * rank(moves[..moves.size - 1]) + match last {
    :hold => 1
    :lower => 2
    :raise => 3
  }
}

proof fn rank_orders(one: [Move], other: [Move]) {
  require rank(one) <= rank(other)
  claim one == other
    or one.size < other.size
    or (one.size == other.size and is_preferred(one, other))

  if one.size > 0 {
    (start, other_start) = (one[..one.size - 1], other[..other.size - 1])
    rank_orders(start, other_start)
  }
}

spec fn Hearing.situation_after(self, moves: [Move]) -> Situation {
  days = after_moves(@secret, @days, moves)
  Situation { real: outlook_at(@secret, days), supposed: outlook_at(@theory, days) }
}

proof fn outlook_decides(secret: Policy, one: [Day], other: [Day]) {
  require outlook_at(secret, one) == outlook_at(secret, other)
  claim article_due(secret, one) == article_due(secret, other)
  claim move_due(secret, article_due(secret, one), one)
    == move_due(secret, article_due(secret, other), other)
}

// Two ways to one situation fail alike. If they don't fail, any move keeps them alike.
proof fn situation_is_enough(hearing: Hearing, one: [Move], other: [Move], move: Move) {
  require hearing.situation_after(one) == hearing.situation_after(other)
  claim hearing.fails_after(one) == hearing.fails_after(other)
  claim if not hearing.fails_after(one) {
    hearing.situation_after(one + [move]) == hearing.situation_after(other + [move])
      and ends_low(after_moves(hearing.secret, hearing.days, one + [move]))
        == ends_low(after_moves(hearing.secret, hearing.days, other + [move]))
  }

  spec days = after_moves(hearing.secret, hearing.days, one)
  spec other_days = after_moves(hearing.secret, hearing.days, other)
  outlook_decides(hearing.secret, days, other_days)
  outlook_decides(hearing.theory, days, other_days)
  outlook_is_enough(hearing.secret, days, other_days, move)
  outlook_is_enough(hearing.theory, days, other_days, move)
}

// Each trail has the days that its moves lead to, and makes no peace. They're in order of rank.
spec fn Hearing.has_true(self, trails: [Trail]) -> Bool {
  trails.size > 0
    and trails[0].moves.is_empty()
    and (every trail in trails {
      @allows(trail.moves) and @days + trail.days == after_moves(@secret, @days, trail.moves)
    })
    and every j in 0..trails.size {
      every i in 0..j { rank(trails[i].moves) < rank(trails[j].moves) }
    }
}

spec fn Hearing.is_indexed(self, trails: [Trail], known: Map<Situation, Int>) -> Bool {
  every situation, i in known {
    0 <= i < trails.size and @situation_after(trails[i].moves) == situation
  }
}

// Unless these moves end in peace, a trail that's at least as good leads to their situation.
spec fn Hearing.is_matched(
  self,
  moves: [Move],
  trails: [Trail],
  known: Map<Situation, Int>,
) -> Bool {
  if ends_low(after_moves(@secret, @days, moves)) { return true }
  known.get(@situation_after(moves)) is some(i)
    and 0 <= i < trails.size
    and rank(trails[i].moves) <= rank(moves)
}

// The theory doesn't fail after any of the first `tried` trails, and each move from them is
// matched.
spec fn Hearing.has_tried(self, tried: Int, trails: [Trail], known: Map<Situation, Int>) -> Bool {
  0 <= tried <= trails.size and every i in 0..tried {
    not @fails_after(trails[i].moves)
      and every move: Move { @is_matched(trails[i].moves + [move], trails, known) }
  }
}

// The trail that stands for these moves.
spec fn Hearing.stand_in(self, moves: [Move], known: Map<Situation, Int>) -> Int {
  if moves.is_empty() { 0 } else { known.get(@situation_after(moves)) else 0 }
}

// Any moves that make no peace either lead where a trail that's been tried does, or are no better
// than the next to be tried.
proof fn nothing_is_missed(
  hearing: Hearing,
  tried: Int,
  trails: [Trail],
  known: Map<Situation, Int>,
  moves: [Move],
) {
  require hearing.has_true(trails) and hearing.is_indexed(trails, known)
  require hearing.has_tried(tried, trails, known) and hearing.allows(moves)

  spec at = hearing.stand_in(moves, known)
  claim (tried < trails.size and rank(trails[tried].moves) <= rank(moves))
    or (0 <= at < tried
      and rank(trails[at].moves) <= rank(moves)
      and hearing.situation_after(trails[at].moves) == hearing.situation_after(moves)
      and not hearing.fails_after(moves))

  if moves.last() is some(last) {
    rest = moves[..moves.size - 1]
    nothing_is_missed(hearing, tried, trails, known, rest)
    if not (tried < trails.size and rank(trails[tried].moves) <= rank(rest)) {
      before = trails[hearing.stand_in(rest, known)].moves
      situation_is_enough(hearing, before, rest, last)
      prove rest + [last] == moves
      prove hearing.is_matched(before + [last], trails, known)
      situation_is_enough(hearing, trails[at].moves, moves, last)
    }
  }
}

// The first trail after which the theory fails is the best dare, and if there's none it's
// confirmed.
proof fn reply_is_deserved(
  hearing: Hearing,
  tried: Int,
  trails: [Trail],
  known: Map<Situation, Int>,
) {
  require hearing.has_true(trails) and hearing.is_indexed(trails, known)
  require hearing.has_tried(tried, trails, known)
  claim if tried == trails.size { hearing.deserves(:confirmed) }
  claim if tried < trails.size and hearing.fails_after(trails[tried].moves) {
    hearing.deserves(:dare(trails[tried].moves))
  }

  prove every moves: List<Move> {
    if hearing.allows(moves) and hearing.fails_after(moves) {
      tried < trails.size
        and (trails[tried].moves == moves
          or trails[tried].moves.size < moves.size
          or (trails[tried].moves.size == moves.size and is_preferred(trails[tried].moves, moves)))
    }
  } by {
    nothing_is_missed(hearing, tried, trails, known, moves)
    rank_orders(trails[tried].moves, moves)
  }
}
