// The neighbor's ruler, who judges a theory by every way that the game could go on.
import json { Json }
import ./poles { Day, Move, latest }
import ./policy { Policy }
import ./promises { after_move, after_moves, article_due, ends_low, move_due }
import ./survey { Outlook, outlook_at, outlook_is_enough, outlook_of }
import ./temper { Temper, sign_of }

part proofs/ruler

// A dare has moves of ours, after which the theory fails on the next day.
pub type Reply = confirmed | dare(List<Move>)
pub Reply is Json

// What the ruler is asked to judge. The talks are open, so low poles would make peace.
pub data Hearing { secret: Policy, theory: Policy, temper: Temper, days: List<Day> }

// Whether none of these moves makes peace.
pub spec fn Hearing.allows(self, moves: [Move]) -> Bool {
  moves.is_empty()
    or (@allows(moves[..moves.size - 1]) and not ends_low(after_moves(@secret, @days, moves)))
}

// Whether the theory gets the neighbor's move or its sign wrong, on the day after these moves.
pub spec fn Hearing.fails_after(self, moves: [Move]) -> Bool {
  earlier = after_moves(@secret, @days, moves)
  (real, supposed) = (article_due(@secret, earlier), article_due(@theory, earlier))
  move_due(@secret, real, earlier) != move_due(@theory, supposed, earlier)
    or sign_of(@temper, real) != sign_of(@temper, supposed)
}

// Of two different lists that are equally long, whether `one` has the better move where they first
// differ. Hold is best, and then lower.
spec fn is_preferred(one: [Move], other: [Move]) -> Bool {
  any i in 0..min(one.size, other.size) {
    one[..i] == other[..i] and (one[i], other[i]) is (:hold, :lower | :raise) | (:lower, :raise)
  }
}

// The ruler never lies. A confirmed theory can't fail, however long we play on. A dare makes it
// fail, and any other that would is longer, or is as long and not preferred.
pub spec fn Hearing.deserves(self, reply: Reply) -> Bool {
  match reply {
    :confirmed => every moves: List<Move> {
      if @allows(moves) { not @fails_after(moves) }
    }
    :dare(dare) => @allows(dare) and @fails_after(dare) and every moves: List<Move> {
      if @allows(moves) and @fails_after(moves) and moves != dare {
        dare.size < moves.size or (dare.size == moves.size and is_preferred(dare, moves))
      }
    }
  }
}

const preferred_moves: List<Move> = [:hold, :lower, :raise]

// One way of playing on. It has just the days that follow the hearing's, which may be very many.
data Trail { moves: List<Move>, days: List<Day> }

// All of a history that still matters, to the neighbor or to the theory.
data Situation { real: Outlook, supposed: Outlook }

fn Hearing.situation_of(self, days: [Day]) -> Situation {
  Situation { real: outlook_of(@secret, days), supposed: outlook_of(@theory, days) }
}

// Tries the ways of playing on from the best dare to the worst, and skips any that leads to the
// same situation as a better one. There are only so many situations, so that comes to an end.
pub fn Hearing.reply(self) -> Reply {
  claim @deserves(result)

  var trails: List<Trail> = [Trail { moves: [], days: [] }]
  var known = Map<Situation, Int>()
  known[@situation_of(@days)] = 0
  var days = copy @days, tried = 0
  while tried < trails.size {
    invariant days == @days and @has_true(trails) and @is_indexed(trails, known)
    invariant @has_tried(tried, trails, known)
    invariant if tried < trails.size {
      every it in trails { rank(it.moves) <= 3 * rank(trails[tried].moves) }
    }

    trail = copy trails[tried]
    days.extend(trail.days)
    (real, supposed) = (@secret.answer(days), @theory.answer(days))
    if real.move != supposed.move
        or sign_of(@temper, real.reason) != sign_of(@temper, supposed.reason) {
      proof reply_is_deserved(self, tried, trails, known)
      return :dare(trail.moves)
    }

    for taken, move in preferred_moves {
      invariant days == @days + trail.days and @has_true(trails) and @is_indexed(trails, known)
      invariant @has_tried(tried, trails, known) and tried < trails.size and trails[tried] == trail
      invariant every it in trails { rank(it.moves) <= 3 * rank(trail.moves) + taken }
      invariant every made in preferred_moves[..taken] {
        @is_matched(trail.moves + [made], trails, known)
      }

      day = latest(days).followed_by(move, real.move)
      prove days + [day] == after_moves(@secret, @days, trail.moves + [move])
      prove rank(trail.moves + [move]) == 3 * rank(trail.moves) + taken + 1
      if day.is_sensible() { continue }
      days.push(day)
      first = known.get_or_insert(@situation_of(days), trails.size)
      if first == trails.size {
        trails.push(Trail { moves: trail.moves + [move], days: trail.days + [day] })
      }

      days.truncate(days.size - 1)
    }

    days.truncate(@days.size)
    tried += 1
  }

  proof reply_is_deserved(self, tried, trails, known)
  :confirmed
}
