// Moves that the player has pencilled in. They're played out against the player's own theory, so a
// plan tells nothing about the secret, and leaves the history as it is.
import ./poles { Day, Move }
import ./policy { Article }
import ./promises { after_moves }
import ./temper { Sign, sign_of }
import ./theory { Theory }

pub data Prospect { key number: Int, day: Day, reason: Article }

// The reason is the player's own guess, so its sign shows at any temper.
pub fn Prospect.sign(self) -> Sign? { sign_of(:candid, @reason) }

// The days that would follow if the theory were true. There are none until it's finished.
pub fn rehearse(plan: [Move], theory: Theory, earlier: [Day]) -> List<Prospect> {
  claim if theory.policy() is some(whole) {
    earlier + result.map(it => it.day) == after_moves(whole, earlier, plan)
  } else {
    result.is_empty()
  }

  supposed = theory.policy() else return []
  var days = earlier.list(), prospects = List<Prospect>()
  for i, move in plan {
    invariant days == earlier + prospects.map(it => it.day)
    invariant days == after_moves(supposed, earlier, plan[..i])

    day = supposed.next_day(days, move)
    prospects.push(Prospect { number: days.size + 1, day, reason: supposed.answer(days).reason })
    days.push(day)
  }

  prospects
}

// What's left of a plan once a real move is made. One that wasn't followed is dropped.
pub fn rest_after(plan: [Move], move: Move) -> List<Move> {
  if plan.first() == move { plan[1..].list() } else { [] }
}

pub fn without_last(plan: [Move]) -> List<Move> {
  if plan.is_empty() { [] } else { plan[..plan.size - 1].list() }
}
