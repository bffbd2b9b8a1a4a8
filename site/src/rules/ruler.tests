import random { Rng }
import ./helpers {
  days_under, every_anniversary, every_grudge, moves, spell, spiteful, touchy, with_length,
}
import ./policy { Anniversary, Grudge, Habit }
import ./verdict { verdict_of }

fn reply_after(
  ours: Str,
  theory: Policy,
  secret: Policy = touchy,
  temper: Temper = :candid,
) -> Text {
  match (Hearing { secret, theory, temper, days: days_under(secret, moves(ours)) }).reply() {
    :confirmed => "confirmed"
    :dare(dare) => "dare {spell(dare)}"
  }
}

test "the truth is confirmed, however it's worded" {
  expect reply_after("hhhhh", touchy) == "confirmed"
  first = Policy { ..touchy, anniversary: Anniversary { year: 4, date: 1, move: :lower } }
  fifth = Policy { ..touchy, anniversary: Anniversary { year: 4, date: 5, move: :lower } }
  expect reply_after("hhhhh", fifth, secret: first) == "confirmed"
}

test "a dare has the fewest moves, which may be none, and holds where it can" {
  expect reply_after("hhhhh", with_length(touchy, 3)) == "dare llhh"
  expect reply_after("hhhhh", Policy { ..touchy, habit: :echo }) == "dare hl"
  hasty = Policy { ..touchy, anniversary: Anniversary { year: 3, date: 3, move: :lower } }
  expect reply_after("hhhhh", hasty) == "dare "
}

test "no move of a dare makes peace" {
  sulky = Policy { ..touchy, grudge: Grudge { ..touchy.grudge, reprisal: :sulk } }
  expect reply_after("lhlhlh", sulky) == "dare rll"
}

test "a sign counts only if the temper shows it" {
  (temper, reply) = each(
    (Temper.candid, "dare rhh"),
    (Temper.guarded, "confirmed"),
    (Temper.inscrutable, "confirmed"),
  )
  expect reply_after("hhhhh", with_length(spiteful, 3), secret: spiteful, temper: temper) == reply
}

test "a long history gets the same reply as a short one that ends alike" {
  expect reply_after("h".repeat(1001), touchy) == "confirmed"
  expect reply_after("r".repeat(1001), with_length(touchy, 3))
    == reply_after("r".repeat(21), with_length(touchy, 3))
}

// Whether the chronicle would mark the next day as a clash.
fn clashes_next(hearing: Hearing, days: [Day]) -> Bool {
  real = hearing.secret.answer(days)
  sign = sign_of(hearing.temper, real.reason)
  verdict_of(helpers.written(hearing.theory), days, real.move, sign, hearing.temper) == :clashes
}

// The slow way to a dare of just this many moves. It tries every list, in the ruler's order.
fn find_dare(hearing: Hearing, edit days: List<Day>, count: Int) -> List<Move>? {
  if count == 0 {
    if not clashes_next(hearing, days) { return none }
    return days[hearing.days.size..].map(day => day.ours)
  }

  for move in moves("hlr") {
    day = hearing.secret.next_day(days, move)
    if day.our_height <= 3 and day.their_height <= 3 { continue }
    days.push(day)
    found = find_dare(hearing, edit days, count - 1)
    _ = days.pop()
    if found is not none { return found }
  }

  none
}

fn pick<T: Copy>(edit rng: Rng, choices: [T]) -> T { choices[rng.below(choices.size)] }

// The theory has one slip, since those make the longest dares. The poles are often nearly low.
fn draw_hearing(edit rng: Rng) -> Hearing {
  (anniversaries, grudges) = (every_anniversary(), every_grudge())
  secret = Policy {
    anniversary: pick(edit rng, anniversaries),
    grudge: pick(edit rng, grudges),
    habit: pick(edit rng, Habit.all),
  }

  other = pick(edit rng, grudges)
  theories = [
    Policy { ..secret, anniversary: pick(edit rng, anniversaries) },
    Policy { ..secret, grudge: Grudge { ..secret.grudge, offense: other.offense } },
    Policy { ..secret, grudge: Grudge { ..secret.grudge, length: other.length } },
    Policy { ..secret, grudge: Grudge { ..secret.grudge, reprisal: other.reprisal } },
    Policy { ..secret, habit: pick(edit rng, Habit.all) },
  ]

  var days = List<Day>()
  for _ in 0..rng.between(5, 25) {
    day = secret.next_day(days, pick(edit rng, moves("rhhlll")))
    if not day.is_sensible() { days.push(day) }
  }

  Hearing { secret, theory: pick(edit rng, theories), temper: pick(edit rng, Temper.all), days }
}

test "the reply is what trying every list of moves finds" {
  var rng = random.new(each(0..10))
  for _ in 0..30 {
    hearing = draw_hearing(edit rng)
    reply = hearing.reply()
    var days = copy hearing.days
    for count in 0..=7 {
      found = find_dare(hearing, edit days, count)
      expect found == if reply is :dare(dare) and dare.size == count { dare } else { none }
      if found is not none { break }
    }

    // A dare that's too long to be found like that still has to work.
    if reply is :dare(dare) {
      played = days_under(hearing.secret, hearing.days.map(day => day.ours) + dare)
      expect clashes_next(hearing, played) and not played.any(day => day.is_sensible())
    }
  }
}
