import ./briefing { Briefing }
import ./career { Career, Deed }
import ./helpers { moves, posting_after, presenting, touchy, winning_moves, with_length, written }
import ./policy { Anniversary }
import ./theory { Theory }

const too_long = with_length(touchy, 3)

test "there's no audience while anything stands in its way, and the briefing says what" {
  raising = Policy { ..touchy, anniversary: Anniversary { year: 4, date: 3, move: :raise } }
  (before, theory, obstacle) = each(
    (posting_after("hhhh"), written(touchy), Obstacle.closed_talks),
    (posting_after("hhhhh"), Theory { ..written(touchy), habit: none }, Obstacle.unfinished),
    (posting_after("hhhhhhh"), written(raising), Obstacle.clash(3)),
    (presenting(posting_after("hhhhh"), too_long), written(touchy), Obstacle.heard_today),
    (presenting(posting_after("hhhhh"), touchy), written(too_long), Obstacle.confirmed),
    (posting_after(winning_moves), written(touchy), Obstacle.peace),
  )

  var posting = copy before
  posting.revise(theory)
  expect Briefing(posting).obstacle() == obstacle
  posting.present(theory.policy() else touchy)
  expect posting.audiences == before.audiences
}

test "an audience is recorded, changes nothing else, and is filed with the treaty" {
  var posting = posting_after("hhhhh", theory: written(too_long))
  posting.replan(moves("rr"))
  var career = Career(posting)
  career.carry_out(:present(too_long), career.progress())
  first = Audience { day: 6, theory: too_long, reply: :dare(moves("llhh")) }
  expect Briefing(career.current) == Briefing { ..Briefing(posting), audiences: [first] }

  career.carry_out(:fill_in(:length(2)), career.progress())
  for move in moves("hlhlhlll") {
    career.carry_out(:order(move, none), career.progress())
    career.carry_out(:present(touchy), career.progress())
  }

  career.carry_out(:move_on(:candid, 1), career.progress())
  expect career.treaties[0].audiences
    == [first, Audience { day: 7, theory: touchy, reply: :confirmed }]
  expect career.current.audiences.is_empty()
  expect json.try_decode<Career>(json.encode(career)) == career
}

test "a request is dropped if the morning or the theory has changed, or it's been heard already" {
  var career = Career(posting_after("hhhhh", theory: written(too_long)))
  shown = career.progress()
  meanwhile = each(Deed.order(:hold, none), Deed.fill_in(:length(4)), Deed.present(too_long))
  career.carry_out(meanwhile, shown)
  newer = copy career
  career.carry_out(:present(too_long), shown)
  expect career == newer
}
