import ./helpers { posting_after, winning_moves }

fn signs_seen(ours: Str, temper: Temper) -> Text {
  posting_after(ours, temper: temper).signs().map(sign => sign?.name else "-").join(" ")
}

test "a neighbor's temper decides which signs can be seen" {
  expect signs_seen("llhhh", :candid) == "- - bunting cloud -"
  expect signs_seen("llhhh", :guarded) == "- - bunting - -"
  expect signs_seen("llhhh", :inscrutable) == "- - - - -"
}

test "peace uncovers the signs" {
  expect signs_seen(winning_moves, :inscrutable) == "- - bunting - - - bunting - -"
}

test "there's no leaving a border before peace" {
  var career = Career(posting_after("rrr"))
  career.move_on(:candid, 1)
  expect career == Career(posting_after("rrr"))
}

test "after peace comes a new neighbor with a new habit, and the old history is kept" {
  var career = Career(posting_after(winning_moves))
  career.move_on(:guarded, Size(each(0..9)))
  expect career.treaties == [posting_after(winning_moves)]
  expect career.current.nation == :snood and career.current.temper == :guarded
  expect career.current.history.policy.habit != :copycat
  expect json.try_decode<Career>(json.encode(career)) == career
}

test "an article is stolen once, can't be overwritten, and can't be stolen after peace" {
  var career = Career(posting_after("r"))
  career.carry_out(:steal(:habit), career.progress())
  career.carry_out(:steal(:habit), career.progress())
  career.carry_out(:fill_in(:habit(:echo)), career.progress())
  career.carry_out(:fill_in(:year(5)), career.progress())
  expect career.current.stolen == [:habit]
  expect career.current.theory == Theory { habit: :copycat, year: 5 }

  var finished = Career(posting_after(winning_moves))
  finished.carry_out(:steal(:grudge), finished.progress())
  expect finished.current.stolen.is_empty()
}
