import ./helpers { allows_peace, lookalikes, posting_after, touchy, winning_moves }

fn signs_seen(ours: Str, temper: Temper) -> Text {
  briefing = Briefing(posting_after(ours, temper: temper))
  briefing.entries.map(entry => entry.sign?.name else "-").join(" ")
}

test "a neighbor's temper decides which signs can be seen" {
  expect signs_seen("llhhh", :candid) == "- - bunting cloud -"
  expect signs_seen("llhhh", :guarded) == "- - bunting - -"
  expect signs_seen("llhhh", :inscrutable) == "- - - - -"
}

test "peace uncovers the signs" {
  expect signs_seen(winning_moves, :inscrutable) == "- - bunting - - - bunting - -"
}

fn briefing_with(theory: Theory, take posting: Posting) -> Briefing {
  posting.revise(theory)
  Briefing(posting)
}

// This shows that there really are neighbors whom `keeps_secret` is about.
test "neighbors who have shown the same get the same briefing, whichever the theory describes" {
  temper = each(Temper.all)
  real = posting_after("llhr", predicted: "hhhh", temper: temper)
  rivals = lookalikes("llhr", temper).filter(it => it != touchy)
  sample = rivals.chunks(rivals.size.ceil_div(30)).map(it => it[0]).filter(allows_peace)
  expect sample.size >= 10

  for secret in sample {
    other = posting_after("llhr", predicted: "hhhh", secret: secret, temper: temper)
    var theory = Theory {}
    for article in Article.all {
      theory.copy_from(secret, article)
      expect briefing_with(theory, other) == briefing_with(theory, real)
    }
  }
}

test "a briefing has an article only once it's been stolen" {
  var posting = posting_after("llhr", predicted: "hhhh", temper: :inscrutable)
  expect Briefing(posting).stolen.is_empty() and Briefing(posting).theory == Theory {}
  posting.steal(:grudge)
  expect Briefing(posting).stolen == [Extract.grudge(touchy.grudge)]
  expect Briefing(posting).theory
    == Theory { offense: :lowering_twice, reprisal: :escalate, length: 2 }
}
