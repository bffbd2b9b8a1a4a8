import ./helpers { lookalikes, posting_under, touchy }

fn briefing_with(theory: Theory, take posting: Posting) -> Briefing {
  posting.revise(theory)
  Briefing(posting)
}

// This shows that there really are neighbors whom `keeps_secret` is about.
test "neighbors who have shown the same get the same briefing, whichever the theory describes" {
  temper = each(Temper.all)
  real = posting_under(touchy, "llhr", temper) else panic("touchy allows peace")
  rivals = lookalikes("llhr", temper).filter(it => it != touchy)
  others =
    rivals.chunks(rivals.size.ceil_div(30)).filter_map(it => posting_under(it[0], "llhr", temper))
  expect others.size >= 10

  for other in others {
    var theory = Theory {}
    for article in Article.all {
      theory.copy_from(other.history.policy, article)
      expect briefing_with(theory, other) == briefing_with(theory, real)
    }
  }
}

test "a briefing has an article only once it's been stolen" {
  var posting = posting_under(touchy, "llhr", :inscrutable) else panic("touchy allows peace")
  expect Briefing(posting).stolen.is_empty() and Briefing(posting).theory == Theory {}
  posting.steal(:grudge)
  expect Briefing(posting).stolen == [Extract.grudge(touchy.grudge)]
  expect Briefing(posting).theory
    == Theory { offense: :lowering_twice, reprisal: :escalate, length: 2 }
}
