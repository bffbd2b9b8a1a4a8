import test_tabs { css, open_tab }
import ../playing {
  open_after, open_at, play, present, quotes_in_dialog, save_unheard, saved_in, steal, text_of,
  write_theory,
}
import ../rules/career { Career }
import ../rules/helpers {
  career_of, moves, peace_with_prickly, peace_with_spiteful, peace_with_touchy, posting_after,
  presenting, spell, spiteful, touchy, way_down, winning_moves, with_length, written,
}
import ../rules/theory { Theory }

with test_tabs

test "a whole game ends in a treaty that reports it" {
  tab = open_after("", temper: :guarded)
  steal(tab, "habit")

  // The first prediction is wrong, and the next five are right.
  play(tab, "rlhllh", predicted: "rrlhlr")
  expect tab.is_visible("Peace talks are open!")

  // Their pole goes 8 9 8 8 7 8, and then 7 6 6 5 4.
  play(tab, "lhlhl")
  expect text_of(tab, ".heights") == "3 and 4" and tab.count(css(".treaty")) == 0
  play(tab, "h")
  expect tab.is_visible("Peace with Grumbold") and tab.count(css(".desk")) == 0
  expect text_of(tab, ".terms dd") == "12 | 7 | 5 of 6 | 1 | 0"
  expect text_of(tab, ".honor").contains("The one stolen article")
  expect tab.count(css(".declassified p")) == 3 and tab.count(css(".rainbow")) == 1

  // The grudge that was hidden now shows, and so does its cause.
  expect text_of(tab, "[data-sign=cloud] .date") == "6"
  expect text_of(tab, ".day:has(.offense) .date") == "5"
}

test "low poles alone don't make peace, and offenses stay secret until it's made" {
  tab = open_after(winning_moves + "ll", predicted: "r".repeat(11))
  expect text_of(tab, ".heights") == "1 and 1" and tab.count(css(".treaty")) == 0
  expect tab.count(css(".offense")) == 0
}

test "the next border starts a new history, with the temper that was chosen" {
  tab = open_after(winning_moves)
  expect text_of(tab, ".honor").contains("without a single spy")
  tab.click("On to the next border")
  tab.click("Not yet")
  expect tab.is_visible("Peace with Grumbold")
  tab.click("On to the next border")
  tab.click("Guarded")
  expect tab.is_visible("Morning of day 1") and tab.is_focused(css("#morning"))
  expect tab.is_visible("Predict Upper Snood’s sealed order.")
  expect tab.is_visible("This neighbor hides its grudges.") and tab.count(css(".day")) == 0
}

test "after the last of the eight nations comes the first again" {
  tab = open_at(Career(posting_after("lhlhll", nation: :umbrage)))
  play(tab, "l", predicted: "l")
  expect tab.is_visible("Peace with Umbrage")
  tab.click("On to the next border")
  expect text_of(tab, "dialog h2") == "Trouble with Grumbold"
  tab.click("Candid")
  expect tab.has_text(css(".gazette"), "Duke Osric’s pole follows a secret policy.")
}

test "the dialog for the second border quotes just the first neighbor's offense" {
  tab = open_at(Career(peace_with_prickly()))
  expect tab.count(css(".fresh")) == 0
  tab.click("On to the next border")
  expect quotes_in_dialog(tab) == ["make the same move as them that day"]
  expect text_of(tab, ".fresh")
    == "They have a fresh grievance. It isn’t that we " + "“make the same move as them that day”."
}

test "the dialog quotes the last two offenses and no older one, and deals once a temper is chosen" {
  treaties: List<Posting> = each([peace_with_touchy()], [peace_with_prickly(), peace_with_touchy()])
  career = career_of(treaties, peace_with_spiteful())
  tab = open_at(career)
  for choice in ["Not yet", "Guarded"] {
    tab.click("On to the next border")
    expect quotes_in_dialog(tab) == ["lower two days running", "raise"] and saved_in(tab) == career
    tab.click(choice)
  }

  dealt = saved_in(tab)
  expect dealt.treaties == treaties + [peace_with_spiteful()]
  expect dealt.current.history.policy.grudge.offense is not :lowering_twice | :raising
  tab.reload()
  expect tab.count(css("[aria-label=Offense] option:not([value='-1'])")) == 8
  play(tab, "h", predicted: "h")
  expect saved_in(tab).treaties == dealt.treaties
  expect saved_in(tab).current.history.policy == dealt.current.history.policy
}

test "a spy who's approved after another tab has moved on steals nothing there" {
  one = open_after(winning_moves[..8])
  other = open_tab("/")
  other.click("Spy on their habit")
  play(one, "l")
  one.click("On to the next border")
  one.click("Candid")
  if other.is_visible("Send the spy") { other.click("Send the spy") }
  expect one.is_visible("Morning of day 1") and one.count(css(".quoted")) == 0
}

test "a confirmation at the first audience earns the Grand Cross, unless a spy went at any time" {
  spy_goes = each("never", "before", "after")
  tab = open_after("hhhhh")
  write_theory(tab)
  if spy_goes == "before" { steal(tab, "habit") }
  present(tab)
  if spy_goes == "after" { steal(tab, "habit") }
  play(tab, "hlhlhlll")
  stolen = if spy_goes == "never" { 0 } else { 1 }
  expect text_of(tab, ".terms dd") == "13 | 7 | 5 of 5 | {stolen} | 1"
  honor = if stolen == 0 {
    "the Grand Cross of the Order of the Open Book"
  } else {
    "a firm handshake"
  }

  expect text_of(tab, ".honor").starts_with("You are awarded {honor}")
}

test "a later confirmation earns the Open Book, and Treaties lists the same audiences" {
  tab = open_at(Career(presenting(posting_after("hhhhh"), with_length(touchy, 3))))
  play(tab, "llhhh")
  tab.type("Length of a grudge", "2")
  present(tab)
  play(tab, "lhlrll")
  (terms, honor, listed) =
    (text_of(tab, ".terms dd"), text_of(tab, ".honor"), text_of(tab, ".audiences li"))
  expect terms == "16 | 7 | 5 of 5 | 0 | 2" and text_of(tab, ".audiences h3") == "Day 11 | Day 6"
  expect honor.starts_with("You are awarded the Order of the Open Book")

  tab.click("On to the next border")
  tab.click("Candid")
  tab.reload()
  expect tab.count(css(".audiences")) == 0
  tab.click("Treaties")
  expect text_of(tab, ".terms dd") == terms and text_of(tab, ".honor") == honor
  expect text_of(tab, ".archive .audiences li") == listed
}

test "a dare earns nothing, and costs nothing" {
  var posting = presenting(posting_after("hhhhh"), with_length(touchy, 3))
  for move in moves("hlhlhlll") { posting.play(move, none) }
  tab = open_at(Career(posting))
  expect text_of(tab, ".terms dd") == "13 | 7 | 5 of 5 | 0 | 1"
  expect text_of(tab, ".honor").contains("the Order of the Modest Flag")
}

test "the treaty compares each article with the notebook's, and so does Treaties" {
  tab = open_after("lhlhlhl", theory: Theory { ..written(with_length(touchy, 3)), habit: none })
  play(tab, "l", predicted: "l")
  expect text_of(tab, ".terms dd") == "8 | 7 | 8 of 8 | 0 | 0"
  expect text_of(tab, ".honor").contains("the Order of the Modest Flag")
  comparisons: List<Text> = [
    "Yours was the same.",
    "Yours was different: “After we lower two days running, they raise for the next 3 days.”",
    "Yours was unfinished.",
  ]

  expect tab.texts(css(".likeness")) == comparisons
  tab.click("On to the next border")
  tab.click("Candid")
  tab.type("Habit", "copy our last move")
  tab.click("Treaties")
  expect tab.texts(css(".likeness")) == comparisons
}

test "a theory that differs only in a hidden sign earns the Grand Cross, and is still quoted" {
  theory = written(with_length(spiteful, 3))
  posting = posting_after("hhhhh", secret: spiteful, temper: :guarded, theory: theory)
  tab = open_at(Career(posting))
  present(tab)
  play(tab, spell(way_down(posting.history)))
  expect text_of(tab, ".honor").contains("the Grand Cross")
  expect tab.texts(css(".likeness")) == [
    "Yours was the same.",
    "Yours was different: “After we raise, they reverse our last move for the next 3 days.”",
    "Yours was the same.",
  ]
}

test "a tab that hasn't heard of the peace can't amend the notebook that the treaty reports" {
  tab = open_after(winning_moves[..8])
  signed = Career(posting_after(winning_moves))
  save_unheard(tab, signed)
  tab.type("Habit", "copy our last move")
  expect saved_in(tab) == signed
  expect tab.texts(css(".likeness")) == List.filled(3, "Yours was unfinished.".text())
}

const theft = "This article was stolen."

test "the treaty says that a stolen article was stolen, whatever ours had been, as does Treaties" {
  tab = open_after("lhlhl")
  write_theory(tab)
  tab.type("Habit", each("copy our move of two days ago", "copy our last move", "…"))
  steal(tab, "habit")
  play(tab, "ll", predicted: "ll")
  remarks: List<Text> = ["Yours was the same.", "Yours was the same.", theft]
  expect tab.texts(css(".likeness")) == remarks
  expect text_of(tab, ".honor").starts_with("You are awarded a firm handshake")

  tab.click("On to the next border")
  tab.click("Candid")
  tab.click("Treaties")
  expect tab.texts(css(".likeness")) == remarks
  expect text_of(tab, ".honor").starts_with("You are awarded a firm handshake")
}

test "two stolen articles earn a long look, and the third is still compared" {
  tab = open_after("lhlhl")
  steal(tab, "habit")
  steal(tab, "grudge")
  play(tab, "ll", predicted: "ll")
  expect text_of(tab, ".terms dd") == "7 | 7 | 7 of 7 | 2 | 0"
  expect text_of(tab, ".honor")
    == "You are awarded a long look. Their filing cabinet is returned, with apologies."
  expect tab.texts(css(".likeness")) == ["Yours was unfinished.", theft, theft]
}

test "the question before sending a spy says that the stolen article replaces ours" {
  tab = open_after("lhlhl")
  tab.click("Spy on their {each("anniversary", "grudge", "habit")}")
  expect tab.has_text(css("dialog"), "it will replace yours in the notebook")
}
