import test_tabs
import ../playing { open_after, play, text_of }

with test_tabs

test "the gazette reports each day" {
  tab = open_after("")
  play(tab, "l", predicted: "h")
  expect text_of(tab, ".gazette") == "Day 1. We lowered to 7. Grumbold held at 8."
  expect text_of(tab, ".heights") == "7 and 8"
  play(tab, "lh", predicted: "hh")
  expect text_of(tab, ".gazette")
    == "Day 3. We held at 6. Grumbold lowered to 6, on the anniversary of the Great Turnip."
  play(tab, "r", predicted: "h")
  expect text_of(tab, ".gazette")
    == "Day 4. We raised to 7. Grumbold raised to 7. Duke Osric was nursing a grudge."
}

test "the gazette says when a pole had nowhere to go, and keeps an inscrutable neighbor's reasons" {
  tab = open_after("rrrrrrr", temper: :inscrutable)
  expect text_of(tab, ".gazette")
    == "Day 7. We raised in vain, and stayed at 12. Grumbold lowered to 10."
}

test "the gazette says when a pole could go no lower" {
  expect text_of(open_after("llllllll"), ".gazette")
    == "Day 8. We lowered in vain, and stayed at 1. Grumbold raised to 9. Duke Osric was nursing "
      + "a grudge."
}
