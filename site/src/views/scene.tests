import test_tabs { css }
import ../playing { open_after, play, text_of }

with test_tabs

test "each pole is drawn at its own height" {
  tab = open_after("rr")
  expect text_of(tab, ".scene .ours .height") == "10"
    and text_of(tab, ".scene .theirs .height") == "9"
  expect (tab.attribute(css(".ours .masthead"), "style") else "").contains(" 98px")
  expect (tab.attribute(css(".theirs .masthead"), "style") else "").contains(" 122px")
}

test "bunting marks an anniversary and a cloud marks a grudge, each for its own day" {
  tab = open_after("ll")
  for (bunting, clouds) in [(1, 0), (0, 1), (0, 0)] {
    play(tab, "h", predicted: "h")
    expect (tab.count(css(".bunting")), tab.count(css(".thundercloud"))) == (bunting, clouds)
  }
}

test "a guarded neighbor's grudge doesn't show" {
  expect open_after("llhh", temper: :guarded).count(css(".thundercloud")) == 0
}

test "a pole of height 3 comes just to the sensible line" {
  tab = open_after("lllll", predicted: "rrrhh")
  expect (tab.attribute(css(".ours .masthead"), "style") else "").contains(" 266px")
  expect tab.attribute(css(".sensible"), "d") == "M 250 266 H 620"
}
