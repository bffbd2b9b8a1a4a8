// While play is unsaved, the page says so.
import test_tabs { BrowserTab, css, role }
import ./playing { expect_in_sight, open_after, play }

with test_tabs

const warning = "Your game couldn’t be saved. A reload would lose the unsaved play."

fn is_warning(tab: BrowserTab) -> Bool { tab.screen().contains("be saved") }

// Does all that a player could to be rid of a warning.
fn try_dismissing(tab: BrowserTab) {
  if tab.is_visible("Dismiss") { tab.click("Dismiss") }
  tab.press("escape")
}

test "the warning stays in sight through eleven unsaved days, and goes once they're saved" {
  set_time_limit(120s)
  window = each((1280, 800), (390, 800))
  tab = open_after("")
  tab.resize(window.0, window.1)
  play(tab, "hhhhhhh", predicted: "hhlhhhl")
  expect not is_warning(tab)

  tab.set_storage_full(true)
  for _ in 0..11 {
    play(tab, "h")
    try_dismissing(tab)
    expect is_warning(tab)
    expect tab.texts(role(:alert)) == [warning] and tab.count(css("[role=alert] button")) == 0
    for distance in [500.0, -2000.0] {
      tab.scroll_by(css(".desk"), 0.0, distance)
      expect_in_sight(tab, role(:alert), window)
    }
  }

  tab.set_storage_full(false)
  play(tab, "h")
  expect not is_warning(tab)
  tab.reload()
  expect tab.is_visible("Morning of day 20")
}
