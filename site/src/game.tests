import test_tabs { css, open_tab, wait }
import ./helpers { open_with, season_after }

with test_tabs

test "a question about today's last plate can't waste tomorrow's three" {
  var morning = Season(7)
  for who in Wrasse.all { morning.teach(who, :patience, :coached) }
  tab = open_with(morning)
  tab.click("Open for business")
  expect tab.is_visible("Open with 1 plate unused?")

  other = open_tab("/")
  for step in ["Open for business", "Open anyway", "Skip to dusk", "Sleep until morning"] {
    other.click(step)
  }

  expect not tab.is_visible("Open with 1 plate unused?")
}

test "a question about a finished season can't erase the next one" {
  tab = open_with(season_after(10))
  for step in ["Watch the full moon rise", "Start a new season"] { tab.click(step) }
  expect tab.is_visible("Start over")

  other = open_tab("/")
  for step in ["Start a new season", "Start over"] { other.click(step) }
  expect not tab.is_visible("Start over")
}

test "a lesson doesn't take the credit for another tab's" {
  tab = open_with(Season(7))
  for step in ["Teach Pip patience", "Lower the plate"] { tab.click(step) }
  wait(500ms)
  tab.click("Pull the plate!")
  expect tab.has_text(css("body"), "nothing to learn. Patience 0.")

  other = open_tab("/")
  other.click(css("[role=switch]"))
  other.click("Teach Pip patience")
  expect not tab.has_text(css("body"), "nothing to learn. Patience +15.")
}
