import test_tabs { css, wait }
import ../helpers { open_for_business, open_with }
import ../rules/season { Season }

with test_tabs

test "breakfast changes one youngster's hunger and odds, and is only served in the morning" {
  var season = Season(7)
  season.teach(:pip, :patience, :caught)
  season.teach(:pip, :poise, :coached)
  tab = open_with(season)
  tab.click("Hearty for Pip")
  expect tab.texts(css("#pip .gauge b")) == ["20", "15", "40"]
  expect tab.texts(css("#pip dd")) == ["+6", "+10", "−4", "−2"]
  expect tab.texts(css(".odds strong")) == ["10%", "20%"]

  tab.reload()
  expect tab.attribute("Hearty for Pip", "aria-pressed") == "true"
  expect tab.attribute("Light for Nori", "aria-pressed") == "true"
}

test "by day, the odds follow the real line and the cleaner's hunger" {
  tab = open_for_business(7)
  expect tab.is_disabled("Feast for Pip")
  tab.click("Resume")
  wait(6500ms)
  expect tab.texts(css("#nori .gauge b")) == ["0", "0", "50"]
  expect tab.texts(css("#nori dt")).last() == "4 watching"
  expect tab.texts(css("#nori .odds strong")) == ["16%"]
  expect tab.texts(css(".youngster h2 small")) == ["2 parasites eaten", "4 parasites eaten"]
}
