import test_tabs { css, wait }
import ../helpers { open_for_business, saved_season }

with test_tabs

test "each card has its own fish's health and opinions" {
  tab = open_for_business(7)
  expect tab.count(css(".expected")) == 6
  expect tab.texts(css("#bruno .standing")) == ["No opinion yet"]
  tab.click("Skip to dusk")
  expect tab.texts(css("#bruno b")) == ["56", "+14", "+5"]
  expect tab.texts(css("#duchess b")) == ["49", "−20", "0"]
  expect tab.texts(css("#tango b")) == ["56", "0", "+20"]
  expect tab.texts(css("#paloma b")) == ["49", "−6", "+5"]
  expect tab.count(css("#duchess .parasite")) == 2
  bar = tab.attribute(css("#duchess .negative"), "style") else ""
  expect bar.contains("left: 40%") and bar.contains("width: 10%")
}

test "a dossier lists just what its fish had or saw" {
  tab = open_for_business(7)
  tab.click("Skip to dusk")
  tab.click("About Marmalade")
  expect tab.texts(css(".memories span")) == [
    "Nori left me spotless.",
    "I watched as Nori left Tango spotless.",
    "I watched as Pip nibbled Duchess.",
  ]
  expect tab.texts(css(".memories b")) == ["+20", "+5", "−6"]
}

test "the day waits while a dossier is open" {
  tab = open_for_business(7)
  tab.click("Resume")
  tab.click("About Bruno")
  wait(10s)
  expect tab.is_visible("Nothing yet. Bruno hasn't had a visit, or seen one.")
  tab.click("Close")
  expect saved_season(tab).station.beat == 0 and tab.is_visible("Resume")
}
