import test_tabs { css }
import ../helpers/page { open_with }
import ../helpers/saves { morning_after }
import ../helpers/visits { visit }
import ../rules/season { Season }

with test_tabs

test "a trail leads to the station or the wreck, and a stranger has none" {
  visits = [
    visit(:pip, :bruno, :spotless), visit(:pip, :bruno, :spotless), visit(:nori, :bruno, :spotless),
    visit(:pip, :tango, :nibbled), visit(:nori, :tango, :nibbled),
  ]
  tab = open_with(morning_after(visits))
  tab.click("The reef")
  expect tab.count(css(".home")) == 6 and tab.count(css(".route")) == 2
  expect tab.attribute(css("#route-bruno"), "d")?.ends_with("430 235") == true
  expect tab.attribute(css("#route-bruno"), "stroke-width") == "5"
  expect tab.attribute(css("#route-tango"), "d")?.ends_with("690 265") == true
  expect tab.texts(css("#home-tango text")) == ["Tango", "Prefers the shrimp"]
  tab.click(css("#home-tango > circle"))
  expect tab.is_visible("Tango the blue tang")
}

test "Enter or Space on a fish's home opens its dossier" {
  tab = open_with(Season(7))
  tab.click("The reef")
  tab.press_in(css("#home-dotty"), "enter")
  expect tab.texts(css(".dossier h2")) == ["Dotty the yellow boxfish"]
  tab.click("Close")
  tab.press_in(css("#home-paloma"), "space")
  expect tab.texts(css(".dossier h2")) == ["Paloma the parrotfish"]
}
