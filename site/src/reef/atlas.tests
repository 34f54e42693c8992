import json
import test_tabs { css }
import ../helpers { open_with }
import ../rules/cast { Fish, Wrasse }
import ../rules/opinion { Ending, Visit }
import ../rules/season { Season }

with test_tabs

fn visit(cleaner: Wrasse, customer: Fish, ending: Ending) -> Visit {
  Visit { day: 1, beat: 1, cleaner, customer, eaten: 0, ending, witnesses: [] }
}

test "a trail leads to the station or the wreck, and a stranger has none" {
  visits = [
    visit(:pip, :bruno, :spotless), visit(:pip, :bruno, :spotless), visit(:nori, :bruno, :spotless),
    visit(:pip, :tango, :nibbled), visit(:nori, :tango, :nibbled),
  ]
  saved = json.encode(Season(7)).replace(`"visits":[]`, `"visits":` + json.encode(visits))
  tab = open_with(json.decode<Season>(saved))
  tab.click("The reef")
  expect tab.count(css(".home")) == 6 and tab.count(css(".route")) == 2
  expect tab.attribute(css("#route-bruno"), "d")?.ends_with("430 235") == true
  expect tab.attribute(css("#route-bruno"), "stroke-width") == "5"
  expect tab.attribute(css("#route-tango"), "d")?.ends_with("690 265") == true
  expect tab.texts(css("#home-tango text")) == ["Tango", "Prefers the shrimp"]
  tab.click(css("#home-tango > circle"))
  expect tab.is_visible("Tango the blue tang")
}
