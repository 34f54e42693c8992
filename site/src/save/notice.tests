// When the notice that a save couldn't be read comes and goes.
import test_tabs { css, open_tab, wait }
import ../helpers/page { open_with_save, opening_steps, save_key, unreadable_notice }
import ../helpers/saves { Save, unreadable_save }

with test_tabs

test "the notice stays until it's dismissed, and a reload before any move brings it back" {
  text = each(unreadable_save().text, "", "null")
  tab = open_with_save(Save { text })
  wait(1h)
  expect tab.texts(css("[aria-live=polite] .toast")) == ["{unreadable_notice} OK ×"]
  tab.click(each("OK", "Dismiss"))
  tab.hide()
  tab.show()
  wait(1s)
  expect not tab.is_visible(unreadable_notice) and tab.stored(:local, save_key) == text
  tab.reload()
  expect tab.is_visible(unreadable_notice)
}

test "any move ends the notice, even one that can't be saved" {
  tab = open_with_save(unreadable_save())
  tab.set_storage_full(each(false, true))
  steps = each<List<Text>>(
    ["Feast for Nori"],
    opening_steps,
    ["New season", "Start over"],
    ["Teach Pip poise", "Lower the plate"],
  )
  for step in steps {
    expect tab.is_visible(unreadable_notice)
    tab.click(step)
  }

  wait(10s)
  expect not tab.is_visible(unreadable_notice)
}

test "the breakfast that's already chosen, or a fish in the morning, leaves the notice and the save" {
  tab = open_with_save(unreadable_save())
  for target in ["Light for Pip", css("[data-fish=dotty]")] {
    tab.click(target)
    wait(1s)
    expect tab.is_visible(unreadable_notice)
      and tab.stored(:local, save_key) == unreadable_save().text
    expect tab.stored_keys(:local) == [save_key]
  }

  tab.click("Feast for Pip")
  expect not tab.is_visible(unreadable_notice)
}

test "a first visit has no notice, and nor has a season that's started over" {
  tab = open_tab("/")
  expect not tab.is_visible(unreadable_notice)
  for step in ["New season", "Start over"] { tab.click(step) }
  expect not tab.is_visible(unreadable_notice)
  tab.reload()
  expect not tab.is_visible(unreadable_notice)
}

test "a move in another tab ends the notice in this one" {
  tab = open_with_save(unreadable_save())
  other = open_tab("/")
  expect tab.is_visible(unreadable_notice) and other.is_visible(unreadable_notice)
  other.click("Hearty for Pip")
  expect not tab.is_visible(unreadable_notice)
}

test "the notice is in view without scrolling, and covers neither a control nor a lesson" {
  set_time_limit(2m)
  (width, height) = each((360, 640), (1280, 720))
  tab = open_with_save(unreadable_save())
  tab.resize(width, height)
  wait(1s)
  box = tab.bounding_box(css(".toast"))
  expect 0.0 <= box.x and box.x + box.width <= F64(width)
  expect 0.0 <= box.y and box.y + box.height <= F64(height)
  expect not tab.bounding_boxes(css(":is(header, main) :is(button, input)"))
    .any(it => it.overlaps(box))

  tab.click("Teach Pip poise")
  wait(1s)
  expect not tab.bounding_box(css(".toast")).overlaps(tab.bounding_box(css("dialog svg")))
}
