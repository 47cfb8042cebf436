import test_tabs { css, open_tab, role }
import ../link { sams_link }
import ../page_steps { calls_you, climb_as, name_field, pick }

with test_tabs

test "you're Noon if you leave the field alone, empty it or leave only spaces" {
  tab = open_tab("/")
  expect tab.value(name_field) == "Noon"
  if each(none, some(""), some("   ")) is some(typed) { tab.type(name_field, typed) }
  tab.click("Climb the tower")
  expect calls_you(tab, "Noon")
}

test "Enter climbs with the trimmed name, which outlasts a reload and starts the next welcome" {
  tab = open_tab("/")
  tab.type(name_field, "  Sam  ")
  tab.press("enter")
  expect calls_you(tab, "Sam") and tab.is_focused(css("h1")) and tab.count(css("input")) == 0
  tab.reload()
  expect calls_you(tab, "Sam")
  pick(tab, "Will I see you again?")
  tab.reload()
  expect calls_you(tab, "Sam")
  tab.click("Begin another")
  expect tab.value(name_field) == "Sam"
}

test "a name is shown as plain text, just as it was typed" {
  name = each("Zoë", "小月", "<b>Noon</b>", "&amp; \"\\", "🧣".repeat(20), "W".repeat(20))
  tab = open_tab("/")
  climb_as(tab, name)
  pick(tab, "Will I see you again?")
  tab.reload()
  expect calls_you(tab, name) and tab.count(css(".words b")) == 0
}

test "a longer name is refused beside the field, which keeps what was typed" {
  tab = open_tab("/")
  climb_as(tab, "W".repeat(21))
  expect tab.texts(role(:alert)) == ["That’s too long. A name can have up to 20 characters."]
  expect tab.value(name_field) == "W".repeat(21) and tab.is_focused(name_field)
  expect tab.attribute(name_field, "aria-invalid") == "true"
  expect open_tab("/").value(name_field) == "Noon"
  tab.type(name_field, "W".repeat(20))
  expect tab.count(role(:alert)) == 0
  tab.press("enter")
  expect calls_you(tab, "W".repeat(20))
}

test "a link's name and yours leave each other alone" {
  tab = open_tab("/")
  climb_as(tab, "Anna")
  tab.visit("/#{sams_link}")
  expect calls_you(tab, "Sam")
  tab.visit("/")
  expect calls_you(tab, "Anna")
  tab.visit("/#{sams_link}")
  tab.click("Keep it")
  tab.click("Begin another")
  expect tab.value(name_field) == "Anna"
}

test "on a phone the way in is on the first screen, and twenty letters W fit the first night" {
  set_time_limit(120s)
  (width, height) = each((320, 640), (320, 761), (390, 800))
  tab = open_tab("/")
  tab.resize(width, height)
  (field, button) = (tab.bounding_box(name_field), tab.bounding_box("Climb the tower"))
  expect field.y + field.height < button.y and button.y + button.height <= F64(height)
  climb_as(tab, "W".repeat(21))
  expect not tab.overflows_horizontally(css("html"))
  climb_as(tab, "W".repeat(20))
  expect calls_you(tab, "W".repeat(20)) and not tab.overflows_horizontally(css("html"))
}
