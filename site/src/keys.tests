import test_tabs { css }
import ./sketcher { dab, figures, open_cafe, settle, shows_wax }

with test_tabs

test "each key does what the help says" {
  set_time_limit(2m)
  tab = open_cafe()
  tab.click("Tips and keys")
  expect tab.texts(css("dl.shortcuts dt")).size == 17
  expect tab.texts(css(".help li b")).has("Press Wax margin")
  tab.click("Close")
  for command in commands[..10] {
    tab.press(command.keys)
    expect tab.is_checked(command.label)
  }

  for (key, air) in [("p", "Paused"), ("h", "Hair dryer"), ("h", "Room air")] {
    tab.press(key)
    expect tab.is_checked(air)
  }

  for _ in 0..5 { tab.press("[") }
  tab.press("]")
  expect tab.value("Size") == "2"

  tab.click("Spill")
  tab.press("q")
  expect tab.is_checked("Water")
  dab(tab, 300, 300)
  for (key, pools) in [("ctrl+z", "0"), ("ctrl+shift+z", "1")] {
    tab.press(key)
    settle()
    expect figures(tab)[0] == pools
  }

  tab.press("m")
  settle()
  expect shows_wax(tab, 20, 400)
}
