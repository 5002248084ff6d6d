import test_tabs { css, wait }
import ./sketcher { aim, dab, figures, kept_sheet, open_cafe, reload, settle, shows_wax }

with test_tabs

test "each key does what the help says" {
  set_time_limit(2m)
  tab = open_cafe()
  tab.click("Tips and keys")
  expect tab.texts(css("dl.shortcuts dt")).size == 17
  expect tab.texts(css(".help li b")).has("Press Wax margin")
  tab.click("Close")
  for command in commands[..10] {
    tab.press(command.keys)
    expect tab.is_checked(command.label)
  }

  for (key, air) in [("p", "Paused"), ("h", "Hair dryer"), ("h", "Room air")] {
    tab.press(key)
    expect tab.is_checked(air)
  }

  for _ in 0..5 { tab.press("[") }
  tab.press("]")
  expect tab.value("Size") == "2"

  tab.click("Spill")
  tab.press("q")
  expect tab.is_checked("Water")
  dab(tab, 300, 300)
  for (key, pools) in [("ctrl+z", "0"), ("ctrl+shift+z", "1")] {
    tab.press(key)
    settle()
    expect figures(tab)[0] == pools
  }

  tab.press("m")
  settle()
  expect shows_wax(tab, 20, 400)
}

test "keys in mid-stroke choose for the next stroke, and no choice outlasts a reload" {
  set_time_limit(2m)
  tab = open_cafe()
  tab.click("Paused")
  aim(tab, 200, 400)
  tab.pointer_down()
  for key in ["5", "r", "]"] { tab.press(key) }
  aim(tab, 600, 400)
  tab.pointer_up()
  wait(300ms)
  stroked = kept_sheet(tab)
  expect stroked.puddles.size == 1 and stroked.wax.area == 0
  expect stroked.puddles[0].cells.any(cell => cell.x == 600)

  // Filter has 750 grounds for each 1,000 units of water.
  expect 4 * stroked.grounds_poured == 3 * stroked.water_poured

  // Wax of size 5 has a radius of 14.4, and so covers about 655 spots.
  dab(tab, 800, 200)
  wait(200ms)
  expect shows_wax(tab, 800, 200) and 645 < kept_sheet(tab).wax.area < 665

  for _ in 0..8 { tab.press("]") }
  expect tab.value("Size") == "10"
  painted = figures(tab)
  reload(tab)
  expect figures(tab) == painted and shows_wax(tab, 800, 200)
  expect tab.is_checked("Spill") and tab.is_checked("Filter") and tab.value("Size") == "4"
  expect tab.is_disabled("Undo") and tab.is_disabled("Redo")
}
