import test_tabs { BrowserTab, css, wait }
import ./sketcher { figures, is_bare, open_cafe, settle, shows_wax }

with test_tabs

// With the drying paused, the figures change only if something is still being poured.
fn open_paused() -> BrowserTab {
  tab = open_cafe()
  tab.click("Paused")
  tab
}

fn is_pouring(tab: BrowserTab) -> Bool {
  settle()
  before = figures(tab)
  wait(400ms)
  figures(tab) != before
}

test "a touch that's interrupted stops pouring, and the next one works" {
  set_time_limit(2m)
  tab = open_paused()
  for x in [100.0, 400.0] {
    tab.finger_down(css("canvas"), x, 100.0)
    expect is_pouring(tab)
    tab.cancel_touch()
    expect not is_pouring(tab)
  }
}

test "a second finger neither pours nor stops the first" {
  set_time_limit(2m)
  tab = open_paused()
  tab.finger_down(css("canvas"), 100.0, 100.0)
  tab.finger_down(css("canvas"), 500.0, 400.0, finger: 2)
  tab.finger_move(css("canvas"), 600.0, 400.0, finger: 2)
  tab.finger_up(finger: 2)
  expect is_pouring(tab) and tab.color_at(css("canvas"), 600.0, 400.0).b > 224
  tab.finger_up()
  expect not is_pouring(tab)
}

test "a drag may end off the paper" {
  set_time_limit(2m)
  tab = open_paused()
  sketcher.aim(tab, 200, 800)
  tab.pointer_down()
  sketcher.aim(tab, -200, 800)
  tab.pointer_up()
  sketcher.aim(tab, 500, 300)
  expect not is_pouring(tab) and not is_bare(tab, 5, 800) and is_bare(tab, 500, 300)
}

test "leaving the window stops the pour" {
  set_time_limit(2m)
  tab = open_paused()
  sketcher.aim(tab, 200, 200)
  tab.pointer_down()
  tab.hide()
  tab.show()
  expect not is_pouring(tab)
}

test "a right click pours nothing" {
  set_time_limit(2m)
  tab = open_paused()
  tab.right_click(css("canvas"))
  settle()
  expect figures(tab)[0] == "0"
}

test "the arrows aim, and Space pours until it's let go or the focus leaves" {
  set_time_limit(2m)
  tab = open_paused()
  tab.focus(css("canvas"))
  for _ in 0..10 { tab.press("left") }
  for _ in 0..6 { tab.press("up") }
  tab.key_down("space")
  expect is_pouring(tab) and not is_bare(tab, 400, 324) and is_bare(tab, 560, 420)
  tab.key_up("space")
  expect not is_pouring(tab)
  tab.key_down("space")
  tab.press("tab")
  expect not is_pouring(tab)
}

test "the keyboard can put a speck between two of the arrows' usual steps" {
  set_time_limit(2m)
  tab = open_paused()
  tab.click("Spoon")
  tab.type("Size", "1")
  tab.focus(css("canvas"))
  for _ in 0..8 { tab.press("shift+right") }
  tab.press("space")
  settle()
  expect not is_bare(tab, 568, 420)
}

test "the keyboard can aim at every spot, in each direction" {
  set_time_limit(2m)
  tab = open_paused()
  tab.focus(css("canvas"))
  var x = 560, y = 420
  for (key, dx, dy) in [("right", 1, 0), ("down", 0, 1), ("left", -1, 0), ("up", 0, -1)] {
    for _ in 0..16 {
      tab.press("shift+{key}")
      x += dx
      y += dy
      expect tab.attribute(css(".outline circle"), "cx") == "{x}"
      expect tab.attribute(css(".outline circle"), "cy") == "{y}"
    }
  }
}

test "the keyboard draws a line of wax, and scrapes a gap in it" {
  set_time_limit(2m)
  tab = open_paused()
  tab.focus(css("canvas"))
  tab.press("5")
  tab.key_down("space")
  for _ in 0..6 { tab.press("right") }
  tab.key_up("space")
  for key in ["left", "left", "left", "6", "space"] { tab.press(key) }
  settle()
  expect [540, 568, 608, 648, 676].map(x => shows_wax(tab, x, 420))
    == [false, true, false, true, false]
}
