import test_tabs { becomes_true, wait }
import ./sketcher { aim, dab, figures, is_bare, open_cafe, settle }

with test_tabs

test "Undo takes back one gesture at a time, and Redo brings it back" {
  tab = open_cafe()
  tab.click("Paused")
  dab(tab, 200, 200)
  after_first = figures(tab)
  dab(tab, 600, 200)
  expect tab.is_disabled("Redo")
  tab.click("Undo")
  settle()
  expect is_bare(tab, 600, 200) and not is_bare(tab, 200, 200) and figures(tab) == after_first
  tab.click("Redo")
  settle()
  expect not is_bare(tab, 600, 200)
  tab.click("Undo")
  dab(tab, 900, 200)
  expect tab.is_disabled("Redo")
}

test "a fresh sheet can be undone in one step, even if it was asked for twice" {
  tab = open_cafe()
  dab(tab, 200, 200)
  tab.click("Fresh sheet")
  tab.click("Fresh sheet")
  settle()
  expect is_bare(tab, 200, 200) and figures(tab) == ["0", "0.0 ml", "–"]
  tab.click("Undo")
  settle()
  expect not is_bare(tab, 200, 200)
}

test "Undo in the middle of a drag ends it" {
  tab = open_cafe()
  aim(tab, 200, 200)
  tab.pointer_down()
  settle()
  tab.press_in("Undo", "enter")
  aim(tab, 400, 200)
  wait(1s)
  tab.pointer_up()
  expect figures(tab)[0] == "0" and is_bare(tab, 400, 200)
}

test "the saved picture is a PNG of the whole sheet, as it is at that moment" {
  tab = open_cafe()
  expect tab.is_disabled("Save picture")
  for count in 1..=2 {
    dab(tab, 300 * count, 200)
    tab.click("Save picture")
    expect becomes_true(5s, () => tab.downloads().size == count)
  }

  [first, second] = tab.downloads() else panic("there are two")
  expect first.name == "coffee-rings.png" and first.body[1..4] == "PNG".bytes
  expect first.body.be32(16) == 1120 and first.body.be32(20) == 840
  expect first.body != second.body
}
