import test_tabs { wait }
import ./cells { sheet_width, spot_count }
import ./helpers { drawn_afresh, rectangle, square_splash }
import ./png_reader { pixels_of }
import ./sheet { Sheet }
import ./sheet_file
import ./sketcher {
  aim, dab, drag, dries_within, figures, goes_on_pouring, is_asking, is_bare, kept_sheet, open_cafe,
  paint_a_pool, reload, saved_picture, settle, shows_the_pool, shows_wax, watch,
}

with test_tabs

test "Undo takes back one gesture at a time, and Redo brings it back" {
  set_time_limit(2m)
  tab = open_cafe()
  tab.click("Paused")
  dab(tab, 200, 200)
  after_first = figures(tab)
  dab(tab, 600, 200)
  expect tab.is_disabled("Redo")
  tab.click("Undo")
  settle()
  expect is_bare(tab, 600, 200) and not is_bare(tab, 200, 200) and figures(tab) == after_first
  tab.click("Redo")
  settle()
  expect not is_bare(tab, 600, 200)
  tab.click("Undo")
  dab(tab, 900, 200)
  expect tab.is_disabled("Redo")
}

test "strokes that change nothing leave Redo alone, and one that starts idle is one step" {
  set_time_limit(3m)
  tab = open_cafe()
  tab.click("Paused")
  tab.press("m")
  dab(tab, 500, 400)
  tab.click("Undo")
  dab(tab, 20, 400)
  tab.click("Wax")
  tab.type("Size", "1")
  dab(tab, 20, 400)
  tab.click("Scraper")
  dab(tab, 500, 400)
  expect tab.is_enabled("Redo")
  tab.click("Redo")
  settle()
  expect not is_bare(tab, 500, 400)

  tab.click("Wax")
  dab(tab, 500, 400)
  tab.click("Spill")
  tab.type("Size", "4")
  drag(tab, [(20, 200), (300, 200)])
  for steps_left in reverse 0..=3 {
    expect shows_wax(tab, 20, 400) == (steps_left >= 1)
    expect is_bare(tab, 500, 400) == (steps_left < 2)
    expect is_bare(tab, 200, 200) == (steps_left < 3)
    tab.click("Undo")
    settle()
  }
}

test "a fresh sheet can be undone in one step, even if it was asked for twice" {
  set_time_limit(2m)
  tab = open_cafe()
  dab(tab, 200, 200)
  tab.click("Fresh sheet")
  tab.click("Fresh sheet")
  settle()
  expect is_bare(tab, 200, 200) and figures(tab) == ["0", "0.0 ml", "–"]
  tab.click("Undo")
  settle()
  expect not is_bare(tab, 200, 200)
}

test "Fresh sheet on a blank sheet leaves Redo alone" {
  set_time_limit(2m)
  tab = open_cafe()
  tab.click("Paused")
  dab(tab, 500, 400)
  for button in ["Undo", "Fresh sheet"] {
    tab.click(button)
    settle()
    expect is_bare(tab, 500, 400)
  }

  tab.click("Redo")
  settle()
  expect not is_bare(tab, 500, 400)
}

test "Undo in the middle of a drag ends it" {
  set_time_limit(2m)
  tab = open_cafe()
  aim(tab, 200, 200)
  tab.pointer_down()
  settle()
  tab.press_in("Undo", "enter")
  aim(tab, 400, 200)
  wait(1s)
  tab.pointer_up()
  expect figures(tab)[0] == "0" and is_bare(tab, 400, 200)
}

test "the saved picture is a PNG of the whole sheet, as it is at that moment" {
  set_time_limit(2m)
  tab = open_cafe()
  expect tab.is_disabled("Save picture")
  dab(tab, 300, 200)
  first = saved_picture(tab)
  dab(tab, 600, 200)
  second = saved_picture(tab)
  expect tab.downloads().size == 2 and first[1..4] == "PNG".bytes
  expect first.be32(16) == 1120 and first.be32(20) == 840
  expect first != second
  expect coffee_in(first) == [true, false, false]
  expect coffee_in(second) == [true, true, false]
}

// Whether the picture is as dark as wet coffee at three places along row 200.
fn coffee_in(file: [u8]) -> List<Bool> {
  pixels = pixels_of(file)
  [300, 600, 900].map(x => pixels[4 * (200 * sheet_width + x) + 2] < 140)
}

test "each pixel of the saved picture is the painting's, with nothing that was undone" {
  set_time_limit(2m)
  tab = open_cafe()
  tab.click("Hair dryer")
  for (x, y) in [(10, 10), (400, 600), (1110, 830), (800, 200)] { dab(tab, x, y) }
  tab.click("Undo")
  settle()
  expect dries_within(tab, 10s)
  saved = pixels_of(saved_picture(tab))

  wait(200ms)
  sheet = kept_sheet(tab)
  expect sheet.stain[600 * sheet_width + 400] > 0 and sheet.stain[200 * sheet_width + 800] == 0
  drawn = drawn_afresh(sheet)
  expect saved.size == drawn.size
  for index, byte in saved { expect byte == drawn[index] }
}

test "the saved picture leaves out the wax that the paper shows" {
  set_time_limit(2m)
  var sheet = Sheet.stained(List.filled(spot_count, 3600))
  sheet.pour(square_splash(:weak, 300, 300, 50))
  plain = drawn_afresh(sheet)
  sheet.rub_wax(rectangle(100, 100, 400, 400))
  tab = open_cafe()
  tab.store_file("painting", sheet_file.encode(sheet))
  reload(tab)
  expect sketcher.paleness(tab, 200, 200) > sketcher.paleness(tab, 600, 200) + 40
  is_same = pixels_of(saved_picture(tab)) == plain
  expect is_same
}

test "the saved picture of a study is the study so far, and saving it changes nothing" {
  set_time_limit(3m)
  tab = open_cafe()
  _ = paint_a_pool(tab)
  watch(tab, "Night owl")
  wait(3s)
  pixels = pixels_of(saved_picture(tab))
  expect pixels[4 * (545 * sheet_width + 520) + 2] <= 224
  expect pixels[4 * (700 * sheet_width + 150) + 2] > 224
  expect not is_asking(tab) and goes_on_pouring(tab)
  reload(tab)
  expect shows_the_pool(tab)
}
