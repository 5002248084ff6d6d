import test_tabs { BoundingBox, BrowserTab, becomes_true, css, open_blank_tab, wait }
import ./helpers { margin_spots }
import ./sketcher {
  aim, answer, count_dark_lines, dab, drag, dries_within, figures, is_bare, kept_sheet, line_from,
  open_cafe, open_page, paleness, reload, saved_picture, settle, shows_wax, watch,
}

with test_tabs

test "the first painting in README.md comes out as it says" {
  set_time_limit(3m)
  tab = open_page()
  expect tab.has_text(css(".hint"), "Now pouring: Poppies")
  for target in ["Fresh sheet", "Paused"] { tab.click(target) }
  tab.type("Size", "10")
  expect tab.is_checked("Spill") and tab.is_checked("Filter")
  dab(tab, 373, 420)
  tab.click("Espresso")
  dab(tab, 747, 420)
  expect figures(tab)[0] == "2"
  tab.click("Spoon")
  drag(tab, [(373, 420), (747, 420)])
  expect figures(tab)[0] == "1"

  tab.click("Room air")
  expect becomes_true(5s, () => figures(tab)[0] is not "0" | "1")
  expect dries_within(tab, 15s) and figures(tab)[2] == "100%"
  (left, right) = (line_from(tab, 293), line_from(tab, 667))
  expect count_dark_lines(left) >= 4 and count_dark_lines(right) >= 4 and right.sum() < left.sum()
  expect not is_bare(tab, 560, 420) and is_bare(tab, 560, 400)
  expect not saved_picture(tab).is_empty()
}

test "a spill lands under the pointer, and dries to a rim that's darker than its middle" {
  set_time_limit(2m)
  tab = open_cafe()
  expect figures(tab) == ["0", "0.0 ml", "–"]

  // A radius of 36 is about 4,070 spots, each with a ten-thousandth of a milliliter.
  dab(tab, 300, 200)
  expect figures(tab) is ["1", "0.4 ml" | "0.5 ml", "0%"]
  expect not is_bare(tab, 300, 200) and is_bare(tab, 200, 300)
  wet = paleness(tab, 300, 200)

  expect dries_within(tab, 20s)
  expect figures(tab) == ["0", "0.0 ml", "100%"]
  expect List.filled_by(20, x => paleness(tab, 255 + x, 200)).any(rim => rim < wet)
  expect List.filled_by(20, x => paleness(tab, 280 + x, 200)).sum() / 20 > wet + 30
}

test "stronger coffee is darker" {
  set_time_limit(2m)
  tab = open_cafe()
  var last = 256
  for index, liquid in ["Water", "Weak", "Filter", "Espresso"] {
    tab.click(liquid)
    dab(tab, 200 + 200 * index, 400)
    expect tab.is_checked(liquid)
    found = paleness(tab, 200 + 200 * index, 400)
    expect found < last - 25
    last = found
  }

  expect figures(tab)[0] == "4"
}

test "the cup leaves a ring of the chosen size, and the hint says how to use it" {
  set_time_limit(2m)
  tab = open_cafe()
  tab.click("Cup")
  tab.type("Size", "10")
  expect tab.has_text(css(".hint"), "set the cup down")
  dab(tab, 500, 400)
  expect tab.attribute(css(".outline circle"), "r") == "202"
  expect is_bare(tab, 500, 400) and is_bare(tab, 594, 400)
  expect [(298, 400), (702, 400), (500, 198), (500, 602)].count(((x, y)) => is_bare(tab, x, y)) <= 1
}

test "two pools that a spoon has joined part again at the neck" {
  set_time_limit(2m)
  tab = open_cafe()
  tab.type("Size", "7")
  dab(tab, 300, 400)
  dab(tab, 600, 400)
  expect figures(tab)[0] == "2"
  tab.click("Spoon")
  aim(tab, 300, 400)
  tab.pointer_down()
  aim(tab, 600, 400)
  tab.pointer_up()
  settle()
  expect figures(tab)[0] == "1"
  wait(4s)
  expect (figures(tab)[0].to_int() else 0) >= 2
  expect paleness(tab, 300, 400) < 140 and paleness(tab, 600, 400) < 140
}

test "nothing dries while it's paused, and the hair dryer is quicker than the room" {
  set_time_limit(2m)
  tab = open_cafe()
  tab.click("Paused")
  dab(tab, 300, 200)
  poured = figures(tab)
  wait(10s)
  expect figures(tab) == poured
  tab.click("Hair dryer")
  expect dries_within(tab, 3s)
  tab.click("Room air")
  dab(tab, 600, 200)
  expect not dries_within(tab, 3s)
}

test "a first visit opens on a study, which a touch of the paper stops" {
  set_time_limit(2m)
  tab = open_page()
  expect tab.has_text(css(".hint"), "Now pouring: Poppies") and not is_bare(tab, 420, 160)
  dab(tab, 60, 60)
  expect tab.has_text(css(".hint"), "Hold to spread") and not is_bare(tab, 420, 160)

  // The study would have gone on to put a petal here.
  tab.click("Hair dryer")
  expect dries_within(tab, 10s) and is_bare(tab, 290, 170)
}

test "a line of wax is a painting with no figures and no picture to save" {
  set_time_limit(2m)
  tab = open_cafe()
  for target in ["Water", "Wax"] { tab.click(target) }
  tab.type("Size", "1")
  expect tab.has_text(css(".hint"), "draw in wax")
  drag(tab, [(200, 100), (900, 700)])
  expect shows_wax(tab, 550, 400) and not shows_wax(tab, 560, 400)
  expect figures(tab) == ["0", "0.0 ml", "–"] and tab.is_disabled("Save picture")
  reload(tab)
  expect shows_wax(tab, 550, 400) and tab.is_checked("Room air")

  watch(tab, "Night owl")
  dab(tab, 1000, 100)
  expect tab.is_visible("Replace your painting?") and not shows_wax(tab, 550, 400)
  answer(tab, "Go back to it")
  settle()
  expect shows_wax(tab, 550, 400) and tab.is_checked("Room air")
}

fn shows_margin(tab: BrowserTab) -> Bool {
  [(20, 400), (1100, 400), (560, 20), (560, 820)].all(((x, y)) => shows_wax(tab, x, y))
}

test "Wax margin leaves the choices as they were, and lasts until a fresh sheet" {
  set_time_limit(2m)
  tab = open_cafe()
  choices = ["Spoon", "Espresso", "Hair dryer"]
  for target in choices { tab.click(target) }
  tab.type("Size", "3")
  tab.click("Wax margin")
  settle()
  expect shows_margin(tab) and not shows_wax(tab, 44, 44)
  expect choices.all(target => tab.is_checked(target)) and tab.value("Size") == "3"
  expect figures(tab) == ["0", "0.0 ml", "–"] and tab.is_disabled("Save picture")

  reload(tab)
  sheet = kept_sheet(tab)
  expect sheet.wax.area == 150_400 and margin_spots().all(spot => sheet.wax.has(spot))
  expect shows_margin(tab)
  tab.click("Fresh sheet")
  settle()
  expect not shows_wax(tab, 20, 400)
}

test "Wax margin works in any air, and is kept at once while a puddle is wet" {
  set_time_limit(3m)
  tab = open_cafe()
  air = each("Paused", "Room air")
  dab(tab, 560, 420)
  wait(1s)
  tab.click(air)
  tab.click("Wax margin")
  settle()
  expect shows_margin(tab) and tab.is_checked(air)
  sheet = kept_sheet(tab)
  expect sheet.wax.area == 150_400 and sheet.puddles.size == 1
}

test "the page says why a wet margin doesn't go on, and it goes on once it's dry" {
  set_time_limit(2m)
  tab = open_cafe()
  tab.click("Paused")
  dab(tab, 30, 400)
  tab.click("Wax margin")
  settle()
  expect tab.has_text(css(".hint [role=alert]"), "coffee was wet there")
  expect not shows_wax(tab, 1100, 400) and tab.is_checked("Paused")
  tab.click("Hair dryer")
  expect dries_within(tab, 5s)
  tab.click("Wax margin")
  settle()
  expect shows_wax(tab, 1100, 400) and tab.has_text(css(".hint"), "Hold to spread")
}

test "a margin makes the finished Poppies the sketcher's own, and a reload shows both" {
  set_time_limit(4m)
  tab = open_page()
  tab.click("Hair dryer")
  expect becomes_true(30s, () => not tab.has_text(css(".hint"), "Now pouring"))
  expect dries_within(tab, 10s)
  tab.click("Wax margin")
  settle()
  heart = paleness(tab, 400, 270)
  expect shows_margin(tab) and not is_bare(tab, 400, 270)
  reload(tab)
  expect shows_margin(tab) and paleness(tab, 400, 270) == heart
  expect tab.has_text(css(".hint"), "Hold to spread") and figures(tab) == ["0", "0.0 ml", "100%"]
}

test "the page and its six tools fit a phone either way up, where a finger waxes and paints" {
  set_time_limit(3m)
  (width, height) = each((820, 390), (360, 740), (390, 800))
  tab = open_cafe()
  tab.resize(width, height)
  expect not tab.overflows_horizontally(css("html, .actions, .tools"))
  for tool in Tool.all {
    box = tab.bounding_box(tool.label)
    expect box.x >= 0.0 and box.x + box.width <= F64(width) and min(box.width, box.height) >= 44.0
  }

  for (tool, hint) in [
    ("Wax", "draw in wax"), ("Scraper", "scrape wax off"), ("Spill", "Hold to"),
  ] {
    tab.tap(tool)
    tab.tap(css("canvas"))
    settle()
    expect tab.has_text(css(".hint"), hint) and shows_wax(tab, 560, 420) == (tool == "Wax")
  }

  expect not is_bare(tab, 560, 420)
}

fn is_on_phone_screen(box: BoundingBox) -> Bool {
  box.x >= 0.0 and box.y >= 0.0 and box.x + box.width <= 390.0 and box.y + box.height <= 760.0
}

// The title is in view too, so nothing has scrolled.
fn shows_paper_and_drying(tab: BrowserTab) -> Bool {
  is_on_phone_screen(tab.bounding_box(css("h1")))
    and is_on_phone_screen(tab.bounding_box(css("canvas")))
    and ["Paused", "Room air", "Hair dryer"].all(air => is_on_phone_screen(tab.bounding_box(air)))
}

test "a phone shows the whole paper and the Drying choices together, under the longest hints" {
  set_time_limit(2m)
  tab = open_blank_tab()
  tab.add_touch_screen()
  tab.resize(390, 760)
  tab.visit("/")
  tab.set_frame_rate(10)
  wait(400ms)
  expect tab.has_text(css(".hint"), "Now pouring") and shows_paper_and_drying(tab)
  expect not tab.overflows_horizontally(css("html, .tools"))
  for label in Tool.all.map(tool => Text(tool.label)) + ["Wax margin"] {
    box = tab.bounding_box(label)
    expect is_on_phone_screen(box) and min(box.width, box.height) >= 44.0
  }

  tab.tap("Paused")
  dab(tab, 30, 400)
  tab.tap("Wax margin")
  settle()
  expect tab.has_text(css(".hint"), "coffee was wet") and shows_paper_and_drying(tab)
  reload(tab)
  expect tab.has_text(css(".hint"), "still wet") and shows_paper_and_drying(tab)
}

test "clicking and typing at random breaks nothing" {
  set_time_limit(5m)
  open_cafe().run_random_steps(30)
}
