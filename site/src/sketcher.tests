// Steps that the page tests share. Places are in the sheet's own spots, whatever size it's shown
// at.
import test_tabs { BrowserTab, becomes_true, css, open_tab, wait }
import ./cells { sheet_width }
import ./sheet { Sheet }
import ./sheet_file

// Opens a tab on whatever the browser has kept. Ten frames a second are enough for every tick to
// run.
pub fn open_page() -> BrowserTab {
  tab = open_tab("/")
  tab.set_frame_rate(10)
  wait(400ms)
  tab
}

// Opens the page with a blank sheet.
pub fn open_cafe() -> BrowserTab {
  tab = open_tab("/")
  tab.set_frame_rate(10)
  tab.click("Fresh sheet")
  wait(400ms)
  tab
}

// Lets the page keep what it has, and opens it again.
pub fn reload(tab: BrowserTab, after: Duration = 300ms) {
  wait(after)
  tab.reload()
  wait(500ms)
}

// Waits for the page to act on what has been done.
pub fn settle() { wait(110ms) }

fn on_screen(tab: BrowserTab, spots: Int) -> F64 {
  F64(spots) * tab.bounding_box(css("canvas")).width / F64(sheet_width)
}

pub fn aim(tab: BrowserTab, x: Int, y: Int) {
  tab.point_at(css("canvas"), on_screen(tab, x), on_screen(tab, y))
}

pub fn dab(tab: BrowserTab, x: Int, y: Int) {
  aim(tab, x, y)
  tab.pointer_down()
  tab.pointer_up()
  settle()
}

// Pauses, and holds a spill at (150, 700) for half a second. Returns the file that's then kept.
pub fn paint_a_pool(tab: BrowserTab) -> List<u8> {
  tab.click("Paused")
  aim(tab, 150, 700)
  tab.pointer_down()
  wait(500ms)
  tab.pointer_up()
  wait(300ms)
  expect shows_the_pool(tab)
  kept_file(tab)
}

// Whether that pool is on the paper, with none of it dried and no Night owl beside it.
pub fn shows_the_pool(tab: BrowserTab) -> Bool {
  figures(tab) is ["1", "1.3 ml", "0%"] and not is_bare(tab, 150, 700) and is_bare(tab, 520, 545)
}

// Night owl reaches (520, 545) within two seconds.
pub fn shows_only_the_owl(tab: BrowserTab) -> Bool {
  is_bare(tab, 150, 700) and not is_bare(tab, 520, 545)
}

pub fn kept_file(tab: BrowserTab) -> List<u8> {
  tab.stored_file("painting")?.body else panic("nothing is kept")
}

pub fn kept_sheet(tab: BrowserTab) -> Sheet {
  sheet_file.decode(kept_file(tab)) else panic("the page wrote it")
}

// A failing `==` would print both files.
pub fn keeps(tab: BrowserTab, file: [u8]) -> Bool { kept_file(tab) == file }

pub fn watch(tab: BrowserTab, study: Str) {
  tab.click("Watch")
  tab.click(study)
  settle()
}

// Presses Save picture, and returns the PNG.
pub fn saved_picture(tab: BrowserTab) -> List<u8> {
  count = tab.downloads().size
  tab.click("Save picture")
  expect becomes_true(5s, () => tab.downloads().size == count + 1)
  expect tab.downloads()[count].name == "coffee-rings.png"
  tab.downloads()[count].body
}

pub fn is_asking(tab: BrowserTab) -> Bool {
  settle()
  tab.is_visible("Replace your painting?")
}

// Clicks one of the question's buttons, once its first second is over.
pub fn answer(tab: BrowserTab, button: Str) {
  wait(1200ms)
  tab.click(button)
}

pub fn drag(tab: BrowserTab, places: [(Int, Int)]) {
  for index, (x, y) in places {
    aim(tab, x, y)
    if index == 0 { tab.pointer_down() }
  }

  tab.pointer_up()
  settle()
}

// Paper and coffee are both warm, and wax on bare paper is cool.
pub fn shows_wax(tab: BrowserTab, x: Int, y: Int) -> Bool {
  color = tab.color_at(css("canvas"), on_screen(tab, x), on_screen(tab, y))
  color.b > color.r
}

// Coffee takes away blue first, so this goes from about 232 on bare paper to 17 at the darkest.
pub fn paleness(tab: BrowserTab, x: Int, y: Int) -> Int {
  tab.color_at(css("canvas"), on_screen(tab, x), on_screen(tab, y)).b
}

pub fn is_bare(tab: BrowserTab, x: Int, y: Int) -> Bool { paleness(tab, x, y) > 224 }

// The wet pools, the water that's left and the grounds that have settled.
pub fn figures(tab: BrowserTab) -> List<Text> { tab.texts(css(".reading dd")) }

pub fn dries_within(tab: BrowserTab, time: Duration) -> Bool {
  becomes_true(time, () => figures(tab)[0] == "0")
}

// Only a pour adds to the water.
pub fn goes_on_pouring(tab: BrowserTab) -> Bool {
  for _ in 0..100 {
    before = milliliters(tab)
    settle()
    if milliliters(tab) > before { return true }
  }

  false
}

fn milliliters(tab: BrowserTab) -> F64 {
  figures(tab)[1].cut(' ').0.to_float() else panic("it begins with a number")
}

// How pale the paper is at each spot of row 400, from `left` to 160 spots further on.
pub fn line_from(tab: BrowserTab, left: Int) -> List<Int> {
  List.filled_by(160, x => paleness(tab, left + x, 400))
}

// How many dark lines are crossed, each of which has paler paper on both sides.
pub fn count_dark_lines(line: [Int]) -> Int {
  var count = 0, extreme = line[0], is_darkening = false
  for shade in line {
    if (shade < extreme) == is_darkening {
      extreme = shade
    } else if (shade - extreme).abs() > 15 {
      if is_darkening { count += 1 }
      is_darkening = not is_darkening
      extreme = shade
    }
  }

  count
}
