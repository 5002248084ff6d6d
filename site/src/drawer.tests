import test_tabs { BrowserTab, css, wait }
import ./cells { Cell, sheet_width }
import ./helpers { all_grounds, file_with, first_form_file, waxed_file_with }
import ./puddle { Puddle }
import ./sheet { Sheet }
import ./sheet_file
import ./sketcher {
  aim, answer, count_dark_lines, dab, dries_within, figures, is_bare, keeps, kept_file, kept_sheet,
  line_from, open_cafe, open_page, paint_a_pool, paleness, reload, saved_picture, settle,
  shows_only_the_owl, shows_the_pool, shows_wax, watch,
}

with test_tabs

test "a painting is still there after a reload, and so is a fresh sheet" {
  set_time_limit(2m)
  tab = open_cafe()
  tab.click("Hair dryer")
  dab(tab, 300, 200)
  expect dries_within(tab, 5s)
  line = List.filled_by(12, x => paleness(tab, 260 + 4 * x, 200))
  reload(tab, after: 200ms)
  expect List.filled_by(12, x => paleness(tab, 260 + 4 * x, 200)) == line
  expect figures(tab) == ["0", "0.0 ml", "100%"] and tab.is_checked("Room air")

  tab.click("Fresh sheet")
  reload(tab)
  expect figures(tab) == ["0", "0.0 ml", "–"]
}

test "two spills that were wet at a reload are still wet, and go on to make their rings" {
  set_time_limit(3m)
  tab = open_cafe()
  tab.click("Paused")
  tab.type("Size", "8")
  for x in [300, 700] { dab(tab, x, 400) }
  wait(300ms)
  (poured, picture) = (figures(tab), saved_picture(tab))
  reload(tab, after: 0s)
  wait(1500ms)
  expect figures(tab)[0] == "2" and figures(tab) == poured
  expect tab.is_checked("Paused") and tab.has_text(css(".hint"), "still wet")
  is_same = saved_picture(tab) == picture
  expect is_same

  tab.click("Room air")
  expect tab.has_text(css(".hint"), "Hold to spread")
  expect dries_within(tab, 60s)
  for left in [220, 620] {
    line = line_from(tab, left)
    darkest = line.find(line.min() else 0) else 0
    expect line[darkest] < 60 and (darkest < 30 or darkest > 130)
    expect count_dark_lines(line) >= 6
  }
}

test "the line under the paper explains the pause until the air changes" {
  set_time_limit(2m)
  tab = open_cafe()
  dab(tab, 300, 200)
  reload(tab)
  dab(tab, 700, 200)
  expect tab.is_checked("Paused") and tab.has_text(css(".hint"), "still wet")
  if each(false, true) {
    tab.press("p")
  } else {
    watch(tab, "Night owl")
    dab(tab, 1000, 100)
    answer(tab, "Replace it")
  }

  expect tab.is_checked("Room air")
  tab.click("Paused")
  settle()
  expect tab.has_text(css(".hint"), "Hold to spread")
}

test "a painting that an earlier page kept opens dry, on Room air, with no notice" {
  set_time_limit(2m)
  tab = open_cafe()
  tab.store_file(key, first_form_file(spot => if spot / sheet_width < 300 { 750 } else { 0 }))
  reload(tab)
  expect figures(tab) == ["0", "0.0 ml", "100%"] and tab.is_checked("Room air")
  expect paleness(tab, 500, 290) < 140 and is_bare(tab, 500, 310)
  expect tab.count(css(".toast")) == 0 and tab.has_text(css(".hint"), "Hold to spread")
}

test "what Undo took back stays gone after a reload" {
  set_time_limit(2m)
  tab = open_cafe()
  tab.click("Paused")
  dab(tab, 300, 200)
  dab(tab, 700, 200)
  tab.click("Undo")
  reload(tab)
  expect not is_bare(tab, 300, 200) and is_bare(tab, 700, 200)
}

test "of two tabs, the one that changed its painting last is kept" {
  set_time_limit(2m)
  tabs = [open_cafe(), open_cafe()]
  for tab in tabs { tab.click("Paused") }
  last = each(0, 1)
  dab(tabs[1 - last], 300, 200)
  dab(tabs[last], 700, 200)
  reload(tabs[0], after: 6s)
  expect is_bare(tabs[0], 300, 200) and not is_bare(tabs[0], 700, 200)
}

test "a Scraper dab on bare paper in an old tab doesn't replace a newer painting, but wax does" {
  set_time_limit(3m)
  first = open_cafe()
  second = open_page()
  painting = paint_a_pool(second)
  first.click("Scraper")
  dab(first, 500, 400)
  reload(second)
  expect shows_the_pool(second) and keeps(second, painting)

  first.click("Wax")
  dab(first, 500, 400)
  reload(second)
  expect shows_wax(second, 500, 400) and figures(second) == ["0", "0.0 ml", "–"]
}

test "an idle stroke or a refused margin stores nothing, even while the painting dries" {
  set_time_limit(3m)
  tab = open_cafe()
  dab(tab, 30, 400)
  wait(300ms)
  painting = kept_file(tab)
  tab.click("Scraper")
  dab(tab, 500, 400)
  tab.press("m")
  wait(300ms)
  expect tab.has_text(css(".hint"), "No margin") and keeps(tab, painting)
}

test "the opening study is kept only once it's been touched" {
  set_time_limit(2m)
  tab = open_page()
  tab.click("Paused")
  wait(6s)
  tab.click("Room air")
  wait(400ms)
  expect tab.stored_file(key) is none
  dab(tab, 60, 60)
  wait(300ms)
  expect tab.stored_file(key) is not none
}

fn has_notice(tab: BrowserTab) -> Bool {
  tab.count(css(".toast"), showing: "couldn't be read. Painting here will replace it") == 1
}

test "a kept file that's cut short gets a notice, which stays until it's closed" {
  set_time_limit(2m)
  tab = open_cafe()
  file = sheet_file.encode(Sheet())
  tab.store_file(key, file[..file.size / 2])
  reload(tab)
  expect tab.has_text(css(".hint"), "Now pouring: Poppies") and has_notice(tab)
  tab.click("Paused")
  tab.set_frame_rate(1)
  wait(2m)
  expect has_notice(tab)
  tab.click("Dismiss")
  wait(1s)
  expect not has_notice(tab)
}

// Undoing the first touch of a first visit keeps an empty file, which stands for no painting.
type Kept = nothing | empty | sound | cut_short | overlapping | wet_wax | later_form

test "just the files that can't be read get the notice, and stay until they're painted over" {
  set_time_limit(4m)
  kept = Kept.all[each(0..Kept.all.size)]
  drip = Puddle { cells: [Cell { x: 5, y: 5 }], water: 1000 }
  file: List<u8>? = match kept {
    :nothing => none
    :empty => some([])
    :sound => file_with([drip])
    :cut_short => copy first_form_file(_ => 1)[..1000]
    :overlapping => file_with([drip, drip])
    :wet_wax => waxed_file_with([drip], 5 * sheet_width + 5)
    :later_form => concat(["coffee rings 3\n"])
  }

  tab = open_page()
  if file is some(bytes) { tab.store_file(key, bytes) }
  reload(tab)
  expect has_notice(tab) == (kept is :cut_short | :overlapping | :wet_wax | :later_form)
  expect tab.has_text(css(".hint"), "Now pouring: Poppies") == (kept != :sound)
  watch(tab, "Night owl")
  for target in ["Undo", "Paused"] {
    tab.click(target)
    settle()
  }

  tab.hide()
  tab.show()
  is_untouched = kept == :sound or tab.stored_file(key)?.body == file
  expect is_untouched

  if kept == :overlapping { tab.click("Fresh sheet") } else { dab(tab, 60, 60) }
  reload(tab)
  expect not has_notice(tab) and is_bare(tab, 60, 60) == (kept == :overlapping)
}

test "the sketcher is told once that storage is full" {
  set_time_limit(2m)
  tab = open_cafe()
  tab.set_storage_full(true)
  dab(tab, 300, 200)
  wait(7s)
  expect tab.count(css(".toast"), showing: "can't keep your painting") == 1
}

test "watching a study, even from a pause, loses nothing of the painting" {
  set_time_limit(3m)
  tab = open_cafe()
  _ = paint_a_pool(tab)
  watch(tab, "Night owl")
  wait(6s)
  expect shows_only_the_owl(tab)
  if each(true, false) { tab.click("Undo") } else { reload(tab) }
  settle()
  expect shows_the_pool(tab)
}

test "a study that Redo brings back doesn't replace the painting" {
  set_time_limit(2m)
  tab = open_cafe()
  dab(tab, 100, 600)
  watch(tab, "Night owl")
  for button in ["Undo", "Redo"] {
    wait(300ms)
    tab.click(button)
  }

  reload(tab)
  expect not is_bare(tab, 100, 600)
}

test "a rim that had dried before a pause is still there after a reload" {
  set_time_limit(2m)
  tab = open_cafe()
  dab(tab, 300, 200)
  wait(3500ms)
  tab.click("Paused")
  wait(300ms)
  rim = List.filled_by(20, x => paleness(tab, 255 + x, 200)).min()
  reload(tab, after: 0s)
  expect List.filled_by(20, x => paleness(tab, 255 + x, 200)).min() == rim
}

test "a stroke that was under way when the tab was hidden is there at the next visit" {
  set_time_limit(2m)
  tab = open_cafe()
  aim(tab, 200, 200)
  tab.pointer_down()
  aim(tab, 600, 200)
  wait(300ms)
  tab.hide()
  wait(300ms)
  tab.close()
  next = open_page()
  expect not is_bare(next, 400, 200)
}

type Interruption = pause | hide | watch

test "whatever brings the painting to a stop, all that was on the paper is kept" {
  set_time_limit(4m)
  interruption = Interruption.all[each(0..Interruption.all.size)]
  is_in_stroke = interruption != :pause and each(false, true)
  tab = open_cafe()
  dab(tab, 300, 200)
  wait(2s)
  if is_in_stroke {
    aim(tab, 200, 600)
    tab.pointer_down()
    aim(tab, 600, 600)
  }

  match interruption {
    :pause => tab.press("p")
    :hide => tab.hide()
    // This goes by the keyboard, since the pointer may be in mid-stroke.
    :watch => for target in ["Watch", "Night owl"] { tab.press_in(target, "enter") }
  }

  wait(300ms)
  grounds = all_grounds(kept_sheet(tab))

  // Filter coffee lands with 750 grounds on a spot, so only a rim has twice that.
  expect grounds[200 * sheet_width..][..sheet_width].any(amount => amount > 1500)
  expect (grounds[600 * sheet_width + 600] > 0) == is_in_stroke
}

// Paints at (700, 200) in a new tab, and closes it.
fn paint_in_another_tab() {
  other = open_page()
  dab(other, 700, 200)
  wait(200ms)
  other.close()
}

test "an old tab that goes on drying doesn't replace a newer painting" {
  set_time_limit(2m)
  tab = open_cafe()
  dab(tab, 300, 200)
  tab.click("Hair dryer")
  tab.hide()
  paint_in_another_tab()
  tab.show()
  expect dries_within(tab, 5s)
  reload(tab, after: 200ms)
  expect not is_bare(tab, 700, 200)
}

type Idling = drying | empty_redo | study_undone | study_redone | leaving

test "nothing short of changing its painting lets an old tab replace a newer one" {
  set_time_limit(4m)
  tab = open_cafe()
  dab(tab, 300, 200)
  tab.click("Paused")
  paint_in_another_tab()
  newer = kept_file(tab)
  tab.click("Room air")
  settle()
  match Idling.all[each(0..Idling.all.size)] {
    :drying => wait(6s)
    :empty_redo => tab.press("ctrl+shift+z")
    :study_undone => {
      watch(tab, "Night owl")
      tab.click("Undo")
      settle()
    }
    :study_redone => {
      watch(tab, "Night owl")
      for button in ["Undo", "Redo", "Undo"] {
        wait(500ms)
        tab.click(button)
      }

      wait(500ms)
    }
    :leaving => {
      tab.hide()
      tab.show()
    }
  }

  wait(300ms)
  expect keeps(tab, newer)

  dab(tab, 500, 500)
  wait(200ms)
  expect not keeps(tab, newer)
}

test "the rings that a reopened painting goes on to make are kept" {
  set_time_limit(2m)
  tab = open_cafe()
  dab(tab, 300, 200)
  reload(tab)
  tab.click("Hair dryer")
  expect dries_within(tab, 5s)
  reload(tab)
  expect figures(tab) == ["0", "0.0 ml", "100%"]
}

type Rival = nobody | first_tab | new_tab

test "a reopened painting's drying is kept just if nobody has painted since it opened" {
  set_time_limit(4m)
  rival = Rival.all[each(0..Rival.all.size)]
  first = open_cafe()
  first.click("Paused")
  dab(first, 300, 200)
  wait(300ms)
  second = open_page()
  match rival {
    :nobody => {}
    :first_tab => dab(first, 700, 200)
    :new_tab => paint_in_another_tab()
  }

  second.click("Hair dryer")
  expect dries_within(second, 5s)
  reload(second)
  expect figures(second)[0] == if rival == :nobody { "0" } else { "2" }
}
