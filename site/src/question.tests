import random
import test_tabs { BrowserTab, css, wait }
import ./helpers { margin_spots }
import ./sketcher {
  aim, answer, dab, dries_within, figures, goes_on_pouring, is_asking, is_bare, keeps, kept_sheet,
  open_cafe, paint_a_pool, reload, settle, shows_only_the_owl, shows_the_pool, shows_wax, watch,
}

with test_tabs

// Opens the page, paints the pool, and plays Night owl in front of it.
fn hide_the_pool() -> BrowserTab {
  tab = open_cafe()
  _ = paint_a_pool(tab)
  watch(tab, "Night owl")
  wait(2s)
  expect shows_only_the_owl(tab)
  tab
}

test "one touch of a study, or Fresh sheet, doesn't lose the painting behind it" {
  set_time_limit(3m)
  tab = hide_the_pool()
  if each(true, false) { dab(tab, 1000, 100) } else { tab.click("Fresh sheet") }
  reload(tab)
  expect shows_the_pool(tab)
}

test "a press on the study asks and pours nothing, and Escape changes nothing" {
  set_time_limit(2m)
  tab = hide_the_pool()
  dab(tab, 1000, 100)
  expect is_asking(tab) and is_bare(tab, 1000, 100)
  tab.press("escape")
  expect not is_asking(tab) and tab.has_text(css(".hint"), "Now pouring: Night owl")
  dab(tab, 1000, 100)
  expect is_asking(tab)
  tab.press("escape")
  reload(tab)
  expect shows_the_pool(tab)
}

test "Go back to it shows the wet spill, on Paused, as one step of Undo" {
  set_time_limit(3m)
  tab = hide_the_pool()
  if each(true, false) { dab(tab, 1000, 100) } else { tab.click("Fresh sheet") }
  expect is_asking(tab)
  answer(tab, "Go back to it")
  wait(2s)
  expect not is_asking(tab) and shows_the_pool(tab)
  expect tab.is_checked("Paused") and tab.has_text(css(".hint"), "still wet")
  tab.click("Undo")
  settle()
  expect shows_only_the_owl(tab)
}

test "Replace it stops the study and keeps it, and the next press pours" {
  set_time_limit(2m)
  tab = hide_the_pool()
  aim(tab, 1000, 100)
  tab.pointer_down()
  expect is_asking(tab)
  tab.pointer_up()
  answer(tab, "Replace it")
  expect not is_asking(tab) and tab.has_text(css(".hint"), "Hold to spread")
  dab(tab, 1000, 700)
  expect not is_asking(tab)
  reload(tab)
  expect shows_only_the_owl(tab) and not is_bare(tab, 1000, 700) and is_bare(tab, 1000, 100)
}

test "Replace it is kept at once, and Undo puts the spill back" {
  set_time_limit(3m)
  tab = hide_the_pool()
  dab(tab, 1000, 100)
  answer(tab, "Replace it")
  settle()
  is_undone = each(false, true)
  if is_undone { tab.click("Undo") }
  reload(tab)
  expect if is_undone { shows_the_pool(tab) } else { shows_only_the_owl(tab) }
}

test "Fresh sheet asks during a study, but not about a painting that's in view" {
  set_time_limit(2m)
  tab = hide_the_pool()
  tab.click("Fresh sheet")
  expect is_asking(tab)
  answer(tab, "Replace it")
  reload(tab)
  expect figures(tab) == ["0", "0.0 ml", "–"]
  dab(tab, 100, 600)
  tab.click("Fresh sheet")
  expect not is_asking(tab) and figures(tab) == ["0", "0.0 ml", "–"]
}

test "a study that Undo brings back pours no more, and still hides the painting" {
  set_time_limit(4m)
  tab = hide_the_pool()
  watch(tab, "Koi pond")
  wait(2s)
  tab.click("Undo")
  settle()
  expect shows_only_the_owl(tab) and tab.is_checked("Room air")
  expect tab.has_text(css(".hint"), "Hold to spread")
  expect not goes_on_pouring(tab) and dries_within(tab, 30s)
  dab(tab, 1000, 100)
  expect is_asking(tab)
  tab.press("escape")
  tab.click("Undo")
  settle()
  expect shows_the_pool(tab) and tab.is_checked("Paused")
}

test "clean water is a painting while it's wet, and leaves a blank sheet" {
  set_time_limit(3m)
  tab = open_cafe()
  for target in ["Paused", "Water"] { tab.click(target) }
  dab(tab, 500, 400)
  expect figures(tab) is ["1", _, "–"] and tab.is_enabled("Save picture")
  watch(tab, "Poppies")
  dab(tab, 1000, 100)
  expect is_asking(tab)
  answer(tab, "Go back to it")
  settle()
  tab.click("Room air")
  expect dries_within(tab, 20s) and tab.is_disabled("Save picture")

  watch(tab, "Poppies")
  expect tab.has_text(css(".hint"), "Now pouring")
  dab(tab, 1000, 100)
  expect not is_asking(tab) and tab.has_text(css(".hint"), "Water thins")
}

test "Wax margin asks during a study, and goes on only after Replace it" {
  set_time_limit(3m)
  tab = hide_the_pool()
  tab.press("m")
  expect is_asking(tab) and not shows_wax(tab, 20, 400)
  button = each("Replace it", "Go back to it")
  answer(tab, button)
  reload(tab)
  is_replaced = button == "Replace it"
  expect shows_wax(tab, 20, 400) == is_replaced and shows_the_pool(tab) != is_replaced
}

fn says_no_margin(tab: BrowserTab) -> Bool {
  tab.has_text(css(".hint"), "No margin, since coffee was wet there") and not shows_wax(tab, 20, 20)
}

test "a wet margin on a study asks nothing, says why, and leaves the painting behind it" {
  set_time_limit(4m)
  tab = open_cafe()
  painting = paint_a_pool(tab)
  watch(tab, "Night owl")
  wait(10s)
  tab.press("m")
  expect not is_asking(tab) and says_no_margin(tab)
  expect goes_on_pouring(tab) and says_no_margin(tab) and keeps(tab, painting)
  if each(true, false) { reload(tab) } else { tab.click("Undo") }
  settle()
  expect shows_the_pool(tab) and not says_no_margin(tab)
}

test "Replace it is refused if the margin has got wet since it was asked for" {
  set_time_limit(4m)
  tab = open_cafe()
  painting = paint_a_pool(tab)
  watch(tab, "Lighthouse")
  wait(5s)
  tab.press("m")
  expect is_asking(tab)
  is_wet = each(true, false)
  wait(if is_wet { 15s } else { 2s })
  tab.click("Replace it")
  expect not is_asking(tab) and says_no_margin(tab) == is_wet
  if is_wet { expect goes_on_pouring(tab) }
  reload(tab)
  kept = kept_sheet(tab)
  expect keeps(tab, painting) == is_wet and shows_the_pool(tab) == is_wet
  expect margin_spots().all(spot => kept.wax.has(spot)) != is_wet
}

test "a refused margin on the opening study leaves a damaged file, until a dab" {
  set_time_limit(2m)
  tab = open_cafe()
  damaged = "coffee rings 1\nspilt".bytes
  tab.store_file("painting", damaged)
  reload(tab)
  tab.press("m")
  settle()
  expect says_no_margin(tab) and tab.is_disabled("Undo")
  expect goes_on_pouring(tab) and keeps(tab, damaged)
  dab(tab, 100, 100)
  wait(200ms)
  expect not is_bare(tab, 100, 100) and not keeps(tab, damaged)
}

test "a key that's held until the question is up doesn't answer it" {
  set_time_limit(3m)
  tab = hide_the_pool()
  (target, key) = each((css("canvas"), "space"), ("Fresh sheet", "enter"))
  tab.focus(target)
  tab.key_down(key)
  expect is_asking(tab)
  tab.key_repeat(key)
  tab.key_up(key)
  expect is_asking(tab)
}

test "a finger that lifts over Replace it hasn't chosen it, and can paint afterward" {
  set_time_limit(2m)
  tab = hide_the_pool()
  tab.click("Fresh sheet")
  expect is_asking(tab)
  (button, paper) = (tab.bounding_box("Replace it"), tab.bounding_box(css("canvas")))
  tab.press("escape")
  settle()
  tab.finger_down(css("canvas"), button.x - paper.x + 10.0, button.y - paper.y + 10.0)
  expect is_asking(tab)
  wait(1200ms)
  tab.finger_up()
  expect is_asking(tab)
  tab.tap("Replace it")
  settle()
  dab(tab, 1000, 700)
  expect not is_bare(tab, 1000, 700)
}

type Haste = click | tap | held_click | click_on_go_back

test "a second dab that lands on a button doesn't answer, but a click after a pause does" {
  set_time_limit(3m)
  tab = open_cafe()
  tab.resize(1400, 900)
  painting = paint_a_pool(tab)
  watch(tab, "Night owl")
  for haste in Haste.all {
    dab(tab, 400, 480)
    wait(if haste is :tap | :held_click { 390ms } else { 90ms })
    match haste {
      :click => tab.click("Replace it")
      :tap => tab.tap("Replace it")
      :held_click => {
        tab.hover("Replace it")
        tab.pointer_down()
        wait(1s)
        tab.pointer_up()
      }
      :click_on_go_back => tab.click("Go back to it")
    }

    expect is_asking(tab)
    tab.press("escape")
    expect not is_asking(tab)
  }

  reload(tab)
  expect shows_the_pool(tab) and keeps(tab, painting)

  watch(tab, "Night owl")
  dab(tab, 400, 480)
  wait(1390ms)
  tab.click("Replace it")
  expect not is_asking(tab)
  reload(tab)
  expect shows_only_the_owl(tab)
}

type Opener = paper | fresh_sheet | margin

fn bring_up(tab: BrowserTab, opener: Opener) {
  match opener {
    :paper => {
      aim(tab, 1000, 100)
      tab.pointer_down()
      tab.pointer_up()
    }
    :fresh_sheet => tab.click("Fresh sheet")
    :margin => tab.press("m")
  }
}

fn hold(tab: BrowserTab, button: Str, time: Duration, is_finger: Bool) {
  if is_finger {
    tab.finger_down(button, 20.0, 15.0)
    wait(time)
    tab.finger_up()
  } else {
    tab.hover(button)
    tab.pointer_down()
    wait(time)
    tab.pointer_up()
  }
}

test "a press answers just if it begins after the question's first second, however long it's held" {
  set_time_limit(4m)
  tab = hide_the_pool()
  tab.click("Paused")
  tab.set_frame_rate(50)
  settle()
  var rng = random.new(1)
  is_finger = each(false, true)
  for opener in Opener.all {
    for button in ["Replace it", "Go back to it"] {
      // The question is up within two frames.
      for delay in [rng.between(40, 990), 990, 1050] {
        bring_up(tab, opener)
        wait(Duration.from_ms(delay))
        hold(tab, button, Duration.from_ms(rng.between(10, 1500)), is_finger)
        expect is_asking(tab) == (delay < 1000)
        if delay < 1000 { tab.press("escape") } else { tab.click("Undo") }
        settle()
      }
    }
  }
}

test "the buttons look unready for a second each time, while Escape and the keys work at once" {
  set_time_limit(2m)
  tab = hide_the_pool()
  unready = css(".unready button")
  tab.press("m")
  wait(990ms)
  expect tab.texts(unready) == ["Replace it", "Go back to it"]
  wait(220ms)
  expect is_asking(tab) and tab.count(unready) == 0
  tab.press("escape")
  settle()

  tab.click("Fresh sheet")
  expect is_asking(tab) and tab.count(unready) == 2
  tab.press("escape")
  expect not is_asking(tab)

  tab.click("Fresh sheet")
  expect is_asking(tab)
  tab.press_in("Go back to it", each("enter", "space"))
  expect not is_asking(tab) and shows_the_pool(tab)
}

test "an early click doesn't leave the focus on Replace it, for a key to answer by" {
  set_time_limit(2m)
  tab = hide_the_pool()
  tab.click("Fresh sheet")
  wait(500ms)
  tab.click("Replace it")
  tab.press("enter")
  expect is_asking(tab)
}

test "an early press doesn't answer because another pointer has pressed since" {
  set_time_limit(2m)
  tab = hide_the_pool()
  tab.press("m")
  expect is_asking(tab)
  tab.hover("Replace it")
  tab.pointer_down()
  wait(1200ms)
  tab.finger_down(css("#at-stake"), 5.0, 5.0)
  tab.pointer_up()
  expect is_asking(tab)
}
