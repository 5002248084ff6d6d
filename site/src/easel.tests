import test_tabs { BrowserTab, css, wait }
import ./sketcher {
  answer, dab, dries_within, figures, keeps, open_cafe, paint_a_pool, settle, shows_the_pool,
}

with test_tabs

fn press(tab: BrowserTab, button: Str) {
  tab.click(button)
  settle()
}

fn has_paused_and_says_why(tab: BrowserTab) -> Bool {
  tab.is_checked("Paused") and tab.has_text(css(".hint"), "Paused, because your painting")
}

test "Undo of Watch, and Redo of Go back to it, pause a wet painting before any of it dries" {
  set_time_limit(3m)
  tab = open_cafe()
  painting = paint_a_pool(tab)
  sketcher.watch(tab, "Poppies")
  wait(2s)
  press(tab, "Undo")
  expect has_paused_and_says_why(tab)
  wait(10s)
  expect shows_the_pool(tab) and keeps(tab, painting)

  sketcher.watch(tab, "Poppies")
  dab(tab, 1000, 100)
  answer(tab, "Go back to it")
  for button in ["Undo", "Room air", "Redo"] {
    settle()
    tab.click(button)
  }

  wait(10s)
  expect has_paused_and_says_why(tab) and shows_the_pool(tab) and keeps(tab, painting)
}

test "Undo leaves the air alone after a stroke on a wet sheet, or Watch on a dry one" {
  set_time_limit(3m)
  tab = open_cafe()
  for x in [300, 700] { dab(tab, x, 200) }
  press(tab, "Undo")
  expect figures(tab)[0] == "1" and tab.is_checked("Room air")
  expect dries_within(tab, 20s)
  sketcher.watch(tab, "Poppies")
  press(tab, "Undo")
  expect figures(tab) == ["0", "0.0 ml", "100%"] and tab.is_checked("Room air")
}
