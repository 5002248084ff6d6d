import random
import test_tabs { BrowserTab, css, wait }
import ./sketcher {
  answer, dab, dries_within, figures, goes_on_pouring, keeps, open_cafe, paint_a_pool, reload,
  settle, shows_the_pool,
}

with test_tabs

fn press(tab: BrowserTab, button: Str) {
  tab.click(button)
  settle()
}

fn has_paused_and_says_why(tab: BrowserTab) -> Bool {
  tab.is_checked("Paused") and tab.has_text(css(".hint"), "Paused, because your painting")
}

test "Undo of Watch, and Redo of Go back to it, pause a wet painting before any of it dries" {
  set_time_limit(3m)
  tab = open_cafe()
  painting = paint_a_pool(tab)
  sketcher.watch(tab, "Poppies")
  wait(2s)
  press(tab, "Undo")
  expect has_paused_and_says_why(tab)
  wait(10s)
  expect shows_the_pool(tab) and keeps(tab, painting)

  sketcher.watch(tab, "Poppies")
  dab(tab, 1000, 100)
  answer(tab, "Go back to it")
  for button in ["Undo", "Room air", "Redo"] {
    settle()
    tab.click(button)
  }

  wait(10s)
  expect has_paused_and_says_why(tab) and shows_the_pool(tab) and keeps(tab, painting)
}

test "Undo leaves the air alone after a stroke on a wet sheet, or Watch on a dry one" {
  set_time_limit(3m)
  tab = open_cafe()
  for x in [300, 700] { dab(tab, x, 200) }
  press(tab, "Undo")
  expect figures(tab)[0] == "1" and tab.is_checked("Room air")
  expect dries_within(tab, 20s)
  sketcher.watch(tab, "Poppies")
  press(tab, "Undo")
  expect figures(tab) == ["0", "0.0 ml", "100%"] and tab.is_checked("Room air")
}

test "Watch leaves the hair dryer on, and a pause holds the study until it's lifted" {
  set_time_limit(2m)
  tab = open_cafe()
  tab.click("Hair dryer")
  sketcher.watch(tab, "Koi pond")
  wait(1s)
  expect tab.is_checked("Hair dryer")
  tab.press("p")
  settle()
  held = figures(tab)
  for _ in 0..5 {
    wait(1s)
    expect figures(tab) == held and tab.has_text(css(".hint"), "Now pouring: Koi pond")
  }

  tab.press("p")
  expect tab.is_checked("Room air") and goes_on_pouring(tab)
}

test "the line under the paper goes from a refused margin to the pause, and then to the hint" {
  set_time_limit(2m)
  tab = open_cafe()
  tab.click("Paused")
  dab(tab, 30, 400)
  reload(tab)
  tab.press_in(css("canvas"), "m")
  settle()
  expect tab.has_text(css(".hint"), "No margin")
  press(tab, "Scraper")
  expect tab.has_text(css(".hint"), "No margin")
  dab(tab, 500, 400)
  expect has_paused_and_says_why(tab) and tab.is_disabled("Undo")
  press(tab, "Room air")
  expect tab.has_text(css(".hint"), "scrape wax off")
}

type Move = undo | redo | watch | dab | dry

// The sheet's figures are those from the moment when it was left.
data Visit { is_study: Bool, figures: List<Text> }

test "on any walk through the steps, Undo and Redo pause just on leaving a study for a wet sheet" {
  set_time_limit(5m)
  tab = open_cafe()
  reload(tab)
  var rng = random.new(each(1, 2)), past = List<Visit>(), future = List<Visit>()
  var is_study = false, pauses = 0
  moves: List<Move> = [:undo, :undo, :undo, :redo, :redo, :watch, :watch, :dab, :dab, :dry]
  while pauses < 5 {
    chosen = ["Room air", "Room air", "Paused"][rng.below(3)]
    tab.click(chosen)
    left = Visit { is_study, figures: figures(tab) }
    move = moves[rng.below(moves.size)]
    match move {
      :undo | :redo => {
        visit = (if move == :undo { past.pop() } else { future.pop() }) else continue
        if move == :undo { future.push(left) } else { past.push(left) }
        press(tab, if move == :undo { "Undo" } else { "Redo" })
        if is_study and not visit.is_study and visit.figures[0] != "0" {
          expect has_paused_and_says_why(tab) and figures(tab) == visit.figures
          pauses += 1
        } else {
          expect tab.is_checked(chosen)
        }

        is_study = visit.is_study
      }
      :watch | :dab => {
        if move == :watch { sketcher.watch(tab, "Poppies") } else { dab(tab, 150, 700) }
        if tab.is_visible("Replace your painting?") {
          tab.press_in(["Replace it", "Go back to it"][rng.below(2)], "enter")
          settle()
        }

        past.push(left)
        if past.size > 12 { past.remove(0) }
        future.clear()
        is_study = move == :watch
      }
      :dry => if not is_study {
        tab.click("Hair dryer")
        expect dries_within(tab, 20s)
      }
    }
  }
}
