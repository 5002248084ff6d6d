import test_tabs { css, wait }
import ./sketcher { dab, dries_within, figures, is_bare, open_cafe, paleness }

with test_tabs

test "a painting is still there after a reload, and so is a fresh sheet" {
  tab = open_cafe()
  tab.click("Hair dryer")
  dab(tab, 300, 200)
  expect dries_within(tab, 5s)
  line = List.filled_by(12, x => paleness(tab, 260 + 4 * x, 200))
  wait(200ms)
  tab.reload()
  wait(500ms)
  expect List.filled_by(12, x => paleness(tab, 260 + 4 * x, 200)) == line
  expect figures(tab) == ["0", "0.0 ml", "100%"]

  tab.click("Fresh sheet")
  wait(300ms)
  tab.reload()
  wait(500ms)
  expect figures(tab) == ["0", "0.0 ml", "–"]
}

test "coffee that was wet at a reload comes back as a stain" {
  tab = open_cafe()
  tab.click("Paused")
  dab(tab, 300, 200)
  wait(300ms)
  tab.reload()
  wait(500ms)
  expect figures(tab)[0] == "0" and paleness(tab, 300, 200) < 120
}

test "a damaged painting doesn't stop the page" {
  tab = open_cafe()
  tab.store_file(key, "coffee rings 1\nspilt".bytes)
  tab.reload()
  wait(500ms)
  dab(tab, 100, 100)
  expect not is_bare(tab, 100, 100)
}

test "the sketcher is told once that storage is full" {
  tab = open_cafe()
  tab.set_storage_full(true)
  dab(tab, 300, 200)
  wait(7s)
  expect tab.count(css(".toast"), showing: "can't keep your painting") == 1
}

test "watching a study, even from a pause, loses nothing of the painting" {
  set_time_limit(3m)
  tab = open_cafe()
  tab.click("Paused")
  dab(tab, 100, 600)
  wait(300ms)
  tab.click("Watch")
  tab.click("Night owl")
  wait(6s)
  expect is_bare(tab, 100, 600) and not is_bare(tab, 520, 545)
  if each(true, false) { tab.click("Undo") } else { tab.reload() }
  wait(500ms)
  expect not is_bare(tab, 100, 600) and is_bare(tab, 520, 545)
}
