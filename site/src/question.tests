import test_tabs { BrowserTab, wait }
import ./sketcher { dab, figures, is_bare, open_cafe, reload }

with test_tabs

// Pours a spill at (100, 600) on a paused sheet, and plays Night owl until it's at (520, 545).
fn hide_a_spill() -> BrowserTab {
  tab = open_cafe()
  tab.click("Paused")
  dab(tab, 100, 600)
  for target in ["Watch", "Night owl"] { tab.click(target) }
  wait(2s)
  expect is_bare(tab, 100, 600) and not is_bare(tab, 520, 545)
  tab
}

test "one touch of a study, or Fresh sheet, doesn't lose the painting behind it" {
  set_time_limit(3m)
  tab = hide_a_spill()
  if each(true, false) { dab(tab, 1000, 100) } else { tab.click("Fresh sheet") }
  reload(tab)
  expect figures(tab)[0] == "1" and not is_bare(tab, 100, 600) and is_bare(tab, 520, 545)
}
