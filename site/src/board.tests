// The painting behind a study. question.tests has the question as the page shows it.
import ./cells { sheet_width, spot_count }
import ./helpers { all_grounds }
import ./studio {
  Browsing, Step, blank_studio, carry_out, forget_steps, open, pack, shows_own_painting,
  shows_own_wet_painting, skip_rest_of_study, status_of, tick, unkept,
}

test "a study that has finished asks too, but not if it hides no painting or a blank one" {
  set_time_limit(2m)
  behind = each(0..4)
  stained = Sheet.stained(List.filled_by(spot_count, spot => Int(spot == 7)))
  kept: List<List<u8>> = [[], [1], sheet_file.encode(Sheet()), sheet_file.encode(stained)]
  var studio = open(kept[behind], 1)
  carry_out(edit studio, :watch)
  skip_rest_of_study(edit studio)
  expect status_of(studio).study is none
  carry_out(edit studio, each(Step.dab, :margin, :fresh_sheet))
  expect status_of(studio).is_asking == (behind == 3)
  expect shows_own_painting(studio) == (behind != 3)
}

test "short of Replace it, nothing in a study changes the painting that it hides" (
  is_dry: Bool,
  steps: Browsing,
) {
  set_time_limit(3m)
  var studio = blank_studio(1)
  carry_out(edit studio, :dab)
  while is_dry and shows_own_wet_painting(studio) { tick(edit studio, :room) }

  painting = pack(edit studio)
  for step in steps.filter(it => it != :answer(:replace)) {
    if shows_own_painting(studio) { carry_out(edit studio, :watch) }
    carry_out(edit studio, step)
    is_untouched = unkept(studio) == :nothing and pack(edit studio) == painting
    expect is_untouched
  }
}

// A study begins far to the right of the place where `carry_out` dabs.
fn has_study_on_it(sheet: Sheet) -> Bool {
  any spot, grounds in all_grounds(sheet) { grounds > 0 and spot % sheet_width > 200 }
}

test "until the paper is touched again, no steps put a study into what's kept" (steps: Browsing) {
  set_time_limit(3m)
  var studio = blank_studio(1)
  carry_out(edit studio, :dab)
  forget_steps(edit studio)
  carry_out(edit studio, :watch)
  carry_out(edit studio, :undo)
  for step in steps.filter(it => not it.touches_paper()) { carry_out(edit studio, step) }

  kept = sheet_file.decode(pack(edit studio)) else panic("the studio packed it")
  expect not has_study_on_it(kept)
  expect kept.grounds_poured > 0 or steps.has(:fresh_sheet)
}

test "undoing a touch of a study goes back to keeping the painting from before it" {
  var studio = blank_studio(1)
  carry_out(edit studio, :dab)
  painting = pack(edit studio)
  carry_out(edit studio, :watch)
  carry_out(edit studio, :dab)
  carry_out(edit studio, :answer(:replace))
  expect pack(edit studio) != painting
  carry_out(edit studio, :undo)
  expect pack(edit studio) == painting
}
