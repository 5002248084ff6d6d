// Everything that's large or slow, behind a few calls. The page runs this module as Wasm, and holds
// only a handle to the Studio.
import random { Rng }
import extra/undo { History }
import ./blot { Point }
import ./board { Board, SetAside, Snapshot }
import ./cells { Spot }
import ./gesture { Brush, Effect, Gesture, Motion }
import ./keeping { Ledger, Unkept }
import ./margin { is_in_margin }
import ./picture { Patch, Picture }
import ./reading { Reading }
import ./score { Score }
import ./sheet { Sheet, changed_only_wax }
import ./sheet_file
import ./studies { Study }
import ./wax { Wax }

pub const ticks_a_second = 30
const head_start = 4 * ticks_a_second

// Each step keeps a packed sheet, of 1 to 5 MB when it's dry and up to 22 MB when it's flooded.
const undo_steps = 12

// `pace` is how many times the sheet dries in each tick.
pub table Air | label: Str   | pace: Int {
  paused      | "Paused"     | 0
  room        | "Room air"   | 1
  dryer       | "Hair dryer" | 4
}

pub type Command =
  | hand(Motion)
  | undo
  | redo
  | fresh_sheet
  | wax_margin
  | watch(Study)
  | answer(Answer)
  | draw_again

// What would replace the painting behind a study, and so waits for the sketcher's Answer.
type Replacement = study | fresh_sheet | margin
pub type Answer = replace | go_back | neither

table replacement_by(command: Command) -> Replacement? {
  :hand(:press(_, _)) => :study
  :fresh_sheet        => :fresh_sheet
  :wax_margin         => :margin
  else                => none
}

pub data Status {
  reading: Reading = Reading {},
  can_undo: Bool = false,
  can_redo: Bool = false,
  study: Study? = none,  // The one that's being poured now.
  is_asking: Bool = false,
  has_refused_margin: Bool = false,
}

data Demonstration { study: Study, score: Score }

// `before` is the step of Undo that the stroke will add if it changes anything. It's none once it
// has, and for a study's stroke or one that took a study over.
data Stroke { gesture: Gesture, before: Snapshot? }

pub unique type Studio {
  board: Board,
  picture: Picture,
  rng: Rng,
  history: History<Snapshot> = History<Snapshot>.new(max_steps: undo_steps),
  ledger: Ledger = Ledger(),
  stroke: Stroke? = none,
  demonstration: Demonstration? = none,
  question: Replacement? = none,
  has_refused_margin: Bool = false,  // Since the last stroke or step.
  has_changed: Bool = true,          // Since it was last drawn.
}

// `kept` is what `pack` gave on an earlier visit. Without one, the page opens on a study that's
// already under way.
export fn open(kept: [u8], seed: Int) -> Studio {
  var studio = Studio { board: Board { sheet: Sheet() }, picture: Picture(), rng: random.new(seed) }
  if sheet_file.decode(kept) is some(sheet) {
    studio.board.sheet = sheet
  } else {
    obey(edit studio, :watch(:poppies))
    studio.board.set_aside = SetAside { file: kept, has_painting: false }
    studio.history.clear()
    for _ in 0..head_start { tick(edit studio, :room) }
  }

  studio
}

export fn pack(edit studio: Studio) -> List<u8> {
  studio.ledger.note_packed()
  studio.board.pack()
}

export fn unkept(studio: Studio) -> Unkept { studio.ledger.unkept }

export fn shows_own_painting(studio: Studio) -> Bool { studio.board.is_sketchers_own() }

export fn shows_own_wet_painting(studio: Studio) -> Bool {
  shows_own_painting(studio) and not studio.board.sheet.puddles.is_empty()
}

// Whether the sketcher's own painting is under the hand, or drying. One behind a study is neither.
export fn is_own_painting_changing(studio: Studio, air: Air) -> Bool {
  (shows_own_painting(studio) and studio.stroke is not none)
    or (shows_own_wet_painting(studio) and air.pace > 0)
}

export fn obey(edit studio: Studio, command: Command) {
  // Nothing touches the painting behind a study, unless the sketcher agrees or leaves the study.
  spec is_allowed = command is :answer(:replace | :go_back) | :undo | :redo
  claim if (old studio.board).hides_painting() and not is_allowed {
    studio.board.set_aside == old studio.board.set_aside
  }

  // The margin goes on whole, or not at all if it's wet, and nothing else on the sheet changes.
  spec is_margin_agreed = command == :answer(:replace) and old studio.question == :margin
  claim if is_margin_agreed
      or (command == :wax_margin and not (old studio.board).hides_painting()) {
    gained_margin_if_dry(old studio.board.sheet, studio.board.sheet)
  }

  // A margin that can't go on asks nothing, and changes nothing but the word that it was refused.
  spec is_margin = is_margin_agreed or command == :wax_margin
  claim if is_margin and not margin.is_dry(old studio.board.sheet) {
    question = if is_margin_agreed { none } else { old studio.question }
    identical(studio, Studio { ..old studio, question, has_refused_margin: true })
  }

  // Nobody gives up what's behind a study for a margin, and then doesn't get one.
  claim if is_margin and studio.board.set_aside != old studio.board.set_aside {
    margin.is_whole(studio.board.sheet)
  }

  // A hand that leaves the sketcher's own sheet as it was hasn't painted.
  claim if command is :hand(_)
      and (old studio.board).is_sketchers_own()
      and studio.board.sheet == old studio.board.sheet {
    has_not_painted(old studio, studio) and studio.ledger.unkept == old studio.ledger.unkept
  }

  if studio.board.hides_painting() and replacement_by(command) is some(replacement) {
    return studio.ask_about(replacement)
  }

  match command {
    :hand(:press(brush, point)) => studio.press(brush, point)
    :hand(motion) => if studio.demonstration is none { studio.follow(motion) }
    :answer(answer) => if studio.question.take() is some(asked) { studio.settle(asked, answer) }
    :undo => studio.retrace((edit history, edit now) => history.undo(edit now))
    :redo => studio.retrace((edit history, edit now) => history.redo(edit now))
    :fresh_sheet => studio.take_fresh_sheet()
    :wax_margin => studio.wax_margin()
    :watch(study) => {
      studio.step_to(studio.board.for_study())
      studio.demonstration = Demonstration { study, score: study.score() }
    }
    :draw_again => studio.mark_all_stale()
  }
}

spec fn gained_margin_if_dry(before: Sheet, after: Sheet) -> Bool {
  changed_only_wax(before, after) and every spot: Spot {
    after.wax.has(spot) == (before.wax.has(spot) or (is_in_margin(spot) and margin.is_dry(before)))
  }
}

// Undo and Redo are as they were, and there's no new edit to put in place of another tab's
// painting.
spec fn has_not_painted(before: Studio, after: Studio) -> Bool {
  identical(after.history, before.history)
    and after.ledger.edition == before.ledger.edition
    and (after.ledger.unkept == :edits) == (before.ledger.unkept == :edits)
}

// The sketcher's own hand moves in real time. A study keeps pace with the drying, since what it
// paints depends on when each pour lands.
export fn tick(edit studio: Studio, air: Air) {
  claim studio.board.set_aside == old studio.board.set_aside

  // Neither drying nor a resting hand is painting, unless water or wax is put on or taken off.
  claim if old studio.demonstration is none
      and studio.board.sheet.water_poured == old studio.board.sheet.water_poured
      and studio.board.sheet.wax == old studio.board.sheet.wax {
    has_not_painted(old studio, studio)
  }

  if studio.demonstration is none { studio.linger() }
  spec lingered = studio
  for _ in 0..air.pace {
    invariant if old studio.demonstration is none {
      studio.demonstration is none
        and has_not_painted(lingered, studio)
        and studio.board.sheet.water_poured == lingered.board.sheet.water_poured
        and studio.board.sheet.wax == lingered.board.sheet.wax
    }

    studio.demonstrate()
    if studio.board.sheet.puddles.is_empty() { continue }
    studio.board.sheet.dry(edit studio.rng)
    studio.ledger.note_drying(studio.board)
    studio.has_changed = true
  }
}

export fn status_of(studio: Studio) -> Status {
  Status {
    reading: Reading.of(studio.board.sheet),
    can_undo: studio.history.can_undo(),
    can_redo: studio.history.can_redo(),
    study: if studio.demonstration is some(it) and not it.score.is_over() {
      it.study
    } else {
      none
    },
    is_asking: studio.question is not none,
    has_refused_margin: studio.has_refused_margin,
  }
}

// Returns the parts of the picture that have changed since the last call.
export fn redraw(edit studio: Studio) -> List<Patch> {
  if not replace(edit studio.has_changed, false) { return [] }
  studio.picture.update(studio.board.sheet)
}

export fn picture_to_save(edit studio: Studio) -> List<Patch> {
  studio.picture.without_wax(studio.board.sheet)
}

// A margin that can't go on is refused without asking.
fn Studio.ask_about(edit self, replacement: Replacement) {
  if replacement == :margin and @check_margin() == :wet { return }
  @question = replacement
}

fn Studio.settle(edit self, asked: Replacement, answer: Answer) {
  match (answer, asked) {
    (:replace, :study) => @take_over_study()
    (:replace, :fresh_sheet) => @take_fresh_sheet()
    (:replace, :margin) => @wax_margin()
    (:go_back, _) => @step_to(@board.without_study())
    (:neither, _) => {}
  }
}

// Taking a study over is the stroke's step of Undo. On the sketcher's own sheet, that step waits
// until the stroke changes something.
fn Studio.press(edit self, brush: Brush, point: Point) {
  var before: Snapshot? = none
  if @board.is_sketchers_own() { before = @snapshot() } else { @take_over_study() }
  @has_refused_margin = false
  @begin_stroke(brush, point, before)
}

// Makes the study the sketcher's own painting, as one step of Undo.
fn Studio.take_over_study(edit self) {
  @begin_step()
  @board.set_aside = none
  @ledger.note_edit(@board)
}

fn Studio.take_fresh_sheet(edit self) {
  is_fresh = @board.is_sketchers_own() and Reading.of(@board.sheet).is_blank()
  if is_fresh { return @stop_everything() }
  @step_to(Board { sheet: Sheet() })
  @ledger.note_edit(@board)
}

// A study goes on pouring under the question, so the margin is checked here even if it was before.
fn Studio.wax_margin(edit self) {
  state = @check_margin()
  if state == :wet or (state == :whole and @board.is_sketchers_own()) { return }
  if @board.is_sketchers_own() { @begin_step() } else { @take_over_study() }
  margin.put_on(edit @board.sheet)
  @ledger.note_edit(@board)
  @mark_all_stale()
}

// Returns the margin's state, and has the page say so if it's wet.
fn Studio.check_margin(edit self) -> margin.State {
  state = margin.state_of(@board.sheet)
  @has_refused_margin = state == :wet
  state
}

fn Studio.retrace(edit self, step: fn(edit History<Snapshot>, edit Snapshot) -> Bool) {
  var snapshot = @snapshot()
  before = snapshot.painting()
  if not step(edit @history, edit snapshot) { return }
  @stop_everything()
  @ledger.note_retracing(before, snapshot)
  @show(snapshot.unpack())
}

// Changes to another board, as one step of Undo.
fn Studio.step_to(edit self, take board: Board) {
  @begin_step()
  @show(board)
}

fn Studio.begin_step(edit self) {
  @history.record(@snapshot())
  @stop_everything()
}

fn Studio.snapshot(self) -> Snapshot { Snapshot.of(@board, @ledger.edition) }

// No stroke, playing study, question or refusal carries over from one step to the next.
fn Studio.stop_everything(edit self) {
  @stroke = none
  @demonstration = none
  @question = none
  @has_refused_margin = false
}

fn Studio.show(edit self, take board: Board) {
  @board = board
  @mark_all_stale()
}

fn Studio.mark_all_stale(edit self) {
  @picture.mark_all_stale()
  @has_changed = true
}

// Plays one tick of the study, if there is one.
fn Studio.demonstrate(edit self) {
  loop {
    cue = if edit @demonstration is some(playing) { playing.score.next() } else { return }
    match cue {
      some(:hand(motion)) => @follow(motion)
      some(:rest) => return @linger()
      none => return
    }
  }
}

// The only presses that come here are a study's own, which are no steps of Undo.
fn Studio.follow(edit self, motion: Motion) {
  match motion {
    :press(brush, point) => @begin_stroke(brush, point, none)
    :move(point) => @paint_by((edit gesture, wax) => gesture.move_to(point, wax))
    :lift => @stroke = none
  }
}

fn Studio.begin_stroke(edit self, brush: Brush, point: Point, take before: Snapshot?) {
  // Wax draws no random number, so the puddles dry just as they would have without it.
  seed = if brush.tool.pours() { @rng.next() } else { 0 }
  @stroke = Stroke { gesture: Gesture(brush, point, seed), before }
  @paint_by((edit gesture, wax) => gesture.press(wax))
}

fn Studio.linger(edit self) { @paint_by((edit gesture, wax) => gesture.linger(wax)) }

fn Studio.paint_by(edit self, act: fn(edit Gesture, Wax) -> List<Effect>) {
  effects = if edit @stroke is some(stroke) {
    act(edit stroke.gesture, @board.sheet.wax)
  } else {
    return
  }

  // A tool only adds water, only adds wax or only takes wax off, so any change shows in these.
  (water, wax_area) = (@board.sheet.water_poured, @board.sheet.wax.area)
  for effect in effects {
    match effect {
      :pour(splash) => @board.sheet.pour(splash)
      :wax(band) => @board.sheet.rub_wax(band.spots())
      :scrape(band) => @board.sheet.scrape(band.spots())
    }

    if effect is :wax(band) | :scrape(band) { @picture.mark_stale(band.bounds()) }
  }

  if @board.sheet.water_poured == water and @board.sheet.wax.area == wax_area { return }
  if edit @stroke is some(stroke) and stroke.before.take() is some(before) {
    @history.record(before)
  }

  if effects.any(effect => effect is :pour(_)) { @picture.mark_puddles_stale(@board.sheet) }
  @ledger.note_edit(@board)
  @has_changed = true
}
