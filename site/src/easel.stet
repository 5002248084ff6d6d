// The page's state, and the loop that joins it to the studio and the canvas.
import browser
import ./drawer
import ./gesture { Brush, Tool }
import ./keeping
import ./pixels
import ./splash { Liquid }
import ./studio { Air, Command, Status, Studio, ticks_a_second }
import ./studies { Study }

const tick_ms = 1000.0 / F64(ticks_a_second)

// A slow or hidden page lets the coffee dry more slowly, and doesn't try to catch up.
const most_ticks_a_frame = 3.0
const time_for_ticks = 15ms

pub var brush = Brush { tool: :spill, liquid: :filter, size: 4 }
pub var air = Air.room
pub var status = Status {}

// Whether the page paused by itself, because the painting came back wet.
pub var has_paused_itself = false

// The studio belongs to the frame loop, so handlers leave their commands for it here.
var commands: List<Command> = []
var wants_picture = false

pub fn choose_tool(tool: Tool) { @brush.tool = tool }
pub fn choose_liquid(liquid: Liquid) { @brush.liquid = liquid }
pub fn choose_size(size: Int) { @brush.size = size.clamp(1, 10) }

pub fn choose_air(chosen: Air) {
  @air = chosen
  @has_paused_itself = false
}

pub fn send(command: Command) { @commands.push(command) }
pub fn save_picture() { @wants_picture = true }

pub fn watch(study: Study) {
  if @air == :paused { choose_air(:room) }
  send(:watch(study))
}

pub fn run(canvas: HTMLCanvasElement) {
  pen = canvas.get_context("2d") else return

  // After its graphics are reset, a browser hands the canvas back empty.
  canvas.on_contextrestored(_ => send(:draw_again))
  var state = open_painting(await drawer.fetch())
  draw(edit state, pen)
  var last_frame = await Window.next_frame(), owed_ticks = 0.0, kept_at = last_frame
  loop {
    frame = await frame_unless_hidden()
    now = frame else last_frame
    obeyed = obey_commands(edit state)
    pass_time(edit state, edit owed_ticks, now - last_frame)
    last_frame = now
    if keep_if_due(edit state, obeyed, frame is none, now - kept_at) { kept_at = now }
    draw(edit state, pen)
    download_if_wanted(edit state)
  }
}

fn open_painting(kept: [u8]) -> Studio {
  state = studio.open(kept, Random.below(1_000_000_000))
  if not kept.is_empty() and not studio.shows_own_painting(state) {
    drawer.warn("The kept painting couldn't be read. Painting here will replace it.")
  }

  pause_if_wet(state)
  state
}

fn pause_if_wet(state: Studio) {
  if not studio.shows_own_wet_painting(state) { return }
  @air = :paused
  @has_paused_itself = true
}

// Returns none if the tab is hidden or shown first. A hidden tab gets no frames, and may be closed.
fn frame_unless_hidden() -> F64? {
  await race(
    () => some(await Window.next_frame()),
    () => {
      await Window.wait_for(["visibilitychange"])
      none
    },
  )
}

// Returns the commands that were waiting.
fn obey_commands(edit state: Studio) -> List<Command> {
  if @commands.is_empty() { return [] }
  waiting = replace(edit @commands, [])
  for command in waiting {
    was_study = not studio.shows_own_painting(state)
    studio.obey(edit state, command)
    if was_study and command is :undo | :redo | :answer(:go_back) { pause_if_wet(state) }
  }

  waiting
}

fn pass_time(edit state: Studio, edit owed_ticks: F64, elapsed_ms: F64) {
  owed_ticks += min(elapsed_ms / tick_ms, most_ticks_a_frame)
  deadline = Clock.monotonic() + time_for_ticks
  while owed_ticks >= 1.0 {
    if Clock.monotonic() < deadline { studio.tick(edit state, @air) }
    owed_ticks -= 1.0
  }
}

// Returns whether the painting was stored.
fn keep_if_due(edit state: Studio, obeyed: [Command], is_hidden: Bool, waited_ms: F64) -> Bool {
  unkept = studio.unkept(state)
  has_stopped = is_hidden or not studio.is_own_painting_changing(state, @air)
  if not keeping.is_due(unkept, obeyed, has_stopped, waited_ms) { return false }
  drawer.keep(studio.pack(edit state), is_edited: unkept == :edits)
  true
}

fn draw(edit state: Studio, pen: CanvasRenderingContext2D) {
  pixels.paste(pen, studio.redraw(edit state))
  latest = studio.status_of(state)
  if latest != @status { @status = latest }
}

fn download_if_wanted(edit state: Studio) {
  if not @wants_picture { return }
  @wants_picture = false
  pixels.download(studio.picture_to_save(edit state))
}
