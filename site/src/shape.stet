// How a puddle lies on the paper. These functions decide how the rings look. They only measure, and
// move nothing, so no choice here can lose water or grounds.
import extra/perlin { Noise }
import ./cells { Bounds, Cell, Depth, Pull, full_pull, max_depth, neck_depth }
import ./field { Field, ramp }
import ./necks

// Liquid is deepest where it has most liquid around it, so tips are thin, and narrow necks are
// thinnest of all. Wet paper also buckles, differently for each `seed`, and the liquid is thin over
// its hills.
pub fn depths(cells: [Cell], seed: u64) -> List<Depth> {
  // A larger puddle has a wider dome.
  dome = (F64(cells.size).sqrt() / 18.0).to_int_clamped(3, 24)
  wetness = Field.wetness(cells, :coarse, 4 * dome)
  close = wetness.blurred(1)
  near = wetness.blurred(2)
  midway = wetness.blurred(max(2, dome / 3))
  far = wetness.blurred(dome)
  buckles = Noise { grid_spacing: 210.0, seed, octaves: 5, gain: 0.36 }
  hills = Field.sampled(Bounds.around(cells).grown(4), (x, y) => buckles.sample(x, y))
  pinch = necks.pinch(cells)
  cells.map(cell => {
    (x, y) = (cell.x, cell.y)
    wide_dome = far.smooth_at(x, y)

    // A small pool on the outskirts of a large one has a dome of its own, and hardly feels the
    // large one's buckles. So once it has parted, it shrinks toward its own middle.
    own_dome =
      0.5 * ramp(close.smooth_at(x, y), 0.3, 0.7) + 0.2 * ramp(midway.smooth_at(x, y), 0.5, 1.0)
    height = max(wide_dome, own_dome)
    hill = hills.smooth_at(x, y) * (wide_dome / height).powi(3)
    depth = 0.2 + 0.2 * near.smooth_at(x, y) + 0.4 * height - 0.14 * hill
    (depth * (1.0 - pinch.at(x, y)) * F64(max_depth)).to_int_clamped(neck_depth, max_depth)
  })
}

// How strongly each cell draws grounds out of the liquid while the edge holds. The pull is
// strongest in a thin line along the edge, and fades inward. It varies along the edge by `seed`.
pub fn pulls(cells: [Cell], seed: u64) -> List<Pull> {
  outline = Field.wetness(cells, :fine, 4).blurred(1)
  line = outline.blurred(2)
  halo = Field.wetness(cells, :coarse, 12).blurred(2)
  fibers = Noise { grid_spacing: 110.0, seed, octaves: 2 }
  grip = Field.sampled(Bounds.around(cells).grown(4), (x, y) => 0.6 + 0.5 * fibers.sample(x, y))
  cells.map(cell => {
    (x, y) = (cell.x, cell.y)

    // The outermost cells are only partly covered. Allowing for that hides the grid's steps.
    covered = ramp(outline.at(x, y), 0.55, 0.95)
    nearness = 3.0 * (1.0 - line.at(x, y)) + 0.22 * (1.0 - halo.smooth_at(x, y))
    pull = covered * nearness * grip.smooth_at(x, y)
    (pull * F64(full_pull)).to_int_clamped(0, full_pull)
  })
}
