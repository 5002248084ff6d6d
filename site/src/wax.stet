// Which spots of a sheet have wax on them.
import ./cells { Spot, spot_count }

// The page asks in every frame whether there's any wax, so `area` keeps count.
pub type Wax { pub readonly spots: List<Bool>, pub readonly area: Int }
  claim @spots.size == spot_count and @area == @spots.count(is_waxed => is_waxed)

pub fn Wax.new() -> Wax { Wax { spots: List.filled(spot_count, false), area: 0 } }

pub fn Wax.on(take spots: List<Bool>) -> Wax {
  require spots.size == spot_count

  Wax { area: spots.count(is_waxed => is_waxed), spots }
}

pub inline fn Wax.has(self, spot: Int) -> Bool { @spots.get(spot) == true }

pub fn Wax.set(edit self, spot: Spot, is_waxed: Bool) {
  claim every other: Int {
    @has(other) == if other == spot { is_waxed } else { old @has(other) }
  }

  @area += Int(is_waxed) - Int(@spots[spot])
  @spots[spot] = is_waxed
}
