// Liquid that's about to land on the paper.
import ./cells { Column, Row, Units, spot_at }
import ./wax { Wax }

// `strength` is the grounds that come with 1,000 units of water. `soak` is how much of the liquid
// it takes to lift half of the dried grounds under it, so clean water lifts the most.
pub table Liquid | label: Str | strength: Units | soak: Units {
  water          | "Water"    | 0               | 700
  weak           | "Weak"     | 320             | 2000
  filter         | "Filter"   | 750             | 3000
  espresso       | "Espresso" | 1800            | 4000
}

pub data Drop { x: Column, y: Row, water: Units }

pub fn Drop.spot(self) -> Int { spot_at(@x, @y) }

pub spec fn are_on_separate_spots(drops: [Drop]) -> Bool { drops.all_distinct(drop => drop.spot()) }

pub type Splash { pub readonly liquid: Liquid, pub readonly drops: List<Drop> }
  claim are_on_separate_spots(@drops)

pub fn Splash.new(liquid: Liquid, take drops: List<Drop>) -> Splash {
  proved require are_on_separate_spots(drops)

  Splash { liquid, drops }
}

pub fn Liquid.grounds_with(self, water: Units) -> Units { water * @strength / 1000 }

// How many of a spot's dried grounds come loose when this much of the liquid lands on it.
pub spec fn lifted_by(liquid: Liquid, dried: Units, water: Units) -> Int {
  dried * water / (water + liquid.soak)
}

pub proof fn water_lifts_the_most(liquid: Liquid, dried: Units, water: Units) {
  claim 0 <= lifted_by(liquid, dried, water) <= lifted_by(:water, dried, water) <= dried
}

pub spec fn Splash.covers(self, spot: Int) -> Bool {
  any drop in @drops { drop.spot() == spot }
}

// The part of a splash that misses the wax.
pub fn Splash.clear_of(self, wax: Wax) -> Splash {
  claim result.liquid == @liquid and result.drops == @drops.filter(drop => not wax.has(drop.spot()))
  claim every spot: Int { result.covers(spot) == (@covers(spot) and not wax.has(spot)) }

  Splash { liquid: @liquid, drops: @drops.filter(drop => not wax.has(drop.spot())) }
}

pub fn Splash.water(self) -> Units { @drops.sum(drop => drop.water) }
pub fn Splash.grounds(self) -> Units { @drops.sum(drop => @liquid.grounds_with(drop.water)) }
