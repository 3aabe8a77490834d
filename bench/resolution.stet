// Reports how close and how unequal two surfaces can be, and still both be placed. Each cell is the
// percentage of 1,000 scenes, with the fainter surface in front in half of them.
import random
import rangefinder { Rangefinder }
import ../instrument { Instrument }
import ../simulator { Simulator }
import ./scenes { surface }

const ratios = [1.0, 2.0, 3.0, 5.0, 8.0, 9.5, 10.5]

// The least and the most, in millimeters.
const gaps = [(20, 30), (30, 40), (40, 60), (60, 80), (80, 120), (120, 300), (300, 50_000)]

fn percent_placed(strength: F64, ratio: F64, gap: (Int, Int)) -> Int {
  var rng = random.new(1), placed = 0
  for seed in 0..1_000 {
    wall = rng.between(50_000, 99_000)
    (near, far) = if seed % 2 == 0 { (1.0, ratio) } else { (ratio, 1.0) }
    leaf = surface(wall - rng.between(gap.0, gap.1), strength / near)
    var driver = Rangefinder(), device = Simulator([surface(wall, strength / far), leaf], seed)
    sighting = with Instrument = edit device { driver.measure_past_leaf() } catch _ { continue }
    if sighting is :behind_leaf(_, _) { placed += 1 }
  }

  placed / 10
}

fn main() {
  for strength in [2_000.0, 300.0] {
    Console.print("The brighter has a strength of {strength}, and is this many times the fainter:")
    Console.print(" ".repeat(16) + ratios.map(ratio => "{ratio}".pad_start(6)).join(""))
    for gap in gaps {
      cells = ratios.map(ratio => "{percent_placed(strength, ratio, gap)}".pad_start(6))
      Console.print("{gap.0} to {gap.1} mm".pad_start(16) + cells.join(""))
    }
  }
}
