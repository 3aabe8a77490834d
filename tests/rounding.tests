// Checks that a distance is the nearest millimeter, using only what an importer can see.
import random
import rangefinder { Rangefinder }
import ../harsh { Harsh, Light, any_internal }
import ../helpers { Rig }
import ../instrument { Instrument }
import ../simulator { Surface }

test "a wall between two millimeters gives the nearer one" {
  (millimeters, expected) =
    each((20_000.1, 20_000), (20_000.3, 20_000), (20_000.7, 20_001), (20_000.9, 20_001))

  var rig = Rig([Surface { millimeters }])
  expect rig.measure() == expected
}

test "a series on a wall between two millimeters gives the nearer one" {
  var rig = Rig([Surface { millimeters: 20_000.9 }])
  expect rig.measure_series(20).mean == 20_001
}

test "distances run neither short nor long" {
  var rng = random.new(1), total_error = 0.0
  for seed in 0..2_000 {
    millimeters = 5_000.0 + 40_000.0 * rng.float()
    var rig = Rig([Surface { millimeters }], seed)
    total_error += F64(rig.measure()) - millimeters
  }

  expect (total_error / 2_000.0).abs() <= 0.1
}

// Some of the walls are at zero or just past it, where the search cuts a candidate short.
test "with no noise or drift, each way to measure is within 0.6 mm of a lone wall" (seed: u32) {
  var rng = random.new(seed)
  farthest = each(6.0, 100_000.0)
  for _ in 0..20 {
    wall = Light(farthest * rng.float(), 100.0 * 1e5.pow(rng.float().powi(3)))
    var driver = Rangefinder()
    var device = Harsh { scene: [wall], internal: any_internal(edit rng), rng, share: 0.0 }
    with Instrument = edit device {
      distance = driver.measure()
      expect (F64(distance) - wall.millimeters).abs() <= 0.6
      expect driver.measure_past_leaf() == :lone(distance)
      expect driver.measure_series(2).mean == distance
    }
  }
}
