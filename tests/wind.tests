// Measures scenes that change during a measurement, using only what an importer can see.
import random
import rangefinder { Range, Rangefinder }
import ../helpers { glowing, is_near }
import ../instrument { Beam, Instrument, Tone }
import ../simulator { Simulator, Surface }

// A simulator whose first surface moves, and has its share multiplied, before each shot. Its whole
// scene can change too, once it has taken some number of shots.
type Windy {
  simulator: Simulator,
  mm_per_shot: F64 = 0.0,
  fading: F64 = 1.0,
  scenes_after: Map<Int, List<Surface>> = Map(),
}

Windy is Instrument {
  fn laser_on(edit self) -> Instrument.laser_on {
    with Instrument = edit @simulator { Instrument.laser_on() }
  }

  fn laser_off(edit self) {
    with Instrument = edit @simulator { Instrument.laser_off() }
  }

  fn shoot(edit self, tone: Tone, beam: Beam) -> Instrument.shoot {
    if @scenes_after.get(@simulator.shots) is some(scene) { @simulator.scene = scene }
    @simulator.scene[0].millimeters += @mm_per_shot
    @simulator.scene[0].share *= @fading
    with Instrument = edit @simulator { Instrument.shoot(tone, beam) }
  }
}

// Returns what a new driver sees past a leaf, or its refusal, and the shots that it took.
fn Windy.past_leaf(take self, range: Range = Range {}) -> (Text, Int) {
  var driver = Rangefinder(), device = self
  text = with Instrument = edit device { "{driver.measure_past_leaf(range)}" } catch refusal {
    refusal.name
  }

  if device.simulator.is_laser_on { panic("the laser was left on") }
  (text, device.simulator.shots)
}

fn swaying_edge(seed: Int = 0) -> Windy {
  edge = Surface { millimeters: 12_100.0, reflectance: 0.2, share: 0.02 }
  Windy { simulator: Simulator([edge], seed), mm_per_shot: -6.0 }
}

test "a leaf's edge that comes nearer isn't taken for a pair" {
  expect swaying_edge().past_leaf() == ("leaf_in_beam", 18)
  for seed in 0..200 {
    expect not swaying_edge(seed).past_leaf().0.starts_with("behind_leaf")
  }
}

test "nor is a wall that fades" {
  for seed in 0..200 {
    simulator = Simulator([Surface { millimeters: 46_000.0, reflectance: 0.05 }], seed)
    var driver = Rangefinder(), device = Windy { simulator, fading: 0.97 }
    if seed == 0 { expect device.past_leaf() == ("leaf_in_beam", 17) }
    sighting = with Instrument = edit device { driver.measure_past_leaf() } catch _ { continue }
    expect sighting is :lone(distance) | :shared(distance) and is_near(distance, 46_000, 25)
  }
}

fn replaced(
  take scene: List<Surface>,
  shots: Int,
  take later: List<Surface>,
  seed: Int = 0,
) -> Windy {
  Windy { simulator: Simulator(scene, seed), scenes_after: Map.of_pairs([(shots, later)]) }
}

// All eight tones are read in sixteen shots.
test "a pair that changes before it's read again is refused, whatever the range" {
  (wall, leaf) = (glowing(42_000, 1_000.0), glowing(6_480, 570.0))
  (later, shots) = each(
    (glowing(6_480, 300.0), 17),
    (glowing(6_480, 9_000.0), 17),  // This saturates.
    (glowing(6_500, 570.0), 18),
  )

  range = each(Range {}, Range { nearest: 50_000 }, Range { farthest: 40_000 })
  expect replaced([wall, leaf], 16, [wall, later]).past_leaf(range) == ("leaf_in_beam", shots)
}

test "a shared distance or a refusal stays, though the scene has changed" {
  wall = glowing(42_000, 1_000.0)
  expect replaced([wall, glowing(6_480, 60.0)], 16, [wall]).past_leaf() == ("shared(42000)", 17)
  expect replaced([glowing(868_526, 2_000.0)], 16, [wall]).past_leaf() == ("disagreement", 17)
}

// A faint echo is the easiest to take for a pair, and so is one that changes by little more than
// its noise. The seed is fixed, since no rule can catch every scene that changes.
test "no lone surface that steadily moves, fades or brightens is said to be behind a leaf" {
  set_time_limit(120s)
  (fastest, most_fading) = each((12.0, 0.0), (0.0, 0.04), (6.0, 0.02))
  var rng = random.new(1), invented = List<Text>()
  for seed in 0..2_000 {
    // It has a quarter of the beam, which leaves it room to brighten.
    surface = glowing(rng.between(1_000, 99_000), 4.0 * 130.0 * 5.0.pow(rng.float().powi(3)))
    var simulator = Simulator([Surface { ..surface, share: 0.25 }], seed)
    if rng.chance(0.3) { simulator.internal_strength = 360 }
    mm_per_shot = fastest * either_way(edit rng)
    fading = 1.0 + most_fading * either_way(edit rng)
    (outcome, _) = Windy { simulator, mm_per_shot, fading }.past_leaf()
    if outcome.starts_with("behind_leaf") { invented.push(outcome) }
  }

  expect invented == []
}

// Returns from a third to the whole of 1, with either sign.
fn either_way(edit rng: random.Rng) -> F64 {
  (1.0 + 2.0 * rng.float()) / if rng.chance(0.5) { 3.0 } else { -3.0 }
}

// Returns what a new driver's ordinary measurement gives, and the shots that it took.
fn Windy.ordinary(take self, range: Range = Range {}) -> (Text, Int) {
  var driver = Rangefinder(), device = self
  text = with Instrument = edit device { "{driver.measure(range)}" } catch refusal { refusal.name }
  if device.simulator.is_laser_on { panic("the laser was left on") }
  (text, device.simulator.shots)
}

// These two are about equally bright.
const far_wall = Surface { millimeters: 50_600.0 }
const hiding_leaf = Surface { millimeters: 29_180.0, reflectance: 0.1 }

test "a leaf that hides the wall partway through is refused, whatever the range" {
  device = replaced([far_wall], 3, [hiding_leaf])
  range = each(Range {}, Range { nearest: 60_000 }, Range { farthest: 40_000 })
  expect device.ordinary(range) == ("leaf_in_beam", 13)
  expect device.past_leaf(range) == ("leaf_in_beam", 13)
}

test "a series skips that round" {
  var driver = Rangefinder(), device = replaced([far_wall], 3, [hiding_leaf])
  with Instrument = edit device {
    expect driver.measure_series(5, Range { nearest: 40_000 }) fails :too_near
  }

  expect not device.simulator.is_laser_on
}

test "it's refused whatever the noise, and whether the leaf comes or goes" {
  (first, later) = each((far_wall, hiding_leaf), (hiding_leaf, far_wall))
  for seed in 0..200 {
    expect replaced([first], 3, [later], seed).ordinary().0.to_int() is none
  }
}

// Two surfaces that are equally bright only give themselves away by their lags.
test "no gap gives a blend when one surface takes another's place, after any tone" {
  set_time_limit(120s)
  (strength, shots) = (each(150.0, 750.0, 3_000.0), each(1, 3, 5, 7, 9))
  var blends = List<Int>()
  for gap in 0..95_000 by 7 {
    var first = 96_000, later = 96_000 - gap
    if gap % 2 == 1 { swap(edit first, edit later) }
    device = replaced([glowing(first, strength)], shots, [glowing(later, strength)], seed: gap)
    found = device.ordinary().0.to_int() else continue
    if not is_near(found, first, 25) and not is_near(found, later, 25) { blends.push(gap) }
  }

  expect blends == []
}
