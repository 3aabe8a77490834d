// Measures scenes that change during a measurement, using only what an importer can see.
import random
import rangefinder { Range, Series, Sighting }
import ../helpers { Rig, glowing, is_near }
import ../simulator { Surface }

test "a leaf's edge that comes nearer isn't taken for a pair" {
  edge = Surface { millimeters: 12_100.0, reflectance: 0.2, share: 0.02 }
  var rig = Rig { ..Rig([edge]), mm_per_shot: -6.0 }
  expect rig.measure_past_leaf() fails :leaf_in_beam
  expect rig.last_shots == 18

  for seed in 0..200 {
    rig = Rig { ..Rig([edge], seed), mm_per_shot: -6.0 }
    sighting = rig.measure_past_leaf() catch _ { continue }
    expect sighting is not :behind_leaf(_, _)
  }
}

test "a wall that fades isn't taken for a pair" {
  wall = Surface { millimeters: 46_000.0, reflectance: 0.05 }
  var rig = Rig { ..Rig([wall]), fading: 0.97 }
  expect rig.measure_past_leaf() fails :leaf_in_beam
  expect rig.last_shots == 17

  for seed in 0..200 {
    rig = Rig { ..Rig([wall], seed), fading: 0.97 }
    sighting = rig.measure_past_leaf() catch _ { continue }
    expect sighting is :lone(distance) | :shared(distance) and is_near(distance, 46_000, 25)
  }
}

fn replaced(
  take scene: List<Surface>,
  shots: Int,
  take later: List<Surface>,
  seed: Int = 0,
) -> Rig {
  Rig { ..Rig(scene, seed), scenes_after: Map.of_pairs([(shots, later)]) }
}

// All eight tones are read in sixteen shots.
test "a pair that changes before it's read again is refused, whatever the range" {
  (wall, leaf) = (glowing(42_000, 1_000.0), glowing(6_480, 570.0))
  (later, shots) = each(
    (glowing(6_480, 300.0), 17),
    (glowing(6_480, 9_000.0), 17),  // This saturates.
    (glowing(6_500, 570.0), 18),
  )

  range = each(Range {}, Range { nearest: 50_000 }, Range { farthest: 40_000 })
  var rig = replaced([wall, leaf], 16, [wall, later])
  expect rig.measure_past_leaf(range) fails :leaf_in_beam
  expect rig.last_shots == shots
}

test "a shared distance or a refusal stays, though the scene has changed" {
  wall = glowing(42_000, 1_000.0)
  var rig = replaced([wall, glowing(6_480, 60.0)], 16, [wall])
  expect rig.measure_past_leaf() == :shared(42_000) and rig.last_shots == 17

  rig = replaced([glowing(868_526, 2_000.0)], 16, [wall])
  expect rig.measure_past_leaf() fails :disagreement
  expect rig.last_shots == 17
}

// A faint echo is the easiest to take for a pair, and so is one that changes by little more than
// its noise. The seed is fixed, since no rule can catch every scene that changes.
test "no lone surface that steadily moves, fades or brightens is said to be behind a leaf" {
  set_time_limit(120s)
  (fastest, most_fading) = each((12.0, 0.0), (0.0, 0.04), (6.0, 0.02))
  var rng = random.new(1), invented = List<Sighting>()
  for seed in 0..2_000 {
    // It has a quarter of the beam, which leaves it room to brighten.
    surface = glowing(rng.between(1_000, 99_000), 4.0 * 130.0 * 5.0.pow(rng.float().powi(3)))
    var rig = Rig([Surface { ..surface, share: 0.25 }], seed)
    if rng.chance(0.3) { rig.simulator.internal_strength = 360 }
    rig.mm_per_shot = fastest * either_way(edit rng)
    rig.fading = 1.0 + most_fading * either_way(edit rng)
    sighting = rig.measure_past_leaf() catch _ { continue }
    if sighting is :behind_leaf(_, _) { invented.push(sighting) }
  }

  expect invented == []
}

// Returns from a third to the whole of 1, with either sign.
fn either_way(edit rng: random.Rng) -> F64 {
  (1.0 + 2.0 * rng.float()) / if rng.chance(0.5) { 3.0 } else { -3.0 }
}

// A weak wall's six tones are read in twelve shots.
test "a tone that saturates when it's read again has changed, and the attenuation doesn't move" {
  wall = Surface { millimeters: 80_000.0 }
  var rig = replaced([wall], 12, [Surface { millimeters: 3_000.0 }])
  expect rig.measure() fails :leaf_in_beam
  expect rig.last_shots == 13

  rig.simulator.scene = [wall]
  expect rig.measure() == 80_000 and rig.last_shots == 7
}

// These two are about equally bright.
const far_wall = Surface { millimeters: 50_600.0 }
const hiding_leaf = Surface { millimeters: 29_180.0, reflectance: 0.1 }

test "a leaf that hides the wall partway through is refused, whatever the range" {
  var ordinary = replaced([far_wall], 3, [hiding_leaf]), past_leaf = copy ordinary
  range = each(Range {}, Range { nearest: 60_000 }, Range { farthest: 40_000 })
  expect ordinary.measure(range) fails :leaf_in_beam
  expect past_leaf.measure_past_leaf(range) fails :leaf_in_beam
  expect ordinary.last_shots == 13 and past_leaf.last_shots == 13
}

test "a series skips a round in which a leaf hides the wall partway through" {
  var rig = replaced([far_wall], 3, [hiding_leaf]), narrowed = copy rig
  expect rig.measure_series(5) == Series { mean: 29_180, count: 4, spread: 0 }
  expect rig.last_shots == 33
  expect narrowed.measure_series(5, Range { nearest: 40_000 }) fails :too_near
}

test "a leaf that hides or uncovers the wall partway through is refused, whatever the noise" {
  (first, later) = each((far_wall, hiding_leaf), (hiding_leaf, far_wall))
  for seed in 0..200 {
    var rig = replaced([first], 3, [later], seed)
    expect rig.measure() fails _
  }
}

// Two surfaces that are equally bright only give themselves away by their lags.
test "no gap gives a blend when one surface takes another's place, after any tone" {
  set_time_limit(120s)
  (strength, shots) = (each(150.0, 750.0, 3_000.0), each(1, 3, 5, 7, 9))
  var blends = List<Int>()
  for gap in 0..95_000 by 7 {
    var first = 96_000, later = 96_000 - gap
    if gap % 2 == 1 { swap(edit first, edit later) }
    var rig = replaced([glowing(first, strength)], shots, [glowing(later, strength)], seed: gap)
    found = rig.measure() catch _ { continue }
    if not is_near(found, first, 25) and not is_near(found, later, 25) { blends.push(gap) }
  }

  expect blends == []
}
