// Measures past a leaf on the simulator, using only what an importer can see.
import random
import rangefinder { Range, Sighting }
import ../helpers { Outcome, Rig, glowing, is_near, outcome_of, shaded, wall }
import ../instrument { Tone }

fn is_behind(sighting: Sighting, target: Int, leaf: Int) -> Bool {
  sighting is :behind_leaf(far, near) and is_near(far, target, 3) and is_near(near, leaf, 3)
}

fn is_shared(sighting: Sighting, expected: Int) -> Bool {
  sighting is :shared(distance) and is_near(distance, expected, 3)
}

fn is_lone(sighting: Sighting, expected: Int) -> Bool {
  sighting is :lone(distance) and is_near(distance, expected, 3)
}

test "a wall behind a leaf takes eighteen shots at first, and ten while the references last" {
  var rig = Rig(shaded(42_137), seed: each(0..20))
  expect is_behind(rig.measure_past_leaf(), 42_137, 6_480) and rig.last_shots == 18
  expect is_behind(rig.measure_past_leaf(), 42_137, 6_480) and rig.last_shots == 10
  expect rig.measure() fails :leaf_in_beam
  expect rig.last_shots == 2
}

test "1.2 MHz and 246 MHz are read again for a shared distance too" {
  var rig = Rig(shaded(42_000))
  expect rig.measure_past_leaf() == :behind_leaf(target: 42_000, leaf: 6_480)
    and rig.last_shots == 18
  expect rig.measure_past_leaf() == :behind_leaf(target: 42_000, leaf: 6_480)
    and rig.last_shots == 10
  rig = Rig(shaded(42_000, share: 0.002))
  expect rig.measure_past_leaf() == :shared(42_000) and rig.last_shots == 18
}

test "a still pair isn't taken to have changed if noise saturates a tone that's read again" {
  var retried = 0
  for seed in 0..200 {
    // Together they're about 4,094 at 1.2 MHz, and no stronger at any other tone.
    var rig = Rig([glowing(42_000, 2_048.0), glowing(41_700, 2_048.0)], seed)
    expect is_behind(rig.measure_past_leaf(), 42_000, 41_700)
    if rig.last_shots > 18 { retried += 1 }
  }

  expect retried >= 100
}

test "the target is the farther surface, even if the leaf is brighter or nearer than the range" {
  var rig = Rig(shaded(42_137, share: 0.1), seed: each(0..20))
  range = Range { nearest: each(0, 20_000) }
  expect is_behind(rig.measure_past_leaf(range), 42_137, 6_480)
}

test "a target outside the range is refused, and the leaf isn't given in its place" {
  var rig = Rig(shaded(42_137, share: 0.1))
  (range, reason) = each(
    (Range { farthest: 40_000 }, rangefinder.Refusal.too_far),
    (Range { nearest: 50_000 }, rangefinder.Refusal.too_near),
  )

  expect rig.measure_past_leaf(range) fails reason
}

test "a target behind a leaf may be at either end of the range, and no farther" {
  (range, expected): (Range, Outcome<Sighting>) = each(
    (Range { nearest: 42_000, farthest: 42_000 }, :gave(:behind_leaf(42_000, 6_480))),
    (Range { nearest: 42_001 }, :refused(:too_near)),
    (Range { farthest: 41_999 }, :refused(:too_far)),
  )

  var rig = Rig(shaded())
  expect outcome_of(() => rig.measure_past_leaf(range)) == expected and rig.last_shots == 18
}

test "a surface that's far brighter than the other is shared, even if it's the leaf" {
  (share, brighter) = each((0.002, 42_137), (0.35, 6_480))
  var rig = Rig(shaded(42_137, share: share), seed: each(0..20))
  expect is_shared(rig.measure_past_leaf(), brighter)
}

test "a shared distance outside the range is refused" {
  var rig = Rig(shaded(42_137, share: 0.35))
  expect rig.measure_past_leaf(Range { nearest: 20_000 }) fails :too_near
  rig = Rig(shaded(42_137, share: 0.002))
  expect rig.measure_past_leaf(Range { farthest: 40_000 }) fails :too_far
}

test "equal echoes are both placed, if they cancel at 10 MHz or are as close as ivy" {
  (target, leaf) = each((30_000, 22_650), (42_000, 41_700))
  var rig = Rig([glowing(target, 1_000.0), glowing(leaf, 1_000.0)], seed: each(0..20))
  expect is_behind(rig.measure_past_leaf(), target, leaf) and rig.last_shots == 18
}

test "a clear wall is lone, in ten shots at first and five while the references last" {
  var rig = Rig([wall(42_000)])
  expect is_lone(rig.measure_past_leaf(), 42_000) and rig.last_shots == 10
  expect is_lone(rig.measure_past_leaf(), 42_000) and rig.last_shots == 5
  expect rig.measure_past_leaf(Range { nearest: 42_010 }) fails :too_near
  expect rig.measure_past_leaf(Range { farthest: 41_990 }) fails :too_far
}

test "past a leaf, the sky is refused after one shot" {
  var rig = Rig([])
  expect rig.measure_past_leaf() fails :too_faint
  expect rig.last_shots == 1
}

test "a target past 100 m is too far, though the leaf is in range" {
  var rig = Rig([glowing(110_000, 500.0), glowing(30_000, 1_000.0)])
  expect rig.measure_past_leaf() fails :too_far
}

test "if nothing is placed, the refusal is the ordinary measurement's" {
  var rig = Rig([glowing(42_137, 1_000.0), glowing(18_300, 1_000.0), glowing(6_480, 1_000.0)])
  expect rig.measure_past_leaf() fails :leaf_in_beam
  rig = Rig([wall(868_526, reflectance: 300.0)])
  expect rig.measure_past_leaf() fails :disagreement
}

test "no slip puts a clear wall behind a leaf, or over 25 mm out" {
  tone = each(Tone.all)
  for slip in 0..65_536 by 50 {
    var rig = Rig([wall(42_000)])
    rig.simulator.slips[tone] = u16(slip)
    sighting = rig.measure_past_leaf() catch _ { continue }
    expect sighting is :lone(distance) | :shared(distance) and is_near(distance, 42_000, 25)
  }
}

test "most walls are found past a leaf, and no distance is wrong" {
  set_time_limit(120s)
  (least, most, needed) = each((0.01, 0.1, 1_800), (0.1, 0.5, 1_500))
  var rng = random.new(1), found = 0
  for seed in 0..2_000 {
    target = rng.between(10_000, 60_000)
    leaf = rng.between(1_000, target - 500)
    var rig = Rig(shaded(target, leaf, share: least + (most - least) * rng.float()), seed)
    sighting = rig.measure_past_leaf() catch _ { continue }
    match sighting {
      :behind_leaf(far, near) => {
        expect is_near(far, target, 25) and is_near(near, leaf, 25)
        found += 1
      }
      :lone(distance) | :shared(distance) => {
        expect is_near(distance, target, 25) or is_near(distance, leaf, 25)
        if is_near(distance, target, 25) { found += 1 }
      }
    }
  }

  expect found >= needed
}

test "references are shared with ordinary measurements, and measured again once they're stale" {
  var rig = Rig([wall(42_000)])
  _ = rig.measure()
  rig.simulator.scene = shaded(42_137)
  expect is_behind(rig.measure_past_leaf(), 42_137, 6_480) and rig.last_shots == 13
  match each(0..3) {
    0 => rig.simulator.wait(31s)
    1 => rig.simulator.millidegrees += 600
    else => rig.simulator.restart(60.0)
  }

  expect is_behind(rig.measure_past_leaf(), 42_137, 6_480) and rig.last_shots == 18
  rig.simulator.scene = [wall(42_000)]
  expect is_near(rig.measure(), 42_000, 1) and rig.last_shots == 5
}

test "an echo under 100 is refused if there's no sign of a leaf before it" {
  var rig = Rig([glowing(42_000, 115.0)])
  expect rig.measure_past_leaf() fails :too_faint
  expect rig.last_shots == 10
}

test "two equal echoes that cancel at the first tone are refused as faint" {
  var rig = Rig([glowing(70_500, 1_000.0), glowing(10_000, 1_000.0)])
  expect rig.measure_past_leaf() fails :too_faint
  expect rig.last_shots == 1
}

test "ambiguous tones give a shared distance if a pair fits, and are otherwise still refused" {
  var rig = Rig([wall(95_000, reflectance: 0.25), glowing(95_000 - 7_350, 8.0)])
  rig.simulator.slips[:mhz_678] = 3_000
  var ordinary = copy rig
  expect ordinary.measure() fails :ambiguous
  expect is_shared(rig.measure_past_leaf(), 95_000) and rig.last_shots == 18

  rig = Rig([glowing(42_000, 150.0)])
  rig.simulator.internal_strength = 400
  rig.simulator.slips[:mhz_10] = 20_000
  expect rig.measure_past_leaf() fails :ambiguous
  expect rig.last_shots == 18
}

test "measuring past a leaf ends as an ordinary measurement, unless that could be a pair" (
  seed: u32,
) {
  var rng = random.new(seed), rig = Rig([], seed)
  for _ in 0..5 {
    rig.simulator.scene = List.filled_by(rng.between(0, 3), _ => {
      glowing(rng.below(130_000), 10.0 * 1e4.pow(rng.float()))
    })

    rig.simulator.slips.clear()
    if rng.chance(0.3) {
      rig.simulator.slips[Tone.all[rng.below(8)]] = u16.wrap(rng.next())
    }

    rig.simulator.wait(rng.below(20) * 1s)
    range = Range { nearest: rng.below(20_000) }

    var ordinary = copy rig
    expected = outcome_of(() => Sighting.lone(ordinary.measure(range)))
    outcome = outcome_of(() => rig.measure_past_leaf(range))
    expect if expected is :refused(:leaf_in_beam | :disagreement | :ambiguous) {
      outcome is not :gave(:lone(_)) and rig.last_shots >= max(ordinary.last_shots, 8)
    } else {
      outcome == expected
        and rig.last_shots == ordinary.last_shots
        and rig.driver == ordinary.driver
    }
  }
}
