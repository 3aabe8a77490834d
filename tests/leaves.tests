// Looks for a distance that's a blend of the surfaces in the beam. It's hardest to notice a leaf
// when the echo is faint, so most of these scenes are.
import random
import ../helpers { Rig, glowing, is_near, wall }
import ../instrument { Tone }
import ../simulator { Surface }

// Measures the scene, and says whether that gave a distance over 25 mm from every surface.
fn gives_blend(edit rig: Rig, scene: [Surface]) -> Bool {
  rig.simulator.scene = copy scene
  found = rig.measure() catch _ { return false }
  scene.all(surface => (surface.millimeters - F64(found)).abs() > 25.0)
}

test "equal surfaces 30 mm apart are noticed" {
  share = each(0.5, 1.0)
  scene = [Surface { millimeters: 80_000.0, share }, Surface { millimeters: 79_970.0, share }]
  var rig = Rig(scene, seed: each(0..20))
  expect rig.measure() fails :leaf_in_beam
  expect rig.last_shots <= 12  // The finest tone is added first, since it shows a close leaf best.
}

// A fainter wall is left out, since its wide windows call for more tones with or without a hint.
test "noise alone hardly ever passes for a hint of a leaf" {
  (strength, shots) = each((300.0, 13), (3_000.0, 10))
  var rig = Rig([glowing(42_000, strength)]), longer = 0
  for _ in 0..1_000 {
    rig.simulator.wait(1m)
    _ = rig.measure()
    if rig.last_shots != shots { longer += 1 }
  }

  expect longer <= 1
}

// Random searches found these, which once gave distances from 31 mm to 7 m from any real surface.
test "a leaf that hardly shows in a weak echo doesn't give a blend" {
  scene: List<Surface> = match each(0..4) {
    0 => [glowing(16_584, 134.0), glowing(3_987, 14.0)]
    1 => [glowing(2_248, 136.0), glowing(299, 61.0)]
    2 => [glowing(73_697, 124.0), glowing(71_734, 44.0), glowing(8_941, 13.0)]
    else => [glowing(61_655, 113.0), glowing(33_622, 130.0), glowing(54_737, 33.0)]
  }

  var rig = Rig([]), blends = 0
  for _ in 0..5_000 {
    if gives_blend(edit rig, scene) { blends += 1 }
  }

  expect blends == 0
}

test "two leaves close to the wall don't blend with it" {
  var rig = Rig([]), blends = List<(Int, Int)>()
  strength = each(50.0, 100.0, 2_000.0)
  ratio = each(0.3, 1.0)
  for near in 0..=150 by 2 {
    for far in 0..=near by 2 {
      leaves = [glowing(80_000 - near, strength * ratio), glowing(80_000 - far, strength * ratio)]
      if gives_blend(edit rig, leaves + [glowing(80_000, strength)]) { blends.push((near, far)) }
    }
  }

  expect blends == []
}

// The seed is fixed, since LIMITS.md admits that several leaves can look like one surface.
test "two or three leaves anywhere in the beam don't blend with the wall" {
  var rig = Rig([]), rng = random.new(1)
  leaves = each(2, 3)
  for _ in 0..50_000 {
    distance = rng.between(500, 99_990)
    strength = 100.0 * 4.0.pow(rng.float())
    var scene: List<Surface> = [glowing(distance, strength)]
    for _ in 0..leaves {
      scene.push(glowing(rng.below(distance), strength * 0.03 * 100.0.pow(rng.float())))
    }

    expect not gives_blend(edit rig, scene)
  }
}

test "a leaf that's too faint to be sure of has every tone read" {
  var rig = Rig([glowing(42_000, 200.0), glowing(42_000 - 7_350, 8.0)])
  expect is_near(rig.measure(), 42_000, 2) and rig.last_shots == 17
}

test "a weak echo has every tone read before one is outvoted" {
  (strength, shots) = each((600.0, 17), (700.0, 13))
  var rig = Rig([glowing(42_000, strength)])
  rig.simulator.slips[Tone.mhz_1] = 20_000
  expect is_near(rig.measure(), 42_000, 1) and rig.last_shots == shots
}

// At four of the main tones, this scene looks like a lone faint wall at 48,854 mm.
test "leaves that mimic a faint wall don't give a blend" {
  scene = [glowing(64_777, 204.0), glowing(33_149, 148.0), glowing(28_856, 62.0)]
  for seed in 0..500 {
    var rig = Rig([], seed)
    expect not gives_blend(edit rig, scene)
  }
}

// With 246 MHz left out, this one looks like a lone faint wall at 16,554 mm.
test "faint leaves that mimic a wall at five tones don't give a blend" {
  var rig = Rig([], seed: each(0..500))
  scene = [glowing(32_700, 106.0), glowing(12_253, 29.0), glowing(408, 83.0)]
  expect not gives_blend(edit rig, scene)
}

// These gave distances 42 mm and 12 m from any real surface.
test "a dim reference doesn't let a leaf blend with a bright wall" {
  (internal, scene): (u16, List<Surface>) = match each(0..2) {
    0 => (135, [glowing(69_176, 3_211.0), glowing(45_453, 321.0)])
    else => (200, [glowing(58_490, 3_043.0), glowing(26_983, 941.0), glowing(32_210, 1_763.0)])
  }

  var rig = Rig([]), blends = 0
  rig.simulator.internal_strength = each(internal, 360)  // The second is barely usable.
  for _ in 0..50_000 {
    rig.simulator.wait(1m)
    if gives_blend(edit rig, scene) { blends += 1 }
  }

  expect blends == 0
}

// Within a dim reference's noise, this looks like a wall at 95,076 mm whose 84 MHz tone has
// slipped.
fn slip_mimic() -> List<Surface> {
  [glowing(95_726, 13_949.0), glowing(94_426, 13_996.0), glowing(28_181, 3_658.0)]
}

test "leaves that mimic a slip don't give a blend" {
  scene = slip_mimic()
  var rig = Rig([])
  rig.simulator.internal_strength = each(u16(135), 150, 256, 360, 3_000)
  for _ in 0..5_000 {
    rig.simulator.wait(1m)
    expect not gives_blend(edit rig, scene)
  }
}

test "an internal path of strength 150 is refused, with leaves or without" {
  var rig = Rig(each(slip_mimic(), [wall(42_000)]), seed: each(0..20))
  rig.simulator.internal_strength = 150
  expect rig.measure() fails :bad_reference
}

test "a slip isn't outvoted in an echo so faint that a leaf could be behind it" {
  var rig = Rig([glowing(42_000, 250.0)], seed: each(0..20))
  rig.simulator.slips[Tone.mhz_10] = 20_000
  expect is_near(rig.measure(), 42_000, 2)

  rig.simulator.scene = [glowing(42_000, 150.0)]
  rig.simulator.internal_strength = 400
  rig.simulator.wait(1m)
  expect rig.measure() fails :ambiguous
  expect rig.last_shots == 16
}
