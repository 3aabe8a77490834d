import random
import ./harsh { Harsh, Light, any_internal, any_pair, is_at }

fn place_with(take device: Harsh) -> Placed { place(device.read_all()) }

fn place_exactly(take scene: List<Light>) -> Placed {
  place_with(Harsh { scene, rng: random.new(1), share: 0.0 })
}

test "both surfaces are placed, whichever is brighter" {
  scene: List<Light> = [Light(42_137.0, 1_000.0), Light(6_480.0, each(200.0, 1_000.0, 5_000.0))]
  expect place_exactly(scene) == :both(6_480, 42_137)
}

test "a surface under a tenth as bright as the other isn't placed" {
  wall = Light(42_137.0, 2_000.0)
  expect place_exactly([wall, Light(6_480.0, 202.0)]) == :both(6_480, 42_137)
  expect place_exactly([wall, Light(6_480.0, 198.0)]) == :brighter(42_137)
  expect place_exactly([wall, Light(6_480.0, 19_800.0)]) == :both(6_480, 42_137)
  expect place_exactly([wall, Light(6_480.0, 20_200.0)]) == :brighter(6_480)
}

test "a fainter surface that noise could have put somewhere else isn't placed" {
  expect place_exactly([Light(42_137.0, 110.0), Light(6_480.0, 14.0)]) == :brighter(42_137)
}

test "surfaces at the two ends of the search are placed" {
  expect place_exactly([Light(0.0, 900.0), Light(119_999.0, 600.0)]) == :both(0, 119_999)
}

test "nothing is placed if no pair fits" {
  expect place_exactly([Light(6_480.0, 1e3), Light(18_300.0, 1e3), Light(42_137.0, 1e3)])
    == :neither
}

test "nothing is placed if the echoes are lost in the noise" {
  expect place_exactly([Light(6_480.0, 6.0), Light(42_137.0, 9.0)]) == :neither
}

// With this seed, a pair whose fainter surface is 30 mm out is on the very edge of fitting.
test "doubt about the fainter surface leaves time to place the brighter" {
  var rng = random.new(4_290_580_008)
  device = Harsh { scene: any_pair(edit rng), internal: any_internal(edit rng), share: 0.3, rng }
  expect place_with(device) == :brighter(117_684)
}

test "what's placed is where it really is, up to the limits of noise, drift and gain" (seed: u32) {
  var rng = random.new(seed)
  scene = any_pair(edit rng)
  device = Harsh { scene, internal: any_internal(edit rng), share: each(0.3, 1.0), rng }
  brightest = scene.max_by(light => light.strength) else panic("it's a pair")
  expect match place_with(device) {
    :both(nearer, farther) => is_at(nearer, scene[0]) and is_at(farther, scene[1])
    :brighter(position) => is_at(position, brightest)
    :neither => true
  }
}

// The rest are mostly a few centimeters apart, or faint, so that other pairs fit too.
test "the brighter surface is nearly always placed, at the limits of noise, drift and gain" {
  var rng = random.new(1), unplaced = 0
  for seed in 0..500 {
    scene = any_pair(edit rng)
    device = Harsh { scene, internal: any_internal(edit rng), rng: random.new(seed) }
    if place_with(device) == :neither { unplaced += 1 }
  }

  expect unplaced <= 15
}

// With this seed and a dim reference, the two surfaces also fit about 25 mm from where they are.
test "nothing is placed if two pairs fit, and they disagree about which surface is brighter" {
  var rng = random.new(367_067_300)
  device = Harsh { scene: any_pair(edit rng), internal: any_internal(edit rng), rng }
  expect place_with(device) == :neither
}

// The readings are those of a lone wall whose noise, at seven tones, is what a leaf would add. The
// eighth is the bad frequency, and has all of the leaf's echo.
fn leaf_mimic(wall: Light, leaf: Light, bad: Tone) -> Readings {
  var good = Harsh { scene: [wall, Light(leaf.millimeters, 9.0)], rng: random.new(1), share: 0.0 }
  var shaded = Harsh { ..good, scene: [wall, leaf] }
  var readings = good.read_all()
  readings[Int(bad)] = shaded.read_all()[Int(bad)]
  readings
}

test "a lone wall with one bad frequency is never behind a leaf, whatever its noise mimics" {
  wall = Light(42_000.0, 115.0)
  bad = each(Tone.all)
  strength = each(26.0, 29.0)
  var mimics = List<(Int, Placed)>()
  for millimeters in 1_000..42_000 by 997 {
    placed = place(leaf_mimic(wall, Light(F64(millimeters), strength), bad))
    if placed is not :neither and not (placed is :brighter(position) and is_at(position, wall)) {
      mimics.push((millimeters, placed))
    }
  }

  expect mimics == []
}
