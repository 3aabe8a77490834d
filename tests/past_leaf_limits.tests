// Measures past a leaf on an instrument that uses all the noise, drift and gain that README.md
// allows.
import random
import rangefinder { Rangefinder, Sighting }
import ../harsh { Harsh, Light, any_internal, any_pair, is_at }
import ../instrument { Beam, Instrument, Sample, Tone }

fn is_right(sighting: Sighting, leaf: Light, wall: Light) -> Bool {
  match sighting {
    :behind_leaf(far, near) => is_at(far, wall) and is_at(near, leaf)
    :shared(distance) => is_at(distance, if leaf.strength > wall.strength { leaf } else { wall })
    :lone(distance) => is_at(distance, wall) or is_at(distance, leaf)
  }
}

test "one leaf and a wall never give a wrong distance, or swap places" (seed: u32) {
  var rng = random.new(seed)
  scene = any_pair(edit rng)
  var driver = Rangefinder(), device = Harsh { scene, internal: any_internal(edit rng), rng }
  sighting = with Instrument = edit device { driver.measure_past_leaf() } catch _ { return }
  expect is_right(sighting, scene[0], scene[1])
}

// Not all can be. Equal echoes 60.5 m apart cancel at the first tone. And at a few gaps, such as
// 65.83 m, the fine tones see a close pair, whose fainter surface also fits on the other side.
test "a strong wall and leaf that are well apart are nearly always both placed" {
  var rng = random.new(1), placed = 0
  for seed in 0..1_000 {
    wall = Light(1_000.0 + 98_000.0 * rng.float(), 1_000.0 * 100.0.pow(rng.float()))
    ratio = 3.0.pow(2.0 * rng.float() - 1.0)
    leaf = Light((wall.millimeters - 500.0) * rng.float(), wall.strength * ratio)
    var driver = Rangefinder(), device = Harsh { scene: [leaf, wall], rng: random.new(seed) }
    sighting = with Instrument = edit device { driver.measure_past_leaf() } catch _ { continue }
    expect is_right(sighting, leaf, wall)
    if sighting is :behind_leaf(_, _) { placed += 1 }
  }

  expect placed >= 998
}

// One tone's echo comes from a different scene, so both its lag and its strength are bad.
type OneBad { good: Harsh, bad: Harsh, tone: Tone }

OneBad is Instrument {
  fn laser_on(self) -> Instrument.laser_on { :ready }

  fn laser_off(self) {}

  fn shoot(edit self, tone: Tone, beam: Beam) -> Instrument.shoot {
    edit device = if tone == @tone { @bad } else { @good }
    with Instrument = edit device { Instrument.shoot(tone, beam) }
  }
}

test "a lone wall with one bad frequency is never behind a leaf, or over 25 mm out" (seed: u32) {
  var rng = random.new(seed)
  wall = Light(120_000.0 * rng.float(), 110.0 * 100.0.pow(rng.float().powi(3)))
  error = Light(120_000.0 * rng.float(), wall.strength * rng.float().powi(2))
  good = Harsh { scene: [wall], internal: any_internal(edit rng), rng }
  bad = Harsh { ..good, scene: [wall, error] }
  var driver = Rangefinder(), device = OneBad { good, bad, tone: each(Tone.all) }
  sighting = with Instrument = edit device { driver.measure_past_leaf() } catch _ { return }
  expect sighting is :lone(distance) | :shared(distance) and is_at(distance, wall)
}
