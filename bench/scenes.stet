// The random scenes that the benchmarks measure.
import random
import ../instrument
import ../simulator { Simulator, Surface, reflectance_for }

// The wall is from `nearest` to `farthest` mm away, and up to `spread` times the faintest usable.
pub table Kind | leaves: Int | slips: Int | nearest: Int | farthest: Int | spread: F64
    | internal: u16 {
  clear            | 0 | 0 | 500       | 99_990     | 1_000.0 | 3_000
  faint            | 0 | 0 | 500       | 99_990     | 7.0     | 3_000
  slanted          | 0 | 0 | 500       | 99_800     | 1_000.0 | 3_000
  one_slip         | 0 | 1 | 500       | 99_990     | 1_000.0 | 3_000
  two_slips        | 0 | 2 | 500       | 99_990     | 1_000.0 | 3_000
  dim_slips        | 0 | 2 | 500       | 99_990     | 3.0     | 360
  leaf             | 1 | 0 | 500       | 99_990     | 1_000.0 | 3_000
  close_leaf       | 1 | 0 | 500       | 99_990     | 1_000.0 | 3_000
  faint_leaf       | 1 | 0 | 500       | 99_990     | 3.0     | 360
  two_leaves       | 2 | 0 | 500       | 99_990     | 1_000.0 | 3_000
  faint_leaves     | 2 | 0 | 500       | 99_990     | 3.0     | 3_000
  dim_leaves       | 2 | 0 | 500       | 99_990     | 1_000.0 | 360
  leaf_and_slip    | 1 | 1 | 500       | 99_990     | 1_000.0 | 3_000
  beyond_range     | 0 | 0 | 100_010   | 1_000_000  | 1_000.0 | 3_000
  far_and_slip     | 0 | 1 | 120_000   | 1_000_000  | 1_000.0 | 3_000
  far_and_leaf     | 1 | 0 | 120_000   | 1_000_000  | 1_000.0 | 3_000
  dim_far_and_leaf | 1 | 0 | 120_000   | 1_000_000  | 3.0     | 360
  far_hill         | 0 | 0 | 1_000_000 | 20_000_000 | 10.0    | 3_000
}

// A surface whose unattenuated echo has about this strength.
pub fn surface(millimeters: Int, strength: F64) -> Surface {
  distance = F64(millimeters)
  Surface { millimeters: distance, reflectance: reflectance_for(strength, distance) }
}

// A leaf's echo is from a hundredth of the wall's to a hundred times it.
pub fn set_scene(edit device: Simulator, kind: Kind, edit rng: random.Rng) {
  wall = rng.between(kind.nearest, kind.farthest)
  strength = 140.0 * kind.spread.pow(rng.float())
  device.scene = [surface(wall, strength)]
  device.millidegrees = 20_000
  device.internal_strength = kind.internal
  device.slips.clear()

  // The beam is spread evenly over a depth of up to 300 mm, and its middle comes first.
  if kind == :slanted {
    depth = rng.between(0, 300)
    device.scene = [surface(wall, strength / 41.0)]
    for step in -20..=20 {
      if step != 0 {
        device.scene.push(surface(wall + step * depth / 40, strength / 41.0))
      }
    }
  }

  for _ in 0..kind.leaves {
    gap = rng.between(0, if kind == :close_leaf { 500 } else { wall })
    device.scene.push(surface(wall - gap, strength * 0.01 * 10_000.0.pow(rng.float())))
  }

  if kind.slips == 0 { return }
  tones = instrument.Tone.all.filter(tone => tone.is_main or kind == :dim_slips)
  for tone in rng.sample(tones, kind.slips) { device.slips[tone] = u16.wrap(rng.next()) }
}
