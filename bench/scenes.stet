// The random scenes that the benchmarks measure.
import random
import ../instrument
import ../simulator { Simulator, Surface, reflectance_for }

// A wall is from `nearest` to `farthest` mm away. A slanted one spreads the beam evenly over a
// depth of up to `max_depth` mm.
pub table Wall | nearest: Int | farthest: Int | max_depth: Int {
  near         | 500          | 99_990        | 0
  slanted      | 500          | 99_800        | 300
  beyond       | 100_010      | 1_000_000     | 0
  far          | 120_000      | 1_000_000     | 0
  hill         | 1_000_000    | 20_000_000    | 0
}

// Each leaf is up to `max_gap` mm before the wall, or else anywhere before it.
pub table Leaves | count: Int | max_gap: Int? {
  no             | 0          | none
  one            | 1          | none
  one_close      | 1          | 500
  two            | 2          | none
}

// How many tones slip, and whether those are always main ones.
pub table Slips | count: Int | are_main: Bool {
  no            | 0          | true
  one           | 1          | true
  two           | 2          | true
  any_two       | 2          | false
}

// The wall's echo is up to `spread` times the faintest usable. The last column is the strength of
// the internal path.
pub table Kind     | wall: Wall | leaves: Leaves | slips: Slips | spread: F64 | internal: u16 {
  clear            | :near      | :no            | :no          | 1_000.0     | 3_000
  faint            | :near      | :no            | :no          | 7.0         | 3_000
  slanted          | :slanted   | :no            | :no          | 1_000.0     | 3_000
  one_slip         | :near      | :no            | :one         | 1_000.0     | 3_000
  two_slips        | :near      | :no            | :two         | 1_000.0     | 3_000
  dim_slips        | :near      | :no            | :any_two     | 3.0         | 360
  leaf             | :near      | :one           | :no          | 1_000.0     | 3_000
  close_leaf       | :near      | :one_close     | :no          | 1_000.0     | 3_000
  faint_leaf       | :near      | :one           | :no          | 3.0         | 360
  two_leaves       | :near      | :two           | :no          | 1_000.0     | 3_000
  faint_leaves     | :near      | :two           | :no          | 3.0         | 3_000
  dim_leaves       | :near      | :two           | :no          | 1_000.0     | 360
  leaf_and_slip    | :near      | :one           | :one         | 1_000.0     | 3_000
  beyond_range     | :beyond    | :no            | :no          | 1_000.0     | 3_000
  far_and_slip     | :far       | :no            | :one         | 1_000.0     | 3_000
  far_and_leaf     | :far       | :one           | :no          | 1_000.0     | 3_000
  dim_far_and_leaf | :far       | :one           | :no          | 3.0         | 360
  far_hill         | :hill      | :no            | :no          | 10.0        | 3_000
}

// A surface whose unattenuated echo has about this strength.
pub fn surface(millimeters: Int, strength: F64) -> Surface {
  distance = F64(millimeters)
  Surface { millimeters: distance, reflectance: reflectance_for(strength, distance) }
}

// The scene has the wall's middle, then the leaves, and then the rest of a slanted wall. A leaf's
// echo is from a hundredth of the wall's to a hundred times it.
pub fn set_scene(edit device: Simulator, kind: Kind, edit rng: random.Rng) {
  wall = rng.between(kind.wall.nearest, kind.wall.farthest)
  strength = 140.0 * kind.spread.pow(rng.float())
  device.scene = [surface(wall, strength)]
  device.millidegrees = 20_000
  device.internal_strength = kind.internal
  device.slips.clear()

  for _ in 0..kind.leaves.count {
    gap = rng.between(0, kind.leaves.max_gap else wall)
    device.scene.push(surface(wall - gap, strength * 0.01 * 10_000.0.pow(rng.float())))
  }

  if kind.wall.max_depth > 0 {
    depth = rng.between(0, kind.wall.max_depth)
    device.scene[0] = surface(wall, strength / 41.0)
    for step in -20..=20 {
      if step != 0 {
        device.scene.push(surface(wall + step * depth / 40, strength / 41.0))
      }
    }
  }

  if kind.slips.count == 0 { return }
  tones = instrument.Tone.all.filter(tone => tone.is_main or not kind.slips.are_main)
  for tone in rng.sample(tones, kind.slips.count) { device.slips[tone] = u16.wrap(rng.next()) }
}
