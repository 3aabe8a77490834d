// Measures random scenes of each kind, and reports the outcomes, the shots and the time. The time
// includes the simulator's. It takes a million of each, unless it's given another count.
import random
import rangefinder { Rangefinder }
import ../instrument { Instrument, Tone }
import ../simulator { Simulator, Surface }

// The wall is from `nearest` to `farthest` mm away, and up to `spread` times the faintest usable.
table Kind      | leaves: Int | slips: Int | nearest: Int | farthest: Int | spread: F64 | internal: u16 {
  clear         | 0           | 0          | 500          | 99_990        | 1_000.0     | 3_000
  one_slip      | 0           | 1          | 500          | 99_990        | 1_000.0     | 3_000
  two_slips     | 0           | 2          | 500          | 99_990        | 1_000.0     | 3_000
  leaf          | 1           | 0          | 500          | 99_990        | 1_000.0     | 3_000
  close_leaf    | 1           | 0          | 500          | 99_990        | 1_000.0     | 3_000
  faint_leaf    | 1           | 0          | 500          | 99_990        | 3.0         | 360
  two_leaves    | 2           | 0          | 500          | 99_990        | 1_000.0     | 3_000
  faint_leaves  | 2           | 0          | 500          | 99_990        | 3.0         | 3_000
  dim_leaves    | 2           | 0          | 500          | 99_990        | 1_000.0     | 360
  leaf_and_slip | 1           | 1          | 500          | 99_990        | 1_000.0     | 3_000
  beyond_range  | 0           | 0          | 100_010      | 1_000_000     | 1_000.0     | 3_000
  far_and_slip  | 0           | 1          | 120_000      | 1_000_000     | 1_000.0     | 3_000
  far_and_leaf  | 1           | 0          | 120_000      | 1_000_000     | 1_000.0     | 3_000
  far_hill      | 0           | 0          | 1_000_000    | 20_000_000    | 10.0        | 3_000
}

// A surface whose unattenuated echo has about this strength.
fn surface(millimeters: Int, strength: F64) -> Surface {
  distance = F64(millimeters)
  Surface { millimeters: distance, reflectance: strength * (distance * distance + 9e4) / 6e12 }
}

// A leaf's echo is from a hundredth of the wall's to a hundred times it.
fn set_scene(edit device: Simulator, kind: Kind, edit rng: random.Rng) {
  wall = rng.between(kind.nearest, kind.farthest)
  strength = 140.0 * kind.spread.pow(rng.float())
  device.scene = [surface(wall, strength)]
  device.millidegrees = 20_000
  device.internal_strength = kind.internal
  device.slips.clear()

  for _ in 0..kind.leaves {
    gap = rng.between(0, if kind == :close_leaf { 500 } else { wall })
    device.scene.push(surface(wall - gap, strength * 0.01 * 10_000.0.pow(rng.float())))
  }

  if kind.slips == 0 { return }
  for tone in rng.sample(Tone.all.filter(tone => tone.is_main), kind.slips) {
    device.slips[tone] = u16.wrap(rng.next())
  }
}

// Says how far the distance is from the nearest real surface.
fn grade(distance: Int, scene: [Surface]) -> Str {
  errors = scene.map(each => (each.millimeters - F64(distance)).abs())
  if errors.any(error => error <= 5.0) { return "within 5 mm" }
  if errors.any(error => error <= 25.0) { "within 25 mm" } else { "wrong" }
}

fn main() {
  scene_count = if Env.args() is [count] { count.to_int() else 0 } else { 1_000_000 }
  if scene_count < 1 { panic("the count of scenes has to be a positive number") }

  for kind in Kind.all {
    var rng = random.new(1), driver = Rangefinder(), device = Simulator([])
    var outcomes = Map<Text, Int>()
    start = Clock.monotonic()
    for _ in 0..scene_count {
      set_scene(edit device, kind, edit rng)
      distance = with Instrument = edit device { driver.measure() } catch refusal {
        outcomes.increment(refusal.name)
        continue
      }

      outcomes.increment(grade(distance, device.scene))
    }

    nanoseconds = (Clock.monotonic() - start).micros() * 1_000 / scene_count
    shots = F64(device.shots) / F64(scene_count)
    Console.print("{kind.name}: {shots.to_fixed(2)} shots and {nanoseconds} ns a measurement")
    for entry in outcomes.entry_list().sorted_by(entry => -entry.value) {
      Console.print("  {entry.value.with_commas().pad_start(9)}  {entry.key}")
    }
  }
}
