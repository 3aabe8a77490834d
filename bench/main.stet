// Measures a million random scenes of each kind, and reports the outcomes, the shots and the time.
// The time includes the simulator's.
import random
import rangefinder { Rangefinder }
import ../instrument { Instrument, Tone }
import ../simulator { Simulator, Surface }

const scene_count = 1_000_000

table Kind      | leaves: Int | slips: Int {
  clear         | 0           | 0
  one_slip      | 0           | 1
  two_slips     | 0           | 2
  leaf          | 1           | 0
  close_leaf    | 1           | 0
  two_leaves    | 2           | 0
  leaf_and_slip | 1           | 1
  beyond_range  | 0           | 0
}

// A surface whose unattenuated echo has about this strength.
fn surface(millimeters: Int, strength: F64) -> Surface {
  distance = F64(millimeters)
  Surface { millimeters: distance, reflectance: strength * (distance * distance + 9e4) / 6e12 }
}

// The wall's echo is anywhere from barely usable to a thousand times that, and a leaf's is from a
// hundredth of the wall's to a hundred times it.
fn set_scene(edit device: Simulator, kind: Kind, edit rng: random.Rng) {
  wall = if kind == :beyond_range {
    rng.between(100_010, 1_000_000)
  } else {
    rng.between(500, 99_990)
  }

  strength = 140.0 * 1_000.0.pow(rng.float())
  device.scene = [surface(wall, strength)]
  device.millidegrees = 20_000
  device.slips.clear()

  for _ in 0..kind.leaves {
    gap = rng.between(0, if kind == :close_leaf { 500 } else { wall })
    device.scene.push(surface(wall - gap, strength * 0.01 * 10_000.0.pow(rng.float())))
  }

  if kind.slips == 0 { return }
  for tone in rng.sample(Tone.all.filter(tone => tone.is_main), kind.slips) {
    device.slips[tone] = u16.wrap(rng.next())
  }
}

// Says how far the distance is from the nearest real surface.
fn grade(distance: Int, scene: [Surface]) -> Str {
  errors = scene.map(each => (each.millimeters - F64(distance)).abs())
  if errors.any(error => error <= 5.0) { return "within 5 mm" }
  if errors.any(error => error <= 25.0) { "within 25 mm" } else { "wrong" }
}

fn main() {
  for kind in Kind.all {
    var rng = random.new(1), driver = Rangefinder(), device = Simulator([])
    var outcomes = Map<Text, Int>()
    start = Clock.monotonic()
    for _ in 0..scene_count {
      set_scene(edit device, kind, edit rng)
      distance = with Instrument = edit device { driver.measure() } catch refusal {
        outcomes.increment(refusal.name)
        continue
      }

      outcomes.increment(grade(distance, device.scene))
    }

    nanoseconds = (Clock.monotonic() - start).micros() * 1_000 / scene_count
    shots = F64(device.shots) / F64(scene_count)
    Console.print("{kind.name}: {shots.to_fixed(2)} shots and {nanoseconds} ns a measurement")
    for entry in outcomes.entry_list().sorted_by(entry => -entry.value) {
      Console.print("  {entry.value.with_commas().pad_start(9)}  {entry.key}")
    }
  }
}
