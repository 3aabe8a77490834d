// Measures a million random scenes of each kind, and reports the outcomes, the shots and the time.
// The time includes the simulator's.
import random
import rangefinder { Rangefinder }
import ../instrument { Instrument, Tone }
import ../simulator { Simulator, Surface }

const scene_count = 1_000_000

type Kind = clear | one_slip | two_slips | leaf | close_leaf | two_leaves | beyond_range

// A surface whose unattenuated echo has about this strength.
fn surface(millimeters: Int, strength: F64) -> Surface {
  distance = F64(millimeters)
  Surface { millimeters: distance, reflectance: strength * (distance * distance + 9e4) / 6e12 }
}

// The wall's echo is anywhere from barely usable to a thousand times that, and a leaf's is from a
// hundredth of the wall's to a hundred times it.
fn set_scene(edit device: Simulator, kind: Kind, edit rng: random.Rng) {
  wall = if kind == :beyond_range {
    rng.between(100_010, 1_000_000)
  } else {
    rng.between(500, 99_990)
  }

  strength = 140.0 * 1_000.0.pow(rng.float())
  device.scene = [surface(wall, strength)]
  device.millidegrees = 20_000
  device.slips.clear()

  match kind {
    :clear | :beyond_range => {}
    :leaf | :close_leaf | :two_leaves => for _ in 0..if kind == :two_leaves { 2 } else { 1 } {
      gap = rng.between(0, if kind == :close_leaf { 500 } else { wall })
      device.scene.push(surface(wall - gap, strength * 0.01 * 10_000.0.pow(rng.float())))
    }
    :one_slip | :two_slips => {
      main_tones = Tone.all.filter(tone => tone.is_main)
      for tone in rng.sample(main_tones, if kind == :one_slip { 1 } else { 2 }) {
        device.slips[tone] = u16.wrap(rng.next())
      }
    }
  }
}

// Says how far the distance is from the nearest real surface.
fn grade(distance: Int, scene: [Surface]) -> Str {
  errors = scene.map(each => (each.millimeters - F64(distance)).abs())
  if errors.any(error => error <= 5.0) { return "within 5 mm" }
  if errors.any(error => error <= 25.0) { "within 25 mm" } else { "wrong" }
}

fn main() {
  for kind in Kind.all {
    var rng = random.new(1), driver = Rangefinder(), device = Simulator([])
    var outcomes = Map<Text, Int>()
    start = Clock.monotonic()
    for _ in 0..scene_count {
      set_scene(edit device, kind, edit rng)
      distance = with Instrument = edit device { driver.measure() } catch refusal {
        outcomes.increment(refusal.name)
        continue
      }

      outcomes.increment(grade(distance, device.scene))
    }

    nanoseconds = (Clock.monotonic() - start).micros() * 1_000 / scene_count
    shots = F64(device.shots) / F64(scene_count)
    Console.print("{kind.name}: {shots.to_fixed(2)} shots and {nanoseconds} ns a measurement")
    for entry in outcomes.entry_list().sorted_by(entry => -entry.value) {
      Console.print("  {entry.value.with_commas().pad_start(9)}  {entry.key}")
    }
  }
}
