// Measures random scenes of each kind, and reports the outcomes, the shots and the time. The time
// includes the simulator's. It takes a million of each, unless it's given another count.
import random
import rangefinder { Rangefinder }
import ../instrument { Instrument }
import ../simulator { Simulator, Surface }
import ./report
import ./scenes

// Says how far the distance is from the nearest real surface.
fn grade(distance: Int, scene: [Surface]) -> Str {
  errors = scene.map(each => (each.millimeters - F64(distance)).abs())
  if errors.any(error => error <= 5.0) { return "within 5 mm" }
  if errors.any(error => error <= 25.0) { "within 25 mm" } else { "wrong" }
}

fn main() {
  scene_count = report.scene_count(usual: 1_000_000)
  for kind in scenes.Kind.all {
    var rng = random.new(1), driver = Rangefinder(), device = Simulator([])
    var outcomes = Map<Text, Int>()
    start = Clock.monotonic()
    for _ in 0..scene_count {
      scenes.set_scene(edit device, kind, edit rng)
      distance = with Instrument = edit device { driver.measure() } catch refusal {
        outcomes.increment(refusal.name)
        continue
      }

      outcomes.increment(grade(distance, device.scene))
    }

    nanoseconds = (Clock.monotonic() - start).micros() * 1_000 / scene_count
    shots = F64(device.shots) / F64(scene_count)
    Console.print("{kind.name}: {shots.to_fixed(2)} shots and {nanoseconds} ns a measurement")
    report.print_outcomes(outcomes)
  }
}
