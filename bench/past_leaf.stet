// Measures random scenes past a leaf, and reports the outcomes, the shots and the time. It takes
// ten thousand of each kind, unless it's given another count, and then perhaps the kinds to try.
import random
import rangefinder { Rangefinder, Sighting }
import ../instrument { Beam, Instrument, Tone }
import ../simulator { Simulator }
import ./scenes { Kind, set_scene }

// A leaf that moves 6 mm in each shot of 20 ms goes at 0.3 m a second. It has twice as long to move
// if every reference is stale.
table Trial        | kind: Kind     | mm_per_shot: F64 | is_stale: Bool {
  one_slip         | :one_slip      | 0.0              | false
  two_slips        | :two_slips     | 0.0              | false
  leaf             | :leaf          | 0.0              | false
  close_leaf       | :close_leaf    | 0.0              | false
  faint_leaf       | :faint_leaf    | 0.0              | false
  moving_leaf      | :leaf          | 6.0              | false
  moving_and_stale | :leaf          | 6.0              | true
  two_leaves       | :two_leaves    | 0.0              | false
  faint_leaves     | :faint_leaves  | 0.0              | false
  dim_leaves       | :dim_leaves    | 0.0              | false
  leaf_and_slip    | :leaf_and_slip | 0.0              | false
  far_and_leaf     | :far_and_leaf  | 0.0              | false
}

// Moves each leaf along the beam between shots. The wall is the scene's first surface.
type Wind { device: Simulator, mm_per_shot: F64 = 0.0 }

Wind is Instrument {
  fn laser_on(edit self) -> Instrument.laser_on {
    with Instrument = edit @device { Instrument.laser_on() }
  }

  fn laser_off(edit self) {
    with Instrument = edit @device { Instrument.laser_off() }
  }

  fn shoot(edit self, tone: Tone, beam: Beam) -> Instrument.shoot {
    for edit leaf in @device.scene[1..] {
      leaf.millimeters = max(leaf.millimeters + @mm_per_shot, 0.0)
    }

    with Instrument = edit @device { Instrument.shoot(tone, beam) }
  }
}

type Rig { driver: Rangefinder, wind: Wind }

// Measures once, and returns how that went and how long it took.
fn Rig.measure(edit self) -> (Text, Duration) {
  before = @wind.device.scene.map(each => each.millimeters)
  start = Clock.monotonic()
  sighting = with Instrument = edit @wind { @driver.measure_past_leaf() } catch _ {
    return ("refused", Clock.monotonic() - start)
  }

  time = Clock.monotonic() - start
  paths = List.filled_by(before.size, at => (before[at], @wind.device.scene[at].millimeters))
  (grade(sighting, paths), time)
}

// A distance is right if it's within 25 mm of anywhere that a surface was during the shots.
fn grade(sighting: Sighting, paths: [(F64, F64)]) -> Str {
  match sighting {
    :lone(distance) => if is_on(distance, paths) { "lone" } else { "wrong lone distance" }
    :shared(distance) => if is_on(distance, paths) { "shared" } else { "wrong shared distance" }
    :behind_leaf(target, _) if not is_on(target, paths) => "wrong target"
    :behind_leaf(_, leaf) if not is_on(leaf, paths) => "wrong leaf"
    :behind_leaf(target, _) if not is_on(target, paths[..1]) => "the target is another leaf"
    :behind_leaf(_, _) => "behind a leaf"
  }
}

fn is_on(distance: Int, paths: [(F64, F64)]) -> Bool {
  paths.any(((from, to)) => min(from, to) - 25.0 <= F64(distance) <= max(from, to) + 25.0)
}

fn run(trial: Trial, scene_count: Int) {
  var rng = random.new(1), outcomes = Map<Text, Int>(), total = 0s, longest = 0s
  var rig = Rig { driver: Rangefinder(), wind: Wind { device: Simulator([]) } }
  for _ in 0..scene_count {
    set_scene(edit rig.wind.device, trial.kind, edit rng)
    rig.wind.mm_per_shot = if rng.chance(0.5) { trial.mm_per_shot } else { -trial.mm_per_shot }
    if trial.is_stale { rig.wind.device.wait(1m) }

    var again = copy rig
    (outcome, time) = rig.measure()
    outcomes.increment(outcome)
    total += time

    // A record is timed twice, in case the machine was busy with something else.
    if time > longest { longest = max(longest, min(time, again.measure().1)) }
  }

  shots = (F64(rig.wind.device.shots) / F64(scene_count)).to_fixed(2)
  mean = total.micros() / scene_count
  Console.print(
    "{trial.name}: {shots} shots and {mean} µs a measurement, at most {longest.ms()} ms"
  )
  for entry in outcomes.entry_list().sorted_by(entry => -entry.value) {
    Console.print("  {entry.value.with_commas().pad_start(9)}  {entry.key}")
  }
}

fn main() {
  arguments = Env.args()
  scene_count = if arguments.first() is some(count) { count.to_int() else 0 } else { 10_000 }
  if scene_count < 1 { panic("the count of scenes has to be a positive number") }

  for trial in Trial.all {
    if arguments.size <= 1 or arguments.any(name => name == trial.name) { run(trial, scene_count) }
  }
}
