// Measures random scenes past a leaf, and reports the outcomes, the shots and the time. It takes
// ten thousand of each kind, unless it's given another count, and then perhaps the kinds to try.
import random
import rangefinder { Rangefinder, Sighting }
import ../instrument { Instrument }
import ./report
import ./scenes { Kind, set_scene }
import ./wind { Weather, Wind }

// A leaf has twice as long to move if every reference is stale.
table Trial        | kind: Kind        | weather: Weather | is_stale: Bool {
  one_slip         | :one_slip         | :calm            | false
  two_slips        | :two_slips        | :calm            | false
  dim_slips        | :dim_slips        | :calm            | false
  leaf             | :leaf             | :calm            | false
  close_leaf       | :close_leaf       | :calm            | false
  faint_leaf       | :faint_leaf       | :calm            | false
  two_leaves       | :two_leaves       | :calm            | false
  faint_leaves     | :faint_leaves     | :calm            | false
  dim_leaves       | :dim_leaves       | :calm            | false
  leaf_and_slip    | :leaf_and_slip    | :calm            | false
  far_and_leaf     | :far_and_leaf     | :calm            | false
  dim_far_and_leaf | :dim_far_and_leaf | :calm            | false
  slanted          | :slanted          | :calm            | false
  moving_alone     | :faint            | :gusts           | true
  flickering_alone | :faint            | :flicker         | true
  moving_leaf      | :leaf             | :breeze          | false
  moving_and_stale | :leaf             | :breeze          | true
  moving_ivy       | :close_leaf       | :gusts           | true
  flickering_leaf  | :leaf             | :flicker         | true
  flickering_ivy   | :close_leaf       | :flicker         | true
  fluttering_leaf  | :leaf             | :flutter         | true
  fluttering_ivy   | :close_leaf       | :flutter         | true
  passing_leaf     | :leaf             | :comes_and_goes  | true
  passing_ivy      | :close_leaf       | :comes_and_goes  | true
  hiding_leaf      | :leaf             | :hides_wall      | true
  hiding_ivy       | :close_leaf       | :hides_wall      | true
}

type Rig { driver: Rangefinder, wind: Wind }

// Measures once, and returns how that went and how long it took.
fn Rig.measure(edit self, kind: Kind) -> (Text, Duration) {
  // Only the wall's middle and the leaves count as real surfaces.
  before = @wind.device.scene[..1 + kind.leaves.count].map(each => each.millimeters)
  start = Clock.monotonic()
  sighting = with Instrument = edit @wind { @driver.measure_past_leaf() } catch _ {
    return ("refused", Clock.monotonic() - start)
  }

  time = Clock.monotonic() - start
  paths = List.filled_by(before.size, at => (before[at], @wind.device.scene[at].millimeters))
  (grade(sighting, paths), time)
}

// A distance is right if it's within 25 mm of anywhere that a surface was during the shots.
fn grade(sighting: Sighting, paths: [(F64, F64)]) -> Str {
  match sighting {
    :lone(distance) => if is_on(distance, paths) { "lone" } else { "wrong lone distance" }
    :shared(distance) => if is_on(distance, paths) { "shared" } else { "wrong shared distance" }
    :behind_leaf(target, _) if not is_on(target, paths) => "wrong target"
    :behind_leaf(_, leaf) if not is_on(leaf, paths) => "wrong leaf"
    :behind_leaf(target, _) if not is_on(target, paths[..1]) => "the target is another leaf"
    :behind_leaf(_, _) => "behind a leaf"
  }
}

fn is_on(distance: Int, paths: [(F64, F64)]) -> Bool {
  paths.any(((from, to)) => min(from, to) - 25.0 <= F64(distance) <= max(from, to) + 25.0)
}

fn run(trial: Trial, scene_count: Int) {
  var rng = random.new(1), outcomes = Map<Text, Int>(), total = 0s, longest = 0s
  var rig = Rig { driver: Rangefinder(), wind: Wind() }
  for _ in 0..scene_count {
    set_scene(edit rig.wind.device, trial.kind, edit rng)
    rig.wind.start(trial.weather)
    if trial.is_stale { rig.wind.device.wait(1m) }

    var again = copy rig
    (outcome, time) = rig.measure(trial.kind)
    outcomes.increment(outcome)
    total += time

    // A record is timed twice, in case the machine was busy with something else.
    if time > longest {
      longest = max(longest, min(time, again.measure(trial.kind).1))
    }
  }

  shots = (F64(rig.wind.device.shots) / F64(scene_count)).to_fixed(2)
  mean = total.micros() / scene_count
  Console.print(
    "{trial.name}: {shots} shots and {mean} µs a measurement, at most {longest.ms()} ms"
  )
  report.print_outcomes(outcomes)
}

fn main() {
  arguments = Env.args()
  scene_count = report.scene_count(usual: 10_000)
  for trial in Trial.all {
    if arguments.size <= 1 or arguments.any(name => name == trial.name) { run(trial, scene_count) }
  }
}
