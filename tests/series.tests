// Measures series on the simulator, using only what an importer can see.
import random
import rangefinder { Range, Rangefinder, Refusal, RoundCount, Series }
import ../helpers { glowing, wall }
import ../instrument { Beam, Instrument, Tone }
import ../simulator { Simulator, Surface }

// A simulator whose scene changes, or that restarts, once it has taken some number of shots.
type Changing {
  simulator: Simulator,
  scenes_after: Map<Int, List<Surface>> = Map(),
  restarts_after: Int? = none,
}

Changing is Instrument {
  fn laser_on(edit self) -> Instrument.laser_on {
    with Instrument = edit @simulator { Instrument.laser_on() }
  }

  fn laser_off(edit self) {
    with Instrument = edit @simulator { Instrument.laser_off() }
  }

  fn shoot(edit self, tone: Tone, beam: Beam) -> Instrument.shoot {
    if @scenes_after.get(@simulator.shots) is some(scene) { @simulator.scene = scene }
    if @restarts_after == @simulator.shots { @simulator.restart(60.0) }
    with Instrument = edit @simulator { Instrument.shoot(tone, beam) }
  }
}

type Site { driver: Rangefinder, device: Changing }

type Outcome = booked(Series) | refused(Refusal)

fn Site.new(take scene: List<Surface>, seed: Int = 0) -> Site {
  Site { driver: Rangefinder(), device: Changing { simulator: Simulator(scene, seed) } }
}

// Returns the outcome and the shots that it took, and checks that the laser is off afterward.
fn Site.series(edit self, round_count: RoundCount = 5, range: Range = Range {}) -> (Outcome, Int) {
  shots_before = @device.simulator.shots
  outcome = with Instrument = edit @device {
    Outcome.booked(@driver.measure_series(round_count, range)) catch refusal { :refused(refusal) }
  }

  if @device.simulator.is_laser_on { panic("the laser was left on") }
  (outcome, @device.simulator.shots - shots_before)
}

fn Site.measure(edit self, range: Range = Range {}) -> Int {
  with Instrument = edit @device { @driver.measure(range) }
}

fn booked(mean: Int, count: Int, spread: Int = 0) -> Outcome {
  :booked(Series { mean, count, spread })
}

fn clear() -> List<Surface> { [wall(42_000)] }

fn shaded() -> List<Surface> {
  [
    Surface { millimeters: 42_000.0, share: 0.98 },
    Surface { millimeters: 6_480.0, reflectance: 0.2, share: 0.02 },
  ]
}

test "a series shares its references with the next one, and with an ordinary measurement" {
  var site = Site(clear())
  expect site.series() == (booked(42_000, count: 5), 30)
  expect site.series() == (booked(42_000, count: 5), 25)
  expect site.measure() == 42_000 and site.device.simulator.shots == 30 + 25 + 5
}

test "a series can have from one round to twenty" {
  (count, shots) = each((1, 10), (20, 105))
  var site = Site(clear())
  expect site.series(count) == (booked(42_000, count), shots)
  expect RoundCount.of(0) is none and RoundCount.of(21) is none
}

test "the mean is to the nearest millimeter, and a half goes up" {
  start = Site([Surface { millimeters: 80_000.5 }])
  var site = copy start
  for expected in [80_000, 80_001, 80_001, 80_000, 80_000, 80_000] {
    expect site.measure() == expected
  }

  site = copy start
  expect site.series(2) == (booked(80_001, count: 2, spread: 1), 18)
  site = copy start
  expect site.series(6) == (booked(80_000, count: 6, spread: 1), 42)
}

test "the spread is the largest distance less the smallest, in whatever order they came" {
  var site = Site([wall(42_003)])
  site.device.scenes_after = Map.of_pairs([(10, [wall(42_009)]), (15, [wall(41_998)])])
  site.device.scenes_after[20] = clear()
  expect site.series() == (booked(42_002, count: 5, spread: 11), 30)
}

test "refused rounds are skipped, and no extra round makes up for them" {
  var site = Site(clear())
  site.device.scenes_after = Map.of_pairs([(10, shaded()), (14, clear())])
  expect site.series() == (booked(42_000, count: 3), 24)
}

test "a refusal in the last round doesn't lose the distances before it" {
  var site = Site(clear())
  site.device.scenes_after[25] = shaded()
  expect site.series() == (booked(42_000, count: 4), 27)
}

test "if every round is refused, the reason is the last one's" {
  var site = Site(shaded())
  expect site.series() == (Outcome.refused(:leaf_in_beam), 12)

  site = Site(shaded())
  site.device.scenes_after[6] = []
  expect site.series(3) == (Outcome.refused(:too_faint), 7)
}

test "the range applies to every round" {
  var site = Site(clear())
  expect site.series(range: Range { farthest: 40_000 }) == (Outcome.refused(:too_far), 30)
}

test "a restart between two rounds takes new references" {
  var site = Site(clear())
  site.device.restarts_after = 15
  expect site.series() == (booked(42_000, count: 5), 35)
}

test "a round that's refused as drifting is skipped like any other" {
  var site = Site(clear())
  site.device.restarts_after = 1
  expect site.series() == (booked(42_000, count: 4), 26)
}

test "a fault at any shot ends the series, even if earlier rounds gave distances" {
  shots = each(0..30)
  var site = Site(clear())
  site.device.simulator.breaks_after = shots
  expect site.series() == (Outcome.refused(:instrument_fault), shots)
}

test "a bad reference ends the series at once" {
  var site = Site(clear())
  site.device.simulator.internal_strength = 200
  expect site.series() == (Outcome.refused(:bad_reference), 2)
}

test "it does so even if earlier rounds gave distances" {
  var site = Site(clear())
  _ = site.measure()
  site.device.simulator.internal_strength = 200
  site.device.restarts_after = 20
  expect site.series() == (Outcome.refused(:bad_reference), 12)
}

// Up to two surfaces, on an instrument that may slip, overheat, restart, break or need service.
fn any_site(edit rng: random.Rng) -> Site {
  scene = List.filled_by(rng.between(0, 2), _ => {
    glowing(rng.below(110_000), 50.0 * 1e4.pow(rng.float()))
  })

  var site = Site(scene, seed: rng.below(1_000_000))
  edit simulator = site.device.simulator
  if rng.chance(0.3) {
    simulator.slips[Tone.all[rng.below(8)]] = u16.wrap(rng.next())
  }

  if rng.chance(0.2) { simulator.millidegrees_per_shot = i32(rng.below(600)) }
  if rng.chance(0.2) { simulator.breaks_after = rng.below(100) }
  if rng.chance(0.2) { simulator.internal_strength = u16(rng.between(250, 450)) }
  if rng.chance(0.3) { site.device.restarts_after = rng.below(100) }
  site
}

test "one round gives the ordinary measurement's distance or refusal, in the same shots" (
  seed: u32,
) {
  var rng = random.new(seed), site = any_site(edit rng), ordinary = copy site
  range = Range { nearest: rng.below(20_000) }
  expected = booked(ordinary.measure(range), count: 1) catch refusal { :refused(refusal) }
  expect site.series(1, range) == (expected, ordinary.device.simulator.shots)
  expect site.driver == ordinary.driver
}

// Measures again and again, crosses out the refusals, and works out the mean.
fn Site.by_hand(edit self, round_count: Int, range: Range) -> Outcome {
  var distances = List<Int>(), refusals = List<Refusal>()
  for _ in 0..round_count {
    distances.push(@measure(range)) catch refusal { refusals.push(refusal) }
    if refusals.has(:instrument_fault) or refusals.has(:bad_reference) {
      distances.clear()
      break
    }
  }

  if distances.is_empty() { return :refused(refusals[refusals.size - 1]) }
  distances.sort()
  mean = (F64(distances.sum()) / F64(distances.size)).round().to_int() else panic("it's finite")
  booked(mean, distances.size, spread: distances[distances.size - 1] - distances[0])
}

test "a series gives what measuring by hand does, in the same shots" (
  seed: u32,
  round_count: RoundCount,
) {
  var rng = random.new(seed), site = any_site(edit rng)
  range = Range { nearest: rng.below(20_000) }

  // The beam misses everything for a while.
  site.device.scenes_after[rng.below(40)] = []
  site.device.scenes_after[rng.below(80)] = site.device.simulator.scene

  var ordinary = copy site
  expected = ordinary.by_hand(round_count, range)
  expect site.series(round_count, range) == (expected, ordinary.device.simulator.shots)
  expect site.driver == ordinary.driver
}
