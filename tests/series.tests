// Measures series on the simulator, using only what an importer can see.
import random
import rangefinder { Range, Rangefinder, Refusal, RoundCount, Series }
import ../helpers { glowing, is_near, leaf, wall }
import ../instrument { Beam, Instrument, Tone }
import ../simulator { Simulator, Surface }

// A simulator whose scene changes, or that restarts, once it has taken some number of shots.
type Changing {
  simulator: Simulator,
  scenes_after: Map<Int, List<Surface>> = Map(),
  restarts_after: Int? = none,
}

Changing is Instrument {
  fn laser_on(edit self) -> Instrument.laser_on {
    with Instrument = edit @simulator { Instrument.laser_on() }
  }

  fn laser_off(edit self) {
    with Instrument = edit @simulator { Instrument.laser_off() }
  }

  fn shoot(edit self, tone: Tone, beam: Beam) -> Instrument.shoot {
    if @scenes_after.get(@simulator.shots) is some(scene) { @simulator.scene = scene }
    if @restarts_after == @simulator.shots { @simulator.restart(60.0) }
    with Instrument = edit @simulator { Instrument.shoot(tone, beam) }
  }
}

type Site { driver: Rangefinder, device: Changing }

type Outcome = booked(Series) | refused(Refusal)

fn Site.new(take scene: List<Surface>, seed: Int = 0) -> Site {
  Site { driver: Rangefinder(), device: Changing { simulator: Simulator(scene, seed) } }
}

// Returns the outcome and the shots that it took, and checks that the laser is off afterward.
fn Site.series(edit self, round_count: RoundCount = 5, range: Range = Range {}) -> (Outcome, Int) {
  shots_before = @device.simulator.shots
  outcome = with Instrument = edit @device {
    Outcome.booked(@driver.measure_series(round_count, range)) catch refusal { :refused(refusal) }
  }

  if @device.simulator.is_laser_on { panic("the laser was left on") }
  (outcome, @device.simulator.shots - shots_before)
}

fn Site.measure(edit self, range: Range = Range {}) -> Int {
  with Instrument = edit @device { @driver.measure(range) }
}

fn booked(mean: Int, count: Int, spread: Int = 0) -> Outcome {
  :booked(Series { mean, count, spread })
}

fn clear() -> List<Surface> { [wall(42_000)] }

fn shaded() -> List<Surface> {
  [
    Surface { millimeters: 42_000.0, share: 0.98 },
    Surface { millimeters: 6_480.0, reflectance: 0.2, share: 0.02 },
  ]
}

test "a series shares its references with the next one, and with an ordinary measurement" {
  var site = Site(clear())
  expect site.series() == (booked(42_000, count: 5), 30)
  expect site.series() == (booked(42_000, count: 5), 25)
  expect site.measure() == 42_000 and site.device.simulator.shots == 30 + 25 + 5
}

test "a series can have from one round to twenty" {
  (count, shots) = each((1, 10), (20, 105))
  var site = Site(clear())
  expect site.series(count) == (booked(42_000, count), shots)
  expect RoundCount.of(0) is none and RoundCount.of(21) is none
}

test "the mean is to the nearest millimeter, and a half goes up" {
  var start = Site(clear())
  start.device.scenes_after = Map.of_pairs([(10, [wall(42_001)]), (20, clear())])
  var site = copy start
  for expected in [42_000, 42_001, 42_001, 42_000, 42_000, 42_000] {
    expect site.measure() == expected
  }

  site = copy start
  expect site.series(2) == (booked(42_001, count: 2, spread: 1), 15)
  site = copy start
  expect site.series(6) == (booked(42_000, count: 6, spread: 1), 35)
}

test "the spread is the largest distance less the smallest, in whatever order they came" {
  var site = Site([wall(42_003)])
  site.device.scenes_after = Map.of_pairs([(10, [wall(42_009)]), (15, [wall(41_998)])])
  site.device.scenes_after[20] = clear()
  expect site.series() == (booked(42_002, count: 5, spread: 11), 30)
}

test "refused rounds are skipped, and no extra round makes up for them" {
  var site = Site(clear())
  site.device.scenes_after = Map.of_pairs([(10, shaded()), (14, clear())])
  expect site.series() == (booked(42_000, count: 3), 24)
}

test "a refusal in the last round doesn't lose the distances before it" {
  var site = Site(clear())
  site.device.scenes_after[25] = shaded()
  expect site.series() == (booked(42_000, count: 4), 27)
}

test "if every round is refused, the reason is the last one's" {
  var site = Site(shaded())
  expect site.series() == (Outcome.refused(:leaf_in_beam), 12)

  site = Site(shaded())
  site.device.scenes_after[6] = []
  expect site.series(3) == (Outcome.refused(:too_faint), 7)
}

test "the range applies to every round" {
  var site = Site(clear())
  expect site.series(range: Range { farthest: 40_000 }) == (Outcome.refused(:too_far), 30)
}

test "a restart between two rounds takes new references" {
  var site = Site(clear())
  site.device.restarts_after = 15
  expect site.series() == (booked(42_000, count: 5), 35)
}

test "a round that's refused as drifting is skipped like any other" {
  var site = Site(clear())
  site.device.restarts_after = 1
  expect site.series() == (booked(42_000, count: 4), 26)
}

test "a fault at any shot ends the series, even if earlier rounds gave distances" {
  shots = each(0..30)
  var site = Site(clear())
  site.device.simulator.breaks_after = shots
  expect site.series() == (Outcome.refused(:instrument_fault), shots)
}

test "a bad reference ends the series at once" {
  var site = Site(clear())
  site.device.simulator.internal_strength = 200
  expect site.series() == (Outcome.refused(:bad_reference), 2)
}

test "it does so even if earlier rounds gave distances" {
  var site = Site(clear())
  _ = site.measure()
  site.device.simulator.internal_strength = 200
  site.device.restarts_after = 20
  expect site.series() == (Outcome.refused(:bad_reference), 12)
}

// Up to two surfaces, on an instrument that may slip, overheat, restart, break or need service.
fn any_site(edit rng: random.Rng) -> Site {
  scene = List.filled_by(rng.between(0, 2), _ => {
    glowing(rng.below(110_000), 50.0 * 1e4.pow(rng.float()))
  })

  var site = Site(scene, seed: rng.below(1_000_000))
  edit simulator = site.device.simulator
  if rng.chance(0.3) {
    simulator.slips[Tone.all[rng.below(8)]] = u16.wrap(rng.next())
  }

  if rng.chance(0.2) { simulator.millidegrees_per_shot = i32(rng.below(600)) }
  if rng.chance(0.2) { simulator.breaks_after = rng.below(100) }
  if rng.chance(0.2) { simulator.internal_strength = u16(rng.between(250, 450)) }
  if rng.chance(0.3) { site.device.restarts_after = rng.below(100) }
  site
}

test "one round gives the ordinary measurement's distance or refusal, in the same shots" (
  seed: u32,
) {
  var rng = random.new(seed), site = any_site(edit rng), ordinary = copy site
  range = Range { nearest: rng.below(20_000) }
  expected = booked(ordinary.measure(range), count: 1) catch refusal { :refused(refusal) }
  expect site.series(1, range) == (expected, ordinary.device.simulator.shots)
  expect site.driver == ordinary.driver
}

// Measures again and again, crosses out the refusals, and works out the mean.
fn Site.by_hand(edit self, round_count: Int, range: Range) -> Outcome {
  var distances = List<Int>(), refusals = List<Refusal>()
  for _ in 0..round_count {
    distances.push(@measure(range)) catch refusal { refusals.push(refusal) }
    if refusals.has(:instrument_fault) or refusals.has(:bad_reference) {
      distances.clear()
      break
    }

    distances.sort()
    if distances is [smallest, .., largest] and largest - smallest > 50 {
      return :refused(:leaf_in_beam)
    }
  }

  if distances.is_empty() { return :refused(refusals[refusals.size - 1]) }
  mean = (F64(distances.sum()) / F64(distances.size)).round().to_int() else panic("it's finite")
  booked(mean, distances.size, spread: distances[distances.size - 1] - distances[0])
}

test "a series gives what measuring by hand does, in the same shots" (
  seed: u32,
  round_count: RoundCount,
) {
  var rng = random.new(seed), site = any_site(edit rng)
  range = Range { nearest: rng.below(20_000) }

  // The beam misses everything for a while.
  site.device.scenes_after[rng.below(40)] = []
  site.device.scenes_after[rng.below(80)] = site.device.simulator.scene

  // Something much nearer may take the beam.
  if rng.chance(0.3) {
    site.device.scenes_after[rng.below(80)] = [wall(rng.below(20_000))]
  }

  var ordinary = copy site
  expected = ordinary.by_hand(round_count, range)
  expect site.series(round_count, range) == (expected, ordinary.device.simulator.shots)
  expect site.driver == ordinary.driver
}

// The leaf takes the whole beam for the last of the rounds, and its echo is as strong as the
// wall's. That's 1,000 for strong rounds of five shots, or 300 for weak ones of seven.
fn hidden_at_last(gap: Int, round_count: RoundCount, strength: F64 = 1_000.0) -> Outcome {
  var site = Site([glowing(42_000, strength)]), earlier = copy site
  (_, shots) = earlier.series(round_count - 1)
  site.device.scenes_after[shots] = [glowing(42_000 - gap, strength)]
  site.series(round_count).0
}

test "a leaf that hides the wall for some rounds isn't averaged with it" {
  var site = Site(clear())
  site.device.scenes_after[15] = [wall(6_480, reflectance: 0.2)]
  expect site.series() == (Outcome.refused(:leaf_in_beam), 21)
}

test "a range that leaves that leaf out gives the wall" {
  var site = Site(clear())
  site.device.scenes_after[15] = [wall(6_480, reflectance: 0.2)]
  expect site.series(range: Range { nearest: 20_000 }) == (booked(42_000, count: 2), 31)
}

test "rounds on three surfaces aren't averaged, though their mean is on one" {
  var site = Site(clear())
  site.device.scenes_after = Map.of_pairs([(10, [wall(36_000)]), (15, [wall(30_000)])])
  var narrowed = copy site
  expect site.series(3) == (Outcome.refused(:leaf_in_beam), 15)
  expect narrowed.series(3, Range { nearest: 40_000 }) == (booked(42_000, count: 1), 20)
}

test "any two rounds that are over 50 mm apart end it, though each is near the one before" {
  var site = Site(clear())
  site.device.scenes_after = Map.of_pairs([(10, [wall(42_026)]), (15, clear())])
  site.device.scenes_after[20] = [wall(41_975)]
  expect site.series(20) == (Outcome.refused(:leaf_in_beam), 25)
}

test "one round in twenty may be 50 mm from the others, and no more" {
  (last, expected) = each(
    (41_950, booked(41_998, count: 20, spread: 50)),
    (41_949, Outcome.refused(:leaf_in_beam)),
    (41_700, Outcome.refused(:leaf_in_beam)),
  )

  var site = Site(clear())
  site.device.scenes_after[100] = [wall(last)]
  expect site.series(20) == (expected, 105)
}

test "no gap between a wall and a leaf that hides it for a round gives a blend" {
  (round_count, strength) = (each(2, 5, 20), each(300.0, 1_000.0))
  for gap in 0..1_000 {
    outcome = hidden_at_last(gap, round_count, strength)
    expect outcome == :refused(:leaf_in_beam)
      or outcome is :booked(series) and is_on_either(series.mean, 42_000, 42_000 - gap)
  }
}

fn is_on_either(distance: Int, target: Int, near: Int) -> Bool {
  is_near(distance, target, 25) or is_near(distance, near, 25)
}

test "a mean within 15 mm of a strong round is given, if the spread is at most 50 mm" {
  expect hidden_at_last(30, round_count: 2) == booked(41_985, count: 2, spread: 30)
  expect hidden_at_last(32, round_count: 2) == :refused(:leaf_in_beam)
  expect hidden_at_last(45, round_count: 3) == booked(41_985, count: 3, spread: 45)
  expect hidden_at_last(48, round_count: 3) == :refused(:leaf_in_beam)
  expect hidden_at_last(each(300, 320), round_count: 20) == :refused(:leaf_in_beam)
}

test "a mean has to be within 5 mm of a weak round" {
  expect hidden_at_last(10, round_count: 2, strength: 300.0) == booked(41_995, count: 2, spread: 10)
  expect hidden_at_last(12, round_count: 2, strength: 300.0) == :refused(:leaf_in_beam)
}

test "a leaf that blows in and out at any shot never gives a blend" {
  var rng = random.new(1), given = 0
  for seed in 0..10_000 {
    target = rng.between(30_000, 90_000)
    near = target - (30_000.0.pow(rng.float()).to_int() else panic("it's finite"))
    open = glowing(target, 100.0 * 100.0.pow(rng.float()))
    hiding = leaf(near, open, ratio: 30.0.pow(2.0 * rng.float() - 1.0))
    var site = Site([open], seed)
    if rng.chance(0.3) { site.device.simulator.internal_strength = 360 }
    for _ in 0..4 {
      share = (2.0 * rng.float() - 0.5).clamp(0.0, 1.0)
      scene: List<Surface> = [Surface { ..open, share: 1.0 - share }, Surface { ..hiding, share }]
      site.device.scenes_after[rng.below(60)] = scene
    }

    :booked(series) = site.series(rng.between(2, 10)).0 else continue
    expect is_on_either(series.mean, target, near)
    given += 1
  }

  expect given >= 5_000
}

test "a frequency that slips in every round never puts the mean over 25 mm out" {
  (tone, strength) = (each(Tone.all), each(300.0, 1_000.0))
  for slip in 0..65_536 by 100 {
    var site = Site([glowing(42_000, strength)], seed: slip)
    site.device.simulator.slips[tone] = u16(slip)
    var ordinary = copy site
    outcome = site.series().0
    expect outcome == ordinary.by_hand(5, Range {})
    expect outcome is :refused(_) or outcome is :booked(series) and is_near(series.mean, 42_000, 25)
  }
}
