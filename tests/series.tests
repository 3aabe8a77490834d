// Measures series on the simulator, using only what an importer can see.
import random
import rangefinder { Range, Refusal, RoundCount, Series }
import ../helpers { Outcome, Rig, glowing, is_near, leaf, outcome_of, shaded, wall }
import ../instrument { Tone }
import ../simulator { Surface }

fn booked(mean: Int, count: Int, spread: Int = 0) -> Series { Series { mean, count, spread } }

fn clear() -> List<Surface> { [wall(42_000)] }

test "a series shares its references with the next one, and with an ordinary measurement" {
  var rig = Rig(clear())
  expect rig.measure_series(5) == booked(42_000, count: 5) and rig.last_shots == 30
  expect rig.measure_series(5) == booked(42_000, count: 5) and rig.last_shots == 25
  expect rig.measure() == 42_000 and rig.simulator.shots == 30 + 25 + 5
}

test "a series takes new references if they go stale before its last round" {
  (pause, shots) = each((29_500ms, 30), (29s, 25))
  var rig = Rig(clear())
  _ = rig.measure()
  rig.simulator.wait(pause)
  expect rig.measure_series(5) == booked(42_000, count: 5) and rig.last_shots == shots
}

test "a series uses the references that were taken past a leaf" {
  var rig = Rig(shaded())
  expect rig.measure_past_leaf() == :behind_leaf(42_000, 6_480) and rig.last_shots == 18
  rig.simulator.scene = clear()
  expect rig.measure_series(5) == booked(42_000, count: 5) and rig.last_shots == 25
}

test "a series can have from one round to twenty" {
  (count, shots) = each((1, 10), (20, 105))
  var rig = Rig(clear())
  expect rig.measure_series(count) == booked(42_000, count) and rig.last_shots == shots
  expect RoundCount.of(0) is none and RoundCount.of(21) is none
}

test "the mean is to the nearest millimeter, and a half goes up" {
  var start = Rig(clear())
  start.scenes_after = Map.of_pairs([(10, [wall(42_001)]), (20, clear())])
  var rig = copy start
  for expected in [42_000, 42_001, 42_001, 42_000, 42_000, 42_000] {
    expect rig.measure() == expected
  }

  rig = copy start
  expect rig.measure_series(2) == booked(42_001, count: 2, spread: 1) and rig.last_shots == 15
  rig = copy start
  expect rig.measure_series(6) == booked(42_000, count: 6, spread: 1) and rig.last_shots == 35
}

test "the spread is the largest distance less the smallest, in whatever order they came" {
  var rig = Rig([wall(42_003)])
  rig.scenes_after = Map.of_pairs([(10, [wall(42_009)]), (15, [wall(41_998)])])
  rig.scenes_after[20] = clear()
  expect rig.measure_series(5) == booked(42_002, count: 5, spread: 11) and rig.last_shots == 30
}

test "refused rounds are skipped, and no extra round makes up for them" {
  var rig = Rig(clear())
  rig.scenes_after = Map.of_pairs([(10, shaded()), (14, clear())])
  expect rig.measure_series(5) == booked(42_000, count: 3) and rig.last_shots == 24
}

test "a refusal in the last round doesn't lose the distances before it" {
  var rig = Rig(clear())
  rig.scenes_after[25] = shaded()
  expect rig.measure_series(5) == booked(42_000, count: 4) and rig.last_shots == 27
}

test "if every round is refused, the reason is the last one's" {
  var rig = Rig(shaded())
  expect rig.measure_series(5) fails :leaf_in_beam
  expect rig.last_shots == 12

  rig = Rig(shaded())
  rig.scenes_after[6] = []
  expect rig.measure_series(3) fails :too_faint
  expect rig.last_shots == 7
}

test "a series on a prism at arm's length is too bright" {
  var rig = Rig([wall(600, reflectance: 500.0)])
  expect rig.measure_series(3) fails :too_bright
  expect rig.last_shots == 6
}

test "the range applies to every round" {
  var rig = Rig(clear())
  expect rig.measure_series(5, Range { farthest: 40_000 }) fails :too_far
  expect rig.last_shots == 30
}

test "a restart between two rounds takes new references" {
  var rig = Rig(clear())
  rig.restarts_after = 15
  expect rig.measure_series(5) == booked(42_000, count: 5) and rig.last_shots == 35
}

test "a round that's refused as drifting is skipped like any other" {
  var rig = Rig(clear())
  rig.restarts_after = 1
  expect rig.measure_series(5) == booked(42_000, count: 4) and rig.last_shots == 26
}

test "a fault at any shot ends the series, even if earlier rounds gave distances" {
  shots = each(0..30)
  var rig = Rig(clear())
  rig.simulator.breaks_after = shots
  expect rig.measure_series(5) fails :instrument_fault
  expect rig.last_shots == shots
}

test "a bad reference ends the series at once" {
  var rig = Rig(clear())
  rig.simulator.internal_strength = 200
  expect rig.measure_series(5) fails :bad_reference
  expect rig.last_shots == 2
}

test "a bad reference ends the series, even if earlier rounds gave distances" {
  var rig = Rig(clear())
  _ = rig.measure()
  rig.simulator.internal_strength = 200
  rig.restarts_after = 20
  expect rig.measure_series(5) fails :bad_reference
  expect rig.last_shots == 12
}

// Up to two surfaces, on an instrument that may slip, overheat, restart, break or need service.
fn any_rig(edit rng: random.Rng) -> Rig {
  scene = List.filled_by(rng.between(0, 2), _ => {
    glowing(rng.below(110_000), 50.0 * 1e4.pow(rng.float()))
  })

  var rig = Rig(scene, seed: rng.below(1_000_000))
  edit simulator = rig.simulator
  if rng.chance(0.3) {
    simulator.slips[Tone.all[rng.below(8)]] = u16.wrap(rng.next())
  }

  if rng.chance(0.2) { simulator.millidegrees_per_shot = i32(rng.below(600)) }
  if rng.chance(0.2) { simulator.breaks_after = rng.below(100) }
  if rng.chance(0.2) { simulator.internal_strength = u16(rng.between(250, 450)) }
  if rng.chance(0.3) { rig.restarts_after = rng.below(100) }
  rig
}

test "one round gives the ordinary measurement's distance or refusal, in the same shots" (
  seed: u32,
) {
  var rng = random.new(seed), rig = any_rig(edit rng), ordinary = copy rig
  range = Range { nearest: rng.below(20_000) }
  expected = outcome_of(() => booked(ordinary.measure(range), count: 1))
  expect outcome_of(() => rig.measure_series(1, range)) == expected
  expect rig.last_shots == ordinary.simulator.shots and rig.driver == ordinary.driver
}

// Measures again and again, crosses out the refusals, and works out the mean.
fn by_hand(edit rig: Rig, round_count: Int, range: Range) -> Outcome<Series> {
  var distances = List<Int>(), refusals = List<Refusal>()
  for _ in 0..round_count {
    distances.push(rig.measure(range)) catch refusal { refusals.push(refusal) }
    if refusals.has(:instrument_fault) or refusals.has(:bad_reference) {
      distances.clear()
      break
    }

    distances.sort()
    if distances is [smallest, .., largest] and largest - smallest > 50 {
      return :refused(:leaf_in_beam)
    }
  }

  if distances.is_empty() { return :refused(refusals[refusals.size - 1]) }
  mean = (F64(distances.sum()) / F64(distances.size)).round().to_int() else panic("it's finite")
  :gave(booked(mean, distances.size, spread: distances[distances.size - 1] - distances[0]))
}

test "a series gives what measuring by hand does, in the same shots" (
  seed: u32,
  round_count: RoundCount,
) {
  var rng = random.new(seed), rig = any_rig(edit rng)
  range = Range { nearest: rng.below(20_000) }

  // The beam misses everything for a while.
  rig.scenes_after[rng.below(40)] = []
  rig.scenes_after[rng.below(80)] = rig.simulator.scene

  // Something much nearer may take the beam.
  if rng.chance(0.3) { rig.scenes_after[rng.below(80)] = [wall(rng.below(20_000))] }

  var ordinary = copy rig
  expected = by_hand(edit ordinary, round_count, range)
  expect outcome_of(() => rig.measure_series(round_count, range)) == expected
  expect rig.last_shots == ordinary.simulator.shots and rig.driver == ordinary.driver
}

// The leaf takes the whole beam for the last of the rounds, and its echo is as strong as the
// wall's. That's 1,000 for strong rounds of five shots, or 300 for weak ones of seven.
fn hidden_at_last(gap: Int, round_count: RoundCount, strength: F64 = 1_000.0) -> Series {
  var rig = Rig([glowing(42_000, strength)]), earlier = copy rig
  _ = earlier.measure_series(round_count - 1)
  rig.scenes_after[earlier.last_shots] = [glowing(42_000 - gap, strength)]
  rig.measure_series(round_count)
}

test "a leaf that hides the wall for some rounds isn't averaged with it" {
  var rig = Rig(clear())
  rig.scenes_after[15] = [wall(6_480, reflectance: 0.2)]
  expect rig.measure_series(5) fails :leaf_in_beam
  expect rig.last_shots == 21
}

test "a series gives the wall if the range leaves out a leaf that hides it for some rounds" {
  var rig = Rig(clear())
  rig.scenes_after[15] = [wall(6_480, reflectance: 0.2)]
  expect rig.measure_series(5, Range { nearest: 20_000 }) == booked(42_000, count: 2)
    and rig.last_shots == 31
}

test "rounds on three surfaces aren't averaged, though their mean is on one" {
  var rig = Rig(clear())
  rig.scenes_after = Map.of_pairs([(10, [wall(36_000)]), (15, [wall(30_000)])])
  var narrowed = copy rig
  expect rig.measure_series(3) fails :leaf_in_beam
  expect rig.last_shots == 15
  expect narrowed.measure_series(3, Range { nearest: 40_000 }) == booked(42_000, count: 1)
    and narrowed.last_shots == 20
}

test "any two rounds that are over 50 mm apart end the series, though each is near the one before" {
  var rig = Rig(clear())
  rig.scenes_after = Map.of_pairs([(10, [wall(42_026)]), (15, clear())])
  rig.scenes_after[20] = [wall(41_975)]
  expect rig.measure_series(20) fails :leaf_in_beam
  expect rig.last_shots == 25
}

test "one round in twenty may be 50 mm from the others, and no more" {
  (last, expected): (Int, Outcome<Series>) = each(
    (41_950, :gave(booked(41_998, count: 20, spread: 50))),
    (41_949, :refused(:leaf_in_beam)),
    (41_700, :refused(:leaf_in_beam)),
  )

  var rig = Rig(clear())
  rig.scenes_after[100] = [wall(last)]
  expect outcome_of(() => rig.measure_series(20)) == expected and rig.last_shots == 105
}

test "no gap between a wall and a leaf that hides it for a round gives a blend" {
  (round_count, strength) = (each(2, 5, 20), each(300.0, 1_000.0))
  for gap in 0..1_000 {
    outcome = outcome_of(() => hidden_at_last(gap, round_count, strength))
    expect outcome == :refused(:leaf_in_beam)
      or outcome is :gave(series) and is_on_either(series.mean, 42_000, 42_000 - gap)
  }
}

fn is_on_either(distance: Int, target: Int, near: Int) -> Bool {
  is_near(distance, target, 25) or is_near(distance, near, 25)
}

test "a mean within 15 mm of a strong round is given, if the spread is at most 50 mm" {
  expect hidden_at_last(30, round_count: 2) == booked(41_985, count: 2, spread: 30)
  expect hidden_at_last(32, round_count: 2) fails :leaf_in_beam
  expect hidden_at_last(45, round_count: 3) == booked(41_985, count: 3, spread: 45)
  expect hidden_at_last(48, round_count: 3) fails :leaf_in_beam
  expect hidden_at_last(each(300, 320), round_count: 20) fails :leaf_in_beam
}

test "a mean has to be within 5 mm of a weak round" {
  expect hidden_at_last(10, round_count: 2, strength: 300.0) == booked(41_995, count: 2, spread: 10)
  expect hidden_at_last(12, round_count: 2, strength: 300.0) fails :leaf_in_beam
}

test "a leaf that blows in and out at any shot never gives a blend" {
  var rng = random.new(1), given = 0
  for seed in 0..10_000 {
    target = rng.between(30_000, 90_000)
    near = target - (30_000.0.pow(rng.float()).to_int() else panic("it's finite"))
    open = glowing(target, 100.0 * 100.0.pow(rng.float()))
    hiding = leaf(near, open, ratio: 30.0.pow(2.0 * rng.float() - 1.0))
    var rig = Rig([open], seed)
    if rng.chance(0.3) { rig.simulator.internal_strength = 360 }
    for _ in 0..4 {
      share = (2.0 * rng.float() - 0.5).clamp(0.0, 1.0)
      scene: List<Surface> = [Surface { ..open, share: 1.0 - share }, Surface { ..hiding, share }]
      rig.scenes_after[rng.below(60)] = scene
    }

    series = rig.measure_series(rng.between(2, 10)) catch _ { continue }
    expect is_on_either(series.mean, target, near)
    given += 1
  }

  expect given >= 5_000
}

test "a frequency that slips in every round never puts the mean over 25 mm out" {
  (tone, strength) = (each(Tone.all), each(300.0, 1_000.0))
  for slip in 0..65_536 by 100 {
    var rig = Rig([glowing(42_000, strength)], seed: slip)
    rig.simulator.slips[tone] = u16(slip)
    var ordinary = copy rig
    outcome = outcome_of(() => rig.measure_series(5))
    expect outcome == by_hand(edit ordinary, 5, Range {})
    expect outcome is :refused(_) or outcome is :gave(series) and is_near(series.mean, 42_000, 25)
  }
}
