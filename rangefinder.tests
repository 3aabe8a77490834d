import sim
import tasks
import ./helpers { Rig, glowing, is_near, leaf, wall }
import ./simulator { Surface }

// At the very last millimeter, noise decides whether the wall is in range.
type Inside = Int where 0 <= it < 100_000

test "a clear wall is measured to within a millimeter" (distance: Inside, seed: u16) {
  var rig = Rig([wall(distance, reflectance: 1.5)], seed)
  expect is_near(rig.measure(), distance, 1)
}

test "a wall takes ten shots at first, and five while the references last" {
  var rig = Rig([wall(42_000)])
  expect is_near(rig.measure(), 42_000, 1) and rig.last_shots == 10
  rig.simulator.wait(29s)
  expect is_near(rig.measure(), 42_000, 1) and rig.last_shots == 5
}

test "a weak echo takes thirteen shots at first, and seven while the references last" {
  var rig = Rig([glowing(95_000, each(250.0, 400.0))], seed: each(0..20))
  expect is_near(rig.measure(), 95_000, 2) and rig.last_shots == 13
  expect is_near(rig.measure(), 95_000, 2) and rig.last_shots == 7
}

test "a wall at 80 m is weak, so it takes thirteen shots and then seven" {
  var rig = Rig([wall(80_000)])
  expect is_near(rig.measure(), 80_000, 2) and rig.last_shots == 13
  expect is_near(rig.measure(), 80_000, 2) and rig.last_shots == 7
}

test "a weak reference takes thirteen shots at first, and seven while the references last" {
  var rig = Rig([wall(42_000)], seed: each(0..20))
  rig.simulator.internal_strength = 500
  expect is_near(rig.measure(), 42_000, 1) and rig.last_shots == 13
  expect is_near(rig.measure(), 42_000, 1) and rig.last_shots == 7
}

test "a stale reference is measured again, and the new one is kept" {
  var rig = Rig([wall(42_000)])
  _ = rig.measure()
  match each(0..4) {
    0 => rig.simulator.wait(31s)
    1 => rig.simulator.wait(15m)
    2 => rig.simulator.millidegrees += 600
    else => rig.simulator.millidegrees -= 30_000
  }

  expect is_near(rig.measure(), 42_000, 1) and rig.last_shots == 10
  expect is_near(rig.measure(), 42_000, 1) and rig.last_shots == 5
}

test "a reference that goes stale before its tone is read again is measured again" {
  var rig = Rig([wall(80_000)])
  expect rig.measure() == 80_000 and rig.last_shots == 13
  rig.simulator.wait(29_700ms)
  expect rig.measure() == 80_000 and rig.last_shots == 8
  expect rig.last_aims.last() == (Tone.mhz_1, instrument.Beam.internal)
}

test "a restart makes every reference stale, though the clock and the thermometer don't show it" {
  var rig = Rig([wall(42_000)])
  _ = rig.measure()
  rig.simulator.restart(60.0)
  expect is_near(rig.measure(), 42_000, 1) and rig.last_shots == 10
  expect is_near(rig.measure(), 42_000, 1) and rig.last_shots == 5
}

type Event = sight | sleep(u16) | restart(i16)

test "no run of sights, sleeps and restarts moves a wall" (events: List<Event>, seed: u16) {
  var rig = Rig([wall(42_000)], seed)
  for event in events {
    match event {
      :sight => expect is_near(rig.measure(), 42_000, 1)
      :sleep(ms) => rig.simulator.wait(Int(ms) * 1ms)
      :restart(delay_change) => rig.simulator.restart(F64(delay_change))
    }
  }
}

test "a reference that's stale as soon as it's taken isn't used" {
  var rig = Rig([wall(42_000)])
  rig.simulator.millidegrees_per_shot = 501
  expect rig.measure() fails :drifting
  expect rig.last_shots == 2

  // It's kept, since it's fresh for the next echo if the temperature holds.
  rig.simulator.millidegrees_per_shot = 0
  expect is_near(rig.measure(), 42_000, 1) and rig.last_shots == 9
}

test "a saturated or dark reference is refused, and isn't kept" {
  var rig = Rig([wall(42_000)])
  rig.simulator.internal_strength = each(u16(0), 80, 245, 4_200)
  expect rig.measure() fails :bad_reference
  rig.simulator.internal_strength = 3_000
  expect is_near(rig.measure(), 42_000, 1) and rig.last_shots == 10
}

test "a reference that's only too faint at the finest main tone is refused" {
  var rig = Rig([wall(42_000)])
  rig.simulator.internal_strength = 300
  expect rig.measure() fails :bad_reference
  expect rig.last_shots == 10
}

test "the sky is refused after one shot" {
  var rig = Rig([])
  expect rig.measure() fails :too_faint
  expect rig.last_shots == 1
}

test "a prism at arm's length is too bright" {
  var rig = Rig([wall(600, reflectance: 500.0)])
  expect rig.measure() fails :too_bright
}

test "a surface outside the range is refused" {
  var rig = Rig([wall(42_000)])
  expect rig.measure(Range { nearest: 42_002 }) fails :too_near
  expect rig.measure(Range { farthest: 41_998 }) fails :too_far
  rig.simulator.scene = [wall(each(100_002, 119_000), reflectance: 10.0)]
  expect rig.measure() fails :too_far
}

test "a range includes both of its ends, and nothing past them" {
  var rig = Rig([wall(42_000, reflectance: 1.0)])
  expect rig.measure(Range { nearest: 42_000, farthest: 42_000 }) == 42_000
  expect rig.measure(Range { nearest: 42_001 }) fails :too_near
  expect rig.measure(Range { farthest: 41_999 }) fails :too_far
}

test "the default range is from 0 to 100 m" {
  var rig = Rig([glowing(0, 3_000.0)])
  expect rig.measure() == 0
  rig.simulator.scene = [glowing(100_000, 3_000.0)]
  expect rig.measure() == 100_000
  rig.simulator.scene = [glowing(100_001, 3_000.0)]
  expect rig.measure() fails :too_far
}

test "an echo that's only too faint at the finest main tone is refused as faint" {
  var rig = Rig([glowing(42_000, 115.0)])
  expect rig.measure() fails :too_faint
  expect rig.last_shots == 10
}

test "a fault at any shot is reported, and the next measurement works" {
  var rig = Rig([wall(42_000)])
  rig.simulator.breaks_after = each(0..10)
  expect rig.measure() fails :instrument_fault
  rig.simulator.breaks_after = none
  expect is_near(rig.measure(), 42_000, 1)
}

// Reports whether the laser is lit, and panics if it's asked to shoot.
shared type Panicky { is_lit: Bool = false }

Panicky is Instrument {
  fn laser_on(edit self) -> Instrument.laser_on {
    @is_lit = true
    :ready
  }

  fn laser_off(edit self) { @is_lit = false }

  fn shoot(self, _tone: Tone, _beam: instrument.Beam) -> Instrument.shoot { panic("a bug") }
}

// This is the only kind of panic that's covered. If the provider ends with the task, or a panic or
// a signal ends the program, the laser stays on.
test "the laser is off after a panic only if the provider outlives the task, as this one does"
    with Instrument = Panicky {} {
  sim.allow_panics(1)
  way = each(0..3)
  expect tasks.isolated(() => {
    var driver = Rangefinder()
    match way {
      0 => _ = driver.measure()
      1 => _ = driver.measure_past_leaf()
      else => _ = driver.measure_series(5)
    }
  }) fails tasks.StopReport { .. }

  expect Instrument.laser_on called
  expect not Instrument.is_lit
}

test "a frequency that slips is outvoted by added ones" (distance: Inside, slip: u16, seed: u16) {
  var rig = Rig([wall(distance, reflectance: 1.5)], seed)
  rig.simulator.slips[each(Tone.all)] = slip
  found = rig.measure() catch :too_far {
    if distance + 25 <= max_range { panic("it's too far inside the range for a slip to hide it") }
    return
  }

  expect is_near(found, distance, 25)
}

// The proof of accuracy stops at 119,999 mm.
test "a slip doesn't bring a wall at the very end of the search into range" (slip: u16, seed: u16) {
  millimeters = each(119_999.5, 120_000.0)
  var rig = Rig([Surface { millimeters, reflectance: each(0.4, 10.0) }], seed)
  rig.simulator.slips[each(Tone.all)] = slip
  expect rig.measure() fails _
}

test "a slip too small to notice can move a wall out of range" {
  var rig = Rig([wall(99_998, reflectance: 1.5)], 3_000)
  rig.simulator.slips[:mhz_678] = 1_500  // This is 5 mm.
  expect rig.measure() fails :too_far

  // One of 9 mm is noticed, and outvoted.
  rig.simulator.scene = [wall(99_992, reflectance: 1.5)]
  rig.simulator.slips[:mhz_678] = 2_728
  expect is_near(rig.measure(), 99_992, 1)
}

test "a slip takes one more tone to outvote, and 1.2 MHz again" {
  var rig = Rig([wall(42_000)])
  rig.simulator.slips[each(Tone.mhz_1, :mhz_678)] = 20_000
  expect rig.measure() == 42_000 and rig.last_shots == 13
  expect is_near(rig.measure(), 42_000, 1) and rig.last_shots == 7
}

test "a still wall isn't taken to have changed if noise saturates 1.2 MHz when it's read again" {
  var retried = 0
  for seed in 0..200 {
    var rig = Rig([glowing(42_000, 4_095.0)], seed)
    rig.simulator.slips[:mhz_678] = 20_000
    expect rig.measure() == 42_000
    if rig.last_shots == 14 { retried += 1 }
  }

  expect retried >= 30
}

test "two slips are refused" {
  var rig = Rig([wall(42_000)])
  rig.simulator.slips = Map.of_pairs([(Tone.mhz_10, u16(21_000)), (Tone.mhz_678, u16(30_000))])
  expect rig.measure() fails :disagreement
}

test "the last main tones aren't read if no two of the first three agree" {
  var rig = Rig([wall(42_000)])
  rig.simulator.slips = Map.of_pairs([(Tone.mhz_10, u16(21_000)), (Tone.mhz_84, u16(33_000))])
  expect rig.measure() fails :disagreement
  expect rig.last_shots == 6  // Three tones and their references.
}

test "a prism beyond the search doesn't pass for a nearer surface" {
  var rig = Rig([])
  for distance in 120_100..1_000_000 by 997 {
    rig.simulator.scene = [wall(distance, reflectance: 500.0)]
    expect rig.measure() fails _
  }
}

// Four of the main tones nearly repeat after 4,718,791 mm.
test "a prism on a far hill doesn't pass for a wall 41 m away" {
  var rig = Rig([wall(4_760_000, reflectance: each(900.0, 1_500.0))], seed: each(0..50))
  expect rig.measure() fails :disagreement
}

test "a bright prism on a far hill is refused" {
  var rig = Rig([wall(4_760_000, reflectance: 2_500.0)], seed: each(0..200))
  expect rig.measure() fails _
}

test "a slip doesn't bring a far prism into range, and is still outvoted for a wall" {
  var rig = Rig([wall(868_526, reflectance: 300.0)], seed: each(0..200))
  rig.simulator.slips[:mhz_1] = 62_700
  expect rig.measure() fails _
  rig.simulator.scene = [wall(42_000)]
  expect is_near(rig.measure(), 42_000, 5)
}

test "a leaf is noticed, however it compares with the wall" {
  target = wall(42_000)
  var rig = Rig([target, leaf(each(3_000, 30_000, 41_000, 41_900), target, each(0.2, 1.0, 5.0))])
  expect rig.measure() fails :leaf_in_beam
}

test "a leaf whose echo cancels the wall's at one tone isn't taken for a faint echo" {
  target = wall(42_000)
  var rig = Rig([target, leaf(42_000 - 7_350, target, 1.0)])
  expect rig.measure() fails :leaf_in_beam
  expect rig.last_shots == 4  // It stops after two tones and their references.
}

test "a leaf too faint to matter doesn't spoil the measurement" {
  target = wall(42_000)
  var rig = Rig([target, leaf(each(3_000, 30_000, 41_900), target, 0.005)])
  expect is_near(rig.measure(), 42_000, 1)
}

test "a leaf that fills the beam is only caught by the range" {
  var rig = Rig([wall(3_000)])
  expect is_near(rig.measure(), 3_000, 1)
  expect rig.measure(Range { nearest: 20_000 }) fails :too_near
}

// A blend is hardest to notice when it's faint, and when the two surfaces are about equally bright.
test "no gap between a faint wall and a leaf gives a distance between them" {
  var rig = Rig([]), blends = List<Int>()
  target = wall(99_000, reflectance: 0.3)
  ratio = each(0.25, 0.5, 0.75, 1.0)
  for gap in 0..99_000 {
    rig.simulator.scene = [target, leaf(99_000 - gap, target, ratio)]
    found = rig.measure() catch _ { continue }
    if not is_near(found, 99_000, 25) and not is_near(found, 99_000 - gap, 25) { blends.push(gap) }
  }

  expect blends == []
}

test "two fine tones that differ by less than the others can tell leave it ambiguous" {
  var rig = Rig([wall(95_000, reflectance: 0.25)])
  rig.simulator.slips[:mhz_678] = 3_000  // This is 10 mm.
  expect is_near(rig.measure(), 95_007, 1) and rig.last_shots == 13

  // A hint of a leaf has the finest tone read too.
  rig.simulator.scene.push(glowing(95_000 - 7_350, 8.0))
  rig.simulator.wait(1m)
  expect rig.measure() fails :ambiguous
  expect rig.last_shots == 16
}
