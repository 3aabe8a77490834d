// Runs the driver against instruments that misbehave, using only what an importer can see.
import rangefinder { Rangefinder, Sighting }
import ../helpers { Outcome, Rig, glowing, is_near, outcome_of, shaded, wall }
import ../instrument { Beam, Instrument, Sample, Tone }
import ../simulator { Surface }

type Saturated = u16 where it >= 4_095
type Near = Int where 0 <= it <= 15_000

// Gives a saturated sample this strength and lag.
fn garble(strength: Saturated, lag: u16, _tone: Tone, _beam: Beam, sample: Sample) -> Sample {
  if sample.strength == 4_095 { Sample { ..sample, strength, lag } } else { sample }
}

test "what a saturated sample says makes no difference" (strength: Saturated, lag: u16, at: Near) {
  var honest = Rig([wall(at)]), lying = Rig { ..honest, tamper: garble(strength, lag, _, _, _) }
  expect outcome_of(() => lying.measure()) == outcome_of(() => honest.measure())
  expect lying.last_shots == honest.last_shots > 10
}

test "a leaf that blows in or out partway through is noticed" {
  behind = shaded(leaf_at: 6_000, share: each(0.01, 0.3, 1.0))
  clear: List<Surface> = [wall(42_000)]
  (first, later) = each((clear, behind), (behind, clear))
  var rig = Rig(first)
  rig.scenes_after[each(3, 5)] = later
  expect rig.measure() fails :leaf_in_beam
}

test "a restart between an echo and the reference that's taken for it is refused as drifting" {
  shots = each(1, 3, 5, 7, 9)
  var rig = Rig([wall(42_000)])
  rig.restarts_after = shots
  expect rig.measure() fails :drifting
  expect rig.last_shots == shots + 1
}

test "a restart between two tones doesn't spoil the measurement" {
  var rig = Rig([wall(42_000)])
  rig.restarts_after = each(2, 4, 6, 8)
  expect rig.measure() == 42_000
}

// It's weak, so 1.2 MHz is read again after twelve shots.
const far_wall = Surface { millimeters: 80_000.0 }

test "a tone that's read again after a restart takes a new reference, and hasn't changed" {
  var rig = Rig([far_wall])
  rig.restarts_after = 12
  expect is_near(rig.measure(), 80_000, 2) and rig.last_shots == 14
}

test "a fault while a tone is read again is refused as a fault" {
  shots = each(12, 13)
  var rig = Rig([far_wall])
  rig.restarts_after = 12
  rig.simulator.breaks_after = shots
  expect rig.measure() fails :instrument_fault
  expect rig.last_shots == shots
}

// Nothing provides the port here, so each answer is generated.
test "the laser ends up off, whatever the instrument answers" (rounds: u8) {
  var driver = Rangefinder()
  for round in 1..=Int(rounds % 4) + 1 {
    _ = driver.measure() catch _ { 0 }
    expect Instrument.laser_on.calls.size == round and Instrument.laser_off.calls.size == round
  }
}

// An ordinary measurement refuses this after four shots.
fn behind_leaf() -> Rig { Rig([glowing(42_137, 1_000.0), glowing(6_480, 570.0)]) }

test "a fault at any shot stops a measurement past a leaf" {
  var rig = behind_leaf()
  shots = each(0..18)
  rig.simulator.breaks_after = shots
  expect rig.measure_past_leaf() fails :instrument_fault
  expect rig.last_shots == shots
}

test "a restart past a leaf is only refused between an echo and its reference" {
  var rig = behind_leaf()
  shots = each(1..16)
  rig.restarts_after = shots

  // A tone that's read again needs a new reference if it was first read before the restart.
  total = if shots < 12 { 19 } else { 20 }
  expected: (Outcome<Sighting>, Int) = if shots % 2 == 0 {
    (:gave(:behind_leaf(42_137, 6_480)), total)
  } else {
    (:refused(:drifting), shots + 1)
  }

  expect (outcome_of(() => rig.measure_past_leaf()), rig.last_shots) == expected
}

test "a restart after all eight tones only takes new references for those that are read again" {
  (restarts_after, shots) = each((16, 20), (17, 19))
  var rig = Rig(shaded())
  rig.restarts_after = restarts_after
  expect rig.measure_past_leaf() == :behind_leaf(42_000, 6_480) and rig.last_shots == shots
}

test "what a saturated sample says makes no difference past a leaf" (
  strength: Saturated,
  lag: u16,
) {
  // The echoes cancel at 10 MHz, so a later tone saturates as well as the first.
  var honest = Rig([glowing(30_000, 9_000.0), glowing(22_650, 9_000.0)])
  var lying = Rig { ..honest, tamper: garble(strength, lag, _, _, _) }
  expect honest.measure_past_leaf() == :behind_leaf(30_000, 22_650)
  expect lying.measure_past_leaf() == :behind_leaf(30_000, 22_650)
  expect lying.last_shots == honest.last_shots > 20
}

test "an echo that's too bright for the attenuator stops a measurement past a leaf" {
  var rig = behind_leaf()
  rig.scenes_after[8] = [glowing(600, 1e9)]
  expect rig.measure_past_leaf() fails :too_bright
  expect rig.last_shots == 12
}

test "a reference that's too faint at a fine tone stops a measurement past a leaf" {
  var rig = behind_leaf()
  rig.simulator.internal_strength = 340
  expect rig.measure_past_leaf() fails :bad_reference
  expect rig.last_shots == 16
}

// Makes one tone's echo saturate with no attenuation, and be weak with any.
fn flicker(flickering: Tone, tone: Tone, beam: Beam, sample: Sample) -> Sample {
  if tone != flickering or beam == :internal { return sample }
  Sample { ..sample, strength: if beam == :outside(0) { 4_095 } else { 400 } }
}

test "an echo that's weak one step after it saturated is refused at once, at any tone" {
  tone = each(Tone.all)
  var rig = behind_leaf()
  rig.tamper = flicker(tone, _, _, _)
  expect rig.measure_past_leaf() fails :leaf_in_beam
  expect rig.last_aims.last() == (tone, Beam.outside(1))
  expect rig.last_aims.count(aim => aim.0 == tone) == 3
}

test "an echo that's weak one step after it saturated is refused at once, after tones that disagree" {
  var rig = Rig([wall(42_000)])
  rig.simulator.slips = Map.of_pairs([(Tone.mhz_10, u16(21_000)), (Tone.mhz_84, u16(33_000))])
  rig.tamper = flicker(:mhz_27, _, _, _)
  expect rig.measure_past_leaf() fails :leaf_in_beam
  expect rig.last_aims.last() == (Tone.mhz_27, Beam.outside(1))
}
