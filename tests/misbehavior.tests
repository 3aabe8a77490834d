// Runs the driver against instruments that misbehave, using only what an importer can see.
import rangefinder { Rangefinder }
import ../helpers { glowing, is_near }
import ../instrument { Beam, Instrument, Sample, Tone }
import ../simulator { Simulator, Surface }

// Passes calls on to a simulator, with some changes.
type Tampered {
  simulator: Simulator,
  // Saturated samples get this strength and lag.
  saturated: (u16, u16)? = none,
  // The scene becomes `later_scene` once this many shots have been taken.
  changes_after: Int? = none,
  later_scene: List<Surface> = [],
  // The device restarts once this many shots have been taken, and its delay is then 60 mm longer.
  restarts_after: Int? = none,
}

Tampered is Instrument {
  fn laser_on(edit self) -> Instrument.laser_on {
    with Instrument = edit @simulator { Instrument.laser_on() }
  }

  fn laser_off(edit self) {
    with Instrument = edit @simulator { Instrument.laser_off() }
  }

  fn shoot(edit self, tone: Tone, beam: Beam) -> Instrument.shoot {
    if @changes_after == @simulator.shots { @simulator.scene = @later_scene }
    if @restarts_after == @simulator.shots { @simulator.restart(60.0) }
    answer = with Instrument = edit @simulator { Instrument.shoot(tone, beam) }
    if answer is :sample(sample) and sample.strength == 4_095 and @saturated is some(garbage) {
      return :sample(Sample { ..sample, strength: garbage.0, lag: garbage.1 })
    }

    answer
  }
}

// Returns the distance or the refusal as text.
fn outcome(edit instrument: Tampered) -> Text {
  var driver = Rangefinder()
  text = with Instrument = edit instrument { "{driver.measure()}" } catch refusal { refusal.name }
  if instrument.simulator.is_laser_on { panic("the laser was left on") }
  text
}

// Returns what's seen past a leaf, or the refusal, as text.
fn outcome_past_leaf(edit instrument: Tampered) -> Text {
  var driver = Rangefinder()
  text = with Instrument = edit instrument { "{driver.measure_past_leaf()}" } catch refusal {
    refusal.name
  }

  if instrument.simulator.is_laser_on { panic("the laser was left on") }
  text
}

type Saturated = u16 where it >= 4_095
type Near = Int where 0 <= it <= 15_000

test "what a saturated sample says makes no difference" (strength: Saturated, lag: u16, at: Near) {
  simulator = Simulator([Surface { millimeters: F64(at) }])
  var honest = Tampered { simulator }, lying = Tampered { simulator, saturated: (strength, lag) }
  expect outcome(edit lying) == outcome(edit honest)
  expect lying.simulator.shots == honest.simulator.shots > 10
}

const wall = Surface { millimeters: 42_000.0 }

test "a leaf that blows in or out partway through is noticed" {
  leaf = Surface { millimeters: 6_000.0, reflectance: 0.2, share: each(0.01, 0.3, 1.0) }
  shaded: List<Surface> = [Surface { ..wall, share: 1.0 - leaf.share }, leaf]
  clear: List<Surface> = [wall]
  (first, later) = each((clear, shaded), (shaded, clear))
  var instrument = Tampered { simulator: Simulator(first), later_scene: later }

  instrument.changes_after = each(3, 5)
  expect outcome(edit instrument) == "leaf_in_beam"
}

test "a restart between an echo and the reference that's taken for it is refused as drifting" {
  shots = each(1, 3, 5, 7, 9)
  var instrument = Tampered { simulator: Simulator([wall]), restarts_after: shots }
  expect outcome(edit instrument) == "drifting"
  expect instrument.simulator.shots == shots + 1
}

test "a restart between two tones doesn't spoil the measurement" {
  var instrument = Tampered { simulator: Simulator([wall]), restarts_after: each(2, 4, 6, 8) }
  expect outcome(edit instrument) == "42000"
}

// It's weak, so 1.2 MHz is read again after twelve shots.
const far_wall = Surface { millimeters: 80_000.0 }

test "a tone that's read again after a restart takes a new reference, and hasn't changed" {
  var instrument = Tampered { simulator: Simulator([far_wall]), restarts_after: 12 }
  expect outcome(edit instrument).to_int() is some(distance) and is_near(distance, 80_000, 2)
  expect instrument.simulator.shots == 14
}

test "anything that stops that reading is refused with its own reason" {
  var instrument = Tampered { simulator: Simulator([far_wall]), restarts_after: 12 }
  shots = each(12, 13)
  instrument.simulator.breaks_after = shots
  expect outcome(edit instrument) == "instrument_fault" and instrument.simulator.shots == shots
}

// Nothing provides the port here, so each answer is generated.
test "the laser ends up off, whatever the instrument answers" (rounds: u8) {
  var driver = Rangefinder()
  for round in 1..=Int(rounds % 4) + 1 {
    _ = driver.measure() catch _ { 0 }
    expect Instrument.laser_on.calls.size == round and Instrument.laser_off.calls.size == round
  }
}

test "a fault at any shot stops a measurement past a leaf" {
  var instrument = behind_leaf()
  shots = each(0..18)
  instrument.simulator.breaks_after = shots
  expect outcome_past_leaf(edit instrument) == "instrument_fault"
  expect instrument.simulator.shots == shots
}

// An ordinary measurement refuses this after four shots.
fn behind_leaf() -> Tampered {
  Tampered { simulator: Simulator([glowing(42_137, 1_000.0), glowing(6_480, 570.0)]) }
}

test "a restart past a leaf is only refused between an echo and its reference" {
  var instrument = behind_leaf()
  shots = each(1..16)
  instrument.restarts_after = shots

  // A tone that's read again needs a new reference if it was first read before the restart.
  total = if shots < 12 { 19 } else { 20 }
  expected = if shots % 2 == 0 {
    ("behind_leaf(42137, 6480)", total)
  } else {
    ("drifting", shots + 1)
  }

  expect (outcome_past_leaf(edit instrument), instrument.simulator.shots) == expected
}

test "what a saturated sample says makes no difference past a leaf" (
  strength: Saturated,
  lag: u16,
) {
  // The echoes cancel at 10 MHz, so a later tone saturates as well as the first.
  simulator = Simulator([glowing(30_000, 9_000.0), glowing(22_650, 9_000.0)])
  var honest = Tampered { simulator }, lying = Tampered { simulator, saturated: (strength, lag) }
  expect outcome_past_leaf(edit honest) == "behind_leaf(30000, 22650)"
  expect outcome_past_leaf(edit lying) == "behind_leaf(30000, 22650)"
  expect lying.simulator.shots == honest.simulator.shots > 20
}

test "an echo that's too bright for the attenuator stops a measurement past a leaf" {
  var instrument = behind_leaf()
  instrument.changes_after = 8
  instrument.later_scene = [glowing(600, 1e9)]
  expect outcome_past_leaf(edit instrument) == "too_bright"
  expect instrument.simulator.shots == 12
}

test "a reference that's too faint at a fine tone stops a measurement past a leaf" {
  var instrument = behind_leaf()
  instrument.simulator.internal_strength = 340
  expect outcome_past_leaf(edit instrument) == "bad_reference"
  expect instrument.simulator.shots == 16
}

// One tone saturates with no attenuation, and is weak with any.
type Flickering { simulator: Simulator, tone: Tone, shots: List<(Tone, Beam)> = [] }

Flickering is Instrument {
  fn laser_on(edit self) -> Instrument.laser_on {
    with Instrument = edit @simulator { Instrument.laser_on() }
  }

  fn laser_off(edit self) {
    with Instrument = edit @simulator { Instrument.laser_off() }
  }

  fn shoot(edit self, tone: Tone, beam: Beam) -> Instrument.shoot {
    @shots.push((tone, beam))
    answer = with Instrument = edit @simulator { Instrument.shoot(tone, beam) }
    :sample(sample) = answer else return answer
    if tone != @tone or beam == :internal { return answer }
    :sample(Sample { ..sample, strength: if beam == :outside(0) { 4_095 } else { 400 } })
  }
}

test "an echo that's weak one step after it saturated is refused at once, at any tone" {
  tone = each(Tone.all)
  var driver = Rangefinder(), device = Flickering { simulator: behind_leaf().simulator, tone }
  with Instrument = edit device { expect driver.measure_past_leaf() fails :leaf_in_beam }
  expect device.shots.last() == (tone, Beam.outside(1)) and not device.simulator.is_laser_on
  expect device.shots.count(shot => shot.0 == tone) == 3
}

test "that's also so if the tones before it disagreed" {
  var simulator = Simulator([wall])
  simulator.slips = Map.of_pairs([(Tone.mhz_10, u16(21_000)), (Tone.mhz_84, u16(33_000))])
  var driver = Rangefinder(), device = Flickering { simulator, tone: :mhz_27 }
  with Instrument = edit device { expect driver.measure_past_leaf() fails :leaf_in_beam }
  expect device.shots.last() == (Tone.mhz_27, Beam.outside(1))
}
