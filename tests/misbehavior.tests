// Runs the driver against instruments that misbehave, using only what an importer can see.
import rangefinder { Rangefinder }
import ../instrument { Beam, Instrument, Sample, Tone }
import ../simulator { Simulator, Surface }

// Passes calls on to a simulator, with some changes.
type Tampered {
  simulator: Simulator,
  // Saturated samples get this strength and lag.
  saturated: (u16, u16)? = none,
  // The scene becomes `later_scene` once this many shots have been taken.
  changes_after: Int? = none,
  later_scene: List<Surface> = [],
  // The device restarts once this many shots have been taken, and its delay is then 60 mm longer.
  restarts_after: Int? = none,
}

Tampered is Instrument {
  fn laser_on(edit self) -> Instrument.laser_on {
    with Instrument = edit @simulator { Instrument.laser_on() }
  }

  fn laser_off(edit self) {
    with Instrument = edit @simulator { Instrument.laser_off() }
  }

  fn shoot(edit self, tone: Tone, beam: Beam) -> Instrument.shoot {
    if @changes_after == @simulator.shots { @simulator.scene = @later_scene }
    if @restarts_after == @simulator.shots { @simulator.restart(60.0) }
    answer = with Instrument = edit @simulator { Instrument.shoot(tone, beam) }
    if answer is :sample(sample) and sample.strength == 4_095 and @saturated is some(garbage) {
      return :sample(Sample { ..sample, strength: garbage.0, lag: garbage.1 })
    }

    answer
  }
}

// Returns the distance or the refusal as text.
fn outcome(edit instrument: Tampered) -> Text {
  var driver = Rangefinder()
  text = with Instrument = edit instrument { "{driver.measure()}" } catch refusal { refusal.name }
  if instrument.simulator.is_laser_on { panic("the laser was left on") }
  text
}

type Saturated = u16 where it >= 4_095
type Near = Int where 0 <= it <= 15_000

test "what a saturated sample says makes no difference" (strength: Saturated, lag: u16, at: Near) {
  simulator = Simulator([Surface { millimeters: F64(at) }])
  var honest = Tampered { simulator }, lying = Tampered { simulator, saturated: (strength, lag) }
  expect outcome(edit lying) == outcome(edit honest)
  expect lying.simulator.shots == honest.simulator.shots > 10
}

const wall = Surface { millimeters: 42_000.0 }

test "a leaf that blows in or out partway through is noticed" {
  leaf = Surface { millimeters: 6_000.0, reflectance: 0.2, share: each(0.01, 0.3, 1.0) }
  shaded: List<Surface> = [Surface { ..wall, share: 1.0 - leaf.share }, leaf]
  clear: List<Surface> = [wall]
  (first, later) = each((clear, shaded), (shaded, clear))
  var instrument = Tampered { simulator: Simulator(first), later_scene: later }

  instrument.changes_after = each(3, 5)
  expect outcome(edit instrument) == "leaf_in_beam"
}

test "a restart between an echo and the reference that's taken for it is refused as drifting" {
  shots = each(1, 3, 5, 7, 9)
  var instrument = Tampered { simulator: Simulator([wall]), restarts_after: shots }
  expect outcome(edit instrument) == "drifting"
  expect instrument.simulator.shots == shots + 1
}

test "a restart between two tones doesn't spoil the measurement" {
  var instrument = Tampered { simulator: Simulator([wall]), restarts_after: each(2, 4, 6, 8) }
  expect outcome(edit instrument) == "42000"
}

// Nothing provides the port here, so each answer is generated.
test "the laser ends up off, whatever the instrument answers" (rounds: u8) {
  var driver = Rangefinder()
  for round in 1..=Int(rounds % 4) + 1 {
    _ = driver.measure() catch _ { 0 }
    expect Instrument.laser_on.calls.size == round and Instrument.laser_off.calls.size == round
  }
}
