// The rig that the tests measure with, and the scenes that several of them share.
import ./instrument { Beam, Instrument, Sample, Tone }
import ./rangefinder { Range, Rangefinder, Refusal, RoundCount, Series, Sighting }
import ./simulator { Simulator, Surface, reflectance_for }

// A driver, its simulated instrument, and what happens to that between one shot and the next. Each
// way to measure checks that the laser is off afterward, whatever the outcome.
pub data Rig {
  driver: Rangefinder,
  simulator: Simulator,
  // The scene is replaced once the simulator has taken this many shots.
  scenes_after: Map<Int, List<Surface>> = Map(),
  // It restarts once it has taken this many, and its delay is then 60 mm longer.
  restarts_after: Int? = none,
  // Before each shot, the scene's first surface moves this far, and its share is multiplied.
  mm_per_shot: F64 = 0.0,
  fading: F64 = 1.0,
  // Returns what the driver is given in place of a sample.
  tamper: fn(Tone, Beam, Sample) -> Sample = leave_alone,
  // How many shots the last measurement took, and what each was aimed at.
  last_shots: Int = 0,
  last_aims: List<(Tone, Beam)> = [],
}

fn leave_alone(_tone: Tone, _beam: Beam, sample: Sample) -> Sample { sample }

pub fn Rig.new(take scene: List<Surface>, seed: Int = 0) -> Rig {
  Rig { driver: Rangefinder(), simulator: Simulator(scene, seed) }
}

pub fn Rig.measure(edit self, range: Range = Range {}) -> Int {
  @run((edit driver, edit rig) => with Instrument = edit rig { driver.measure(range) })
}

pub fn Rig.measure_past_leaf(edit self, range: Range = Range {}) -> Sighting {
  @run((edit driver, edit rig) => with Instrument = edit rig { driver.measure_past_leaf(range) })
}

pub fn Rig.measure_series(edit self, round_count: RoundCount, range: Range = Range {}) -> Series {
  @run((edit driver, edit rig) => with Instrument = edit rig {
    driver.measure_series(round_count, range)
  })
}

fn Rig.run<T: Owned>(edit self, way: fn(edit Rangefinder, edit Rig) -> T fails Refusal) -> T {
  // The driver is taken out, since the whole rig is lent as its instrument.
  var driver = @driver
  shots_before = @simulator.shots
  @last_aims.clear()
  outcome = outcome_of(() => way(edit driver, edit self))
  @driver = driver
  @last_shots = @simulator.shots - shots_before
  if @simulator.is_laser_on { panic("the laser was left on") }

  match take outcome {
    :gave(answer) => answer
    :refused(refusal) => fail refusal
  }
}

Rig is Instrument {
  fn laser_on(edit self) -> Instrument.laser_on {
    with Instrument = edit @simulator { Instrument.laser_on() }
  }

  fn laser_off(edit self) {
    with Instrument = edit @simulator { Instrument.laser_off() }
  }

  fn shoot(edit self, tone: Tone, beam: Beam) -> Instrument.shoot {
    if @scenes_after.get(@simulator.shots) is some(scene) { @simulator.scene = scene }
    if @restarts_after == @simulator.shots { @simulator.restart(60.0) }
    if edit @simulator.scene.first() is some(surface) {
      surface.millimeters += @mm_per_shot
      surface.share *= @fading
    }

    @last_aims.push((tone, beam))
    answer = with Instrument = edit @simulator { Instrument.shoot(tone, beam) }
    if answer is :sample(sample) { :sample(@tamper(tone, beam, sample)) } else { answer }
  }
}

// An answer or a refusal as one value, for a test that compares two measurements.
pub type Outcome<T> = gave(T) | refused(Refusal)

pub fn outcome_of<T: Owned>(measure: fn() -> T fails Refusal) -> Outcome<T> {
  Outcome<T>.gave(measure()) catch refusal { :refused(refusal) }
}

pub fn wall(millimeters: Int, reflectance: F64 = 0.3) -> Surface {
  Surface { millimeters: F64(millimeters), reflectance }
}

// A wall behind a leaf that takes this share of the beam, and leaves the wall the rest.
pub fn shaded(target: Int = 42_000, leaf_at: Int = 6_480, share: F64 = 0.02) -> List<Surface> {
  [
    Surface { millimeters: F64(target), share: 1.0 - share },
    Surface { millimeters: F64(leaf_at), reflectance: 0.2, share },
  ]
}

// A surface whose echo is `ratio` times as bright as the other's.
pub fn leaf(millimeters: Int, other: Surface, ratio: F64) -> Surface {
  glowing(millimeters, ratio * other.strength())
}

// A surface whose unattenuated echo has about this strength.
pub fn glowing(millimeters: Int, strength: F64) -> Surface {
  wall(millimeters, reflectance_for(strength, F64(millimeters)))
}

pub fn is_near(value: Int, expected: Int, margin: Int) -> Bool {
  (value - expected).abs() <= margin
}
