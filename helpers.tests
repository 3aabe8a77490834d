import ./instrument { Instrument }
import ./rangefinder { Range, Rangefinder, Sighting }
import ./simulator { Simulator, Surface }

// A driver and its simulated instrument.
pub data Rig { driver: Rangefinder, simulator: Simulator, last_shots: Int = 0 }

pub fn Rig.new(take scene: List<Surface>, seed: Int = 0) -> Rig {
  Rig { driver: Rangefinder(), simulator: Simulator(scene, seed) }
}

// Measures once, and checks that the laser is off afterward, whatever the outcome.
pub fn Rig.measure(edit self, range: Range = Range {}) -> Int {
  shots_before = @simulator.shots
  distance = with Instrument = edit @simulator { @driver.measure(range) } catch refusal {
    @finish(shots_before)
    fail refusal
  }

  @finish(shots_before)
  distance
}

pub fn Rig.measure_past_leaf(edit self, range: Range = Range {}) -> Sighting {
  shots_before = @simulator.shots
  sighting = with Instrument = edit @simulator { @driver.measure_past_leaf(range) } catch refusal {
    @finish(shots_before)
    fail refusal
  }

  @finish(shots_before)
  sighting
}

fn Rig.finish(edit self, shots_before: Int) {
  if @simulator.is_laser_on { panic("the laser was left on") }
  @last_shots = @simulator.shots - shots_before
}

pub fn wall(millimeters: Int, reflectance: F64 = 0.3) -> Surface {
  Surface { millimeters: F64(millimeters), reflectance }
}

// A surface whose echo is `ratio` times as bright as the other's.
pub fn leaf(millimeters: Int, other: Surface, ratio: F64) -> Surface {
  distance = F64(millimeters)
  falloff = (distance * distance + 90_000.0) / (other.millimeters * other.millimeters + 90_000.0)
  Surface { millimeters: distance, reflectance: other.reflectance * ratio * falloff }
}

// A surface whose unattenuated echo has about this strength.
pub fn glowing(millimeters: Int, strength: F64) -> Surface {
  distance = F64(millimeters)
  Surface { millimeters: distance, reflectance: strength * (distance * distance + 9e4) / 6e12 }
}

pub fn is_near(value: Int, expected: Int, margin: Int) -> Bool {
  (value - expected).abs() <= margin
}
