// Runs the driver at the edges of what README.md allows an instrument. These ones share no code
// with the simulator, whose noise seldom comes near the limit, or with the claims' model of a
// sample.
import random
import rangefinder { Rangefinder }
import ../harsh { Harsh, Light }
import ../instrument { Beam, Instrument, Sample, Tone }

test "a clear wall is measured to 5 mm at the limits of noise, drift and gain" (seed: u32) {
  var rng = random.new(seed)
  spread = each(2.0, 1e6)
  for _ in 0..100 {
    wall = Light(99_990.0 * rng.float(), 112.0 * spread.pow(rng.float()))
    var device = Harsh { scene: [wall], internal: 2_000.0, rng: random.new(rng.below(1 << 32)) }
    var driver = Rangefinder()
    found = with Instrument = edit device { driver.measure() }
    expect (F64(found) - wall.millimeters).abs() <= 5.0
  }
}

// A wall at 42,000 mm, seen with no noise and with the same sensitivity at every tone.
type Exact { echo: u16, internal: u16, shots: Int = 0 }

Exact is Instrument {
  fn laser_on(self) -> Instrument.laser_on { :ready }

  fn laser_off(self) {}

  fn shoot(edit self, tone: Tone, beam: Beam) -> Instrument.shoot {
    @shots += 1
    lag = if beam is :internal { 0 } else { 42_000 * 65_536 / tone.period }
    strength = if beam is :internal { @internal } else { @echo }
    :sample(Sample { lag: u16.wrap(lag), strength, time: 0, millidegrees: 0 })
  }
}

test "a reference is used from a strength of 256 until it saturates, and otherwise isn't kept" {
  echo = each(u16(100), 1_000)
  for internal in 0..=4_095 {
    var driver = Rangefinder(), device = Exact { echo, internal: u16(internal) }
    if 256 <= internal < 4_095 {
      found = with Instrument = edit device { driver.measure() }
      expect (found - 42_000).abs() <= 5
    } else {
      for _ in 0..2 {
        with Instrument = edit device { expect driver.measure() fails :bad_reference }
      }

      expect device.shots == 4  // Each try takes one echo and its reference.
    }
  }
}

test "all eight tones are read if noise could hide a fifth of the brightness" {
  (echo, internal, shots) = each((104, 3_000, 13), (101, 3_000, 17), (165, 256, 13), (160, 256, 17))
  var driver = Rangefinder(), device = Exact { echo: u16(echo), internal: u16(internal) }
  found = with Instrument = edit device { driver.measure() }
  expect (found - 42_000).abs() <= 2 and device.shots == shots
}

test "frequencies are added when a faint echo and a dim reference leave doubt" {
  var driver = Rangefinder(), device = Exact { echo: 100, internal: 256 }
  found = with Instrument = edit device { driver.measure() }
  expect (found - 42_000).abs() <= 2 and device.shots > 13
}
