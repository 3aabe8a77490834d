// An instrument for tests that's as bad as README.md allows, with any number of surfaces in its
// beam. It shares no code with the simulator or the search.
import math { tau }
import random
import ./attenuator { Echo }
import ./instrument { Beam, Instrument, Sample, Tone }
import ./reading { Reading, Readings }

// A surface, and the strength of its unattenuated echo.
pub data Light { millimeters: F64, strength: F64 }

pub fn Light.new(millimeters: F64, strength: F64) -> Light { Light { millimeters, strength } }

pub fn is_at(distance: Int, light: Light) -> Bool {
  (F64(distance) - light.millimeters).abs() <= 25.0
}

pub data Harsh {
  scene: List<Light>,
  rng: random.Rng,
  internal: F64 = 3_000.0,
  // How much of each limit on noise, drift and gain it uses.
  share: F64 = 1.0,
}

pub Harsh is Instrument {
  fn laser_on(self) -> Instrument.laser_on { :ready }

  fn laser_off(self) {}

  fn shoot(edit self, tone: Tone, beam: Beam) -> Instrument.shoot { :sample(@sample(tone, beam)) }
}

fn Harsh.error(edit self, limit: F64) -> F64 {
  @share * if @rng.chance(0.5) { limit } else { -limit }
}

fn Harsh.sample(edit self, tone: Tone, beam: Beam) -> Sample {
  var lights: List<Light> = [Light { millimeters: 0.0, strength: @internal }]
  var gain = 1.0, delay = 0.37 * F64(Int(tone))
  if beam is :outside(attenuation) {
    lights = @scene
    gain = (1.0 + @error(0.01)) / F64(1 << attenuation)
    delay += @error(163.0 / 65_536.0)
  }

  // Rounding moves a sample by less than 0.6 more, which makes 10.
  direction = tau * @rng.float()
  var x = @share * 9.4 * direction.cos(), y = @share * 9.4 * direction.sin()
  for light in lights {
    radians = tau * (light.millimeters / F64(tone.period) + delay)
    x += gain * light.strength * radians.cos()
    y += gain * light.strength * radians.sin()
  }

  strength = u16(x.hypot(y).round().to_int_clamped(0, 4_095))
  lag = (y.atan2(x) / tau * 65_536.0).round().to_int() else panic("an angle is finite")
  Sample { lag: u16.wrap(lag), strength, time: 0, millidegrees: 0 }
}

// Reads a tone with the least attenuation that doesn't saturate.
fn Harsh.read(edit self, tone: Tone) -> Reading {
  for attenuation in 0..=15 {
    sample = @sample(tone, :outside(attenuation))
    if sample.is_saturated() { continue }
    return Reading { echo: Echo { sample, attenuation }, internal: @sample(tone, :internal) }
  }

  panic("the scene is too bright")
}

pub fn Harsh.read_all(edit self) -> Readings {
  var readings = [@read(Tone.all[0]); 8]
  for slot in 1..8 { readings[slot] = @read(Tone.all[slot]) }
  readings
}

// Returns a leaf and then a wall, within 120 m. Half of the gaps are drawn by their number of
// digits, since close surfaces are the hardest to tell apart.
pub fn any_pair(edit rng: random.Rng) -> List<Light> {
  gap = if rng.chance(0.5) { 120_000.0 * rng.float() } else { 120_000.0.pow(rng.float()) }
  leaf = (120_000.0 - gap) * rng.float()
  strength = 100.0 * 200.0.pow(rng.float().powi(2))
  other = strength / 50.0.pow(rng.float().powi(2))
  (near, far) = if rng.chance(0.5) { (strength, other) } else { (other, strength) }
  [Light { millimeters: leaf, strength: near }, Light { millimeters: leaf + gap, strength: far }]
}

// Returns a strength from barely usable to nearly saturated.
pub fn any_internal(edit rng: random.Rng) -> F64 { 267.0 * 15.0.pow(rng.float()) }
