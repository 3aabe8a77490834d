// Says which waves could have given one tone's samples, within the instrument's noise, drift and
// gain. Unlike a window, this takes the lag and the strength together, and works for any echo,
// however faint.

import math { tau }
import ./instrument { Tone, max_drift, max_gain_error, max_noise, turn }
import ./reading { Reading, Readings }
import ./unwrap { slot_count }
import ./wave { Wave }

// A reading, scaled so that the internal path has a brightness of 1. Its waves are turned so that
// the echo that was measured has no lag.
pub type Observation {
  pub readonly radians_per_mm: F64,
  pub readonly lag: F64,
  pub readonly brightness: F64,
  // The echo's noise is a fixed brightness, and the reference's is a fraction of any wave's.
  pub readonly echo_noise: F64,
  pub readonly reference_noise: F64,
}

pub const least_gain = 1.0 - F64(max_gain_error) / 100.0
pub const most_gain = 1.0 + F64(max_gain_error) / 100.0

// `max_drift` is an untyped division, which Stet won't convert to a float in case its remainder was
// wanted. Giving it a type where it's declared would break importers that use it as a u16.
const drift_steps: Int = max_drift
const drift = Wave.at(tau * F64(drift_steps) / F64(turn))

pub fn Observation.new(tone: Tone, reading: Reading) -> Observation {
  Reading { echo, internal } = reading
  scale = F64(1 << echo.attenuation) / F64(internal.strength)
  Observation {
    radians_per_mm: tau / F64(tone.period),
    lag: tau * F64(echo.sample.lag -% internal.lag) / F64(turn),
    brightness: F64(echo.sample.strength) * scale,
    echo_noise: F64(max_noise) * scale,
    reference_noise: F64(max_noise) / F64(internal.strength),
  }
}

pub type Observations = [Observation; slot_count]

pub fn of_each(readings: Readings) -> Observations {
  var observations = [Observation(Tone.all[0], readings[0]); slot_count]
  for slot in 1..slot_count {
    observations[slot] = Observation(Tone.all[slot], readings[slot])
  }

  observations
}

pub fn Observation.echo(self) -> Wave { Wave { x: @brightness, y: 0.0 } }

// Returns how much brighter than the measured echo the true one could be.
pub fn Observation.tolerance(self) -> F64 { @reach(Wave { x: 1.0, y: 0.0 }) - @brightness }

// Returns the wave from a surface of brightness 1 at this distance.
pub fn Observation.wave_from(self, millimeters: F64) -> Wave {
  Wave.at(@radians_per_mm * millimeters - @lag)
}

// Returns none if the wave could have given the samples, and otherwise the direction in which it
// lies outside those that could.
pub fn Observation.misfit(self, wave: Wave) -> Wave? {
  // Drift and gain take it as near to the measured echo as they can, and noise has to do the rest.
  original = wave.direction()
  drifted = drift_toward_echo(original)
  tilt = @reference_noise / (1.0 - @reference_noise * @reference_noise).sqrt()
  best_length = @brightness * (drifted.x + tilt * drifted.y.abs())
  length = min(max(best_length, least_gain * wave.length()), most_gain * wave.length())

  error = drifted * length - @echo()
  if error.length() <= @echo_noise + @reference_noise * length { return none }
  outward = error.direction() - drifted * @reference_noise
  outward.turned_back(drifted).turned(original).direction()
}

// No wave that could have given the samples reaches farther than this in the direction.
pub fn Observation.reach(self, direction: Wave) -> F64 {
  // Dividing by a noisy reference multiplies by a point in a disc, whose center is 1 / (1 - square)
  // and whose radius is `reference_noise` times that. The last term covers the echo's noise being
  // turned as well as scaled, and leaves room for the floats' rounding.
  square = @reference_noise * @reference_noise
  pull = drift_toward_echo(direction) * @brightness + Wave { x: @echo_noise, y: 0.0 }
  reach = (pull.x + @reference_noise * pull.length()) / (1.0 - square) + @echo_noise * square
  max(reach / least_gain, reach / most_gain)
}

// Turns a wave of length 1 as near to having no lag as one sample's drift can.
pub fn drift_toward_echo(direction: Wave) -> Wave {
  if direction.x >= drift.x { return Wave { x: 1.0, y: 0.0 } }
  if direction.y > 0.0 { direction.turned_back(drift) } else { direction.turned(drift) }
}
