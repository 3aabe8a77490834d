// Corrects an echo against a sample of the internal path.
//
// The electronics add a delay of their own to every sample. It differs for each tone, and drifts
// with time and temperature, so it only cancels between samples that were taken close together.

import ./instrument { Sample, Tone, full_scale, max_noise, turn }
import ./unwrap { Window }

// Below this strength, noise alone could move the lag by more than a sixtieth of a turn.
pub const min_strength = 100

const max_age_ms = 30_000
const max_millidegrees_apart = 500

// Room for the drift that a fresh reference still allows, and for stray light.
const base_tolerance = turn / 400

pub type Usable = Sample where is_usable(it)

pub fn is_usable(sample: Sample) -> Bool {
  claim result == (min_strength <= sample.strength < full_scale)

  sample.strength >= min_strength and not sample.is_saturated()
}

// The reference may have been taken before the echo or after it.
pub fn is_fresh(reference: Sample, echo: Sample) -> Bool {
  (echo.time - reference.time).abs() <= max_age_ms
    and (Int(echo.millidegrees) - reference.millidegrees).abs() <= max_millidegrees_apart
}

// Returns the distances that could have given this echo. A fainter echo gets a wider window.
pub fn window(tone: Tone, echo: Usable, reference: Usable) -> Window {
  claim result.period == tone.period

  lag = Int(echo.lag -% reference.lag)
  tolerance = base_tolerance + lag_noise(echo.strength) + lag_noise(reference.strength)

  // Both ends are rounded outward, so no distance is lost to rounding.
  first = ((lag - tolerance) * tone.period).floor_div(turn)
  last = ((lag + tolerance) * tone.period).ceil_div(turn)
  Window { period: tone.period, start: first.floor_mod(tone.period), width: last - first }
}

// Noise turns an echo by up to max_noise / strength radians, and a turn is a little over 6.25.
fn lag_noise(strength: u16) -> Int {
  require strength >= min_strength
  claim 0 < result <= turn / 60

  (max_noise * turn * 4 / 25).ceil_div(strength)
}
