// Corrects an echo against a sample of the internal path.
//
// The electronics add a delay of their own to every sample. It differs for each tone, and drifts
// with time and temperature, so it only cancels between samples that were taken close together. A
// restart can change it by any amount.

part proofs/reference

import ./instrument { Sample, Tone, full_scale, max_drift, max_noise, turn }
import ./unwrap { Window, allows }

// Below this strength, noise alone could move the lag by more than a sixtieth of a turn.
pub const min_strength = 100

// An internal path that's fainter than this needs service. Its noise would widen every window,
// however strong the echo, enough for leaves to pass for a wall with one slipped frequency.
const min_reference_strength = 256

const max_age_ms = 30_000
const max_millidegrees_apart = 500

pub type Usable = Sample where is_usable(it)

pub fn is_usable(sample: Sample) -> Bool {
  claim result == (min_strength <= sample.strength < full_scale)

  sample.strength >= min_strength and not sample.is_saturated()
}

// A sample of the internal path that's good enough to correct an echo with.
pub type Reference = Sample where is_good_reference(it)

pub fn is_good_reference(sample: Sample) -> Bool {
  sample.strength >= min_reference_strength and not sample.is_saturated()
}

// The reference may have been taken before the echo or after it.
pub fn is_fresh(reference: Sample, echo: Sample) -> Bool {
  echo.starts == reference.starts
    and (echo.time - reference.time).abs() <= max_age_ms
    and (Int(echo.millidegrees) - reference.millidegrees).abs() <= max_millidegrees_apart
}

// The echo lags the reference by what a surface at this distance would give, apart from whole turns
// and the noise and drift that README.md allows. The numbers are written out, so that a change to
// the code's constants can't change the promise.
pub spec fn is_right(tone: Tone, echo: Sample, reference: Sample, micrometers: Int) -> Bool {
  lag = Int(echo.lag) - reference.lag
  slack = 163 + most_turned(echo.strength) + most_turned(reference.strength)
  any turns: Int {
    is_between(tone, lag - slack, lag + slack, turns, micrometers)
  }
}

// The distance delays an echo by some whole turns, and then from `least` to `most` steps.
spec fn is_between(tone: Tone, least: Int, most: Int, turns: Int, micrometers: Int) -> Bool {
  (turns * 65_536 + least) * tone.period * 1_000
    <= micrometers * 65_536
    <= (turns * 65_536 + most) * tone.period * 1_000
}

// How many steps 10 of noise can turn a usable sample. A test checks this against the arcsine.
spec fn most_turned(strength: Int) -> Int { 104_500.ceil_div(max(strength, 1)) }

// Returns the distances that could have given this echo. A fainter echo gets a wider window.
pub fn window(tone: Tone, echo: Usable, reference: Usable) -> Window {
  claim result.period == tone.period

  // The true distance is never lost, whichever way it's rounded.
  claim every micrometers in 0..120_000_000 {
    if is_right(tone, echo, reference, micrometers) {
      allows(result, micrometers / 1_000) and allows(result, micrometers.ceil_div(1_000))
    }
  }

  lag = Int(echo.lag -% reference.lag)
  tolerance = max_drift + lag_noise(echo.strength) + lag_noise(reference.strength)

  // Both ends are rounded outward, so no distance is lost to rounding. A step of lag times a period
  // is in 65,536ths of a millimeter, which are a window's parts.
  least = (lag - tolerance) * tone.period
  most = (lag + tolerance) * tone.period
  (first, last) = (least.floor_div(turn), most.ceil_div(turn))
  found = Window {
    period: tone.period,
    start: first.floor_mod(tone.period),
    width: last - first,
    start_rounding: u16(least.floor_mod(turn)),
    end_rounding: u16((-most).floor_mod(turn)),
  }

  proof keeps_the_truth(tone, echo, reference, lag, tolerance, found)
  found
}

// Noise turns an echo by up to max_noise / strength radians, and a turn is a little over 6.25.
fn lag_noise(strength: u16) -> Int {
  require strength >= min_strength
  claim 0 < result <= turn / 60

  (max_noise * turn * 4 / 25).ceil_div(strength)
}
