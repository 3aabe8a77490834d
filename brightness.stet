// Notices when more than one surface is in the beam.
//
// A lone surface is equally bright at every tone, once the attenuation and the detector's
// sensitivity are divided out. Two surfaces' echoes add up at some tones and cancel at others. That
// shows even when their sum has a believable lag, as it does if they're equally bright.

import ./attenuator { Echo }
import ./instrument { max_gain_error, max_noise }
import ./reference { Usable }

// The internal path has this brightness.
const unit = 1_000_000

// What a surface's brightness could be, given the noise.
pub data Brightness { least: Int, most: Int }

pub const unknown = Brightness { least: 0, most: Int.max_value() }

// A lone surface of this brightness could give these strengths, with 10 of noise on each and a gain
// from 99% to 101%. The numbers are written out, so that the code's constants can't change them.
pub spec fn could_give(truth: Int, echo: Echo, internal: Usable) -> Bool {
  scale = 100_000_000 << echo.attenuation
  truth >= 0
    and (Int(echo.sample.strength) - 10) * scale <= truth * 101 * (Int(internal.strength) + 10)
    and truth * 99 * (Int(internal.strength) - 10) <= (Int(echo.sample.strength) + 10) * scale
}

pub fn of(echo: Echo, internal: Usable) -> Brightness {
  // It holds every brightness that could give these samples, and only its two ends may not.
  claim every truth: Int {
    if could_give(truth, echo, internal) {
      result.least <= truth <= result.most
    } else {
      not (result.least < truth < result.most)
    }
  }

  allowing(max_noise, echo, internal)
}

// The brightness if the noise is at most half of its limit, as it nearly always is.
pub fn likely(echo: Echo, internal: Usable) -> Brightness {
  allowing(max_noise / 2, echo, internal)
}

fn allowing(noise: Int, echo: Echo, internal: Usable) -> Brightness {
  require 0 <= noise <= max_noise

  weakest = max(Int(echo.sample.strength) - noise, 0) << echo.attenuation
  strongest = (Int(echo.sample.strength) + noise) << echo.attenuation
  greatest_divisor = (Int(internal.strength) + noise) * (100 + max_gain_error)
  least_divisor = (Int(internal.strength) - noise) * (100 - max_gain_error)
  Brightness {
    least: weakest * unit * 100 / greatest_divisor,
    most: (strongest * unit * 100).ceil_div(least_divisor),
  }
}

// Returns the brightness that fits both, or none if one surface couldn't have given both.
pub fn Brightness.overlap(self, other: Brightness) -> Brightness? {
  both = Brightness { least: max(@least, other.least), most: min(@most, other.most) }
  if both.least <= both.most { both } else { none }
}
