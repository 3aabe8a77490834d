// Notices when more than one surface is in the beam.
//
// A lone surface is equally bright at every tone, once the attenuation and the detector's
// sensitivity are divided out. Two surfaces' echoes add up at some tones and cancel at others. That
// shows even when their sum has a believable lag, as it does if they're equally bright.

import ./attenuator { Echo }
import ./instrument { max_noise }
import ./reference { Usable }

// The internal path has this brightness.
const unit = 1_000_000

// How far the attenuator and the detector may be from their nominal gain.
const gain_error = unit / 100

// What a surface's brightness could be, given the noise.
pub data Brightness { least: Int, most: Int }

pub const unknown = Brightness { least: 0, most: Int.max_value() }

pub fn of(echo: Echo, internal: Usable) -> Brightness {
  weakest = max(Int(echo.sample.strength) - max_noise, 0) << echo.attenuation
  strongest = (Int(echo.sample.strength) + max_noise) << echo.attenuation
  Brightness {
    least: weakest * (unit - gain_error) / (Int(internal.strength) + max_noise),
    most: (strongest * (unit + gain_error)).ceil_div(Int(internal.strength) - max_noise),
  }
}

// Returns the brightness that fits both, or none if one surface couldn't have given both.
pub fn Brightness.overlap(self, other: Brightness) -> Brightness? {
  both = Brightness { least: max(@least, other.least), most: min(@most, other.most) }
  if both.least <= both.most { both } else { none }
}
