// A reading is one tone's echo, and the reference that corrects it. A window, a brightness and an
// observation are each worked out from one.

import ./attenuator { Echo }
import ./instrument { Instrument, Tone }
import ./reference { Reference }
import ./references { is_reference_for }
import ./unwrap { slot_count }

pub data Reading { echo: Echo, internal: Reference }

// A reading for each tone, from coarse to fine.
pub type Readings = [Reading; slot_count]

// The samples were taken at this tone, with that attenuation, and are fit to use together.
pub spec fn is_reading_of(tone: Tone, reading: Reading, kept: Reference?) -> Bool {
  Instrument.shoot(tone, :outside(reading.echo.attenuation)) returned :sample(reading.echo.sample)
    and reading.echo.sample.strength < 4_095
    and 256 <= reading.internal.strength < 4_095
    and is_reference_for(tone, reading.echo.sample, reading.internal, kept)
}
