// Keeps the laser on for just as long as a measurement lasts.

import ./instrument { Instrument }
import ./refusal { Refusal }

// Turns the laser off when it's dropped. After a panic, that only happens if the panic ends just an
// isolated task, and the instrument's provider is outside that task. Nothing turns it off if a
// panic or a signal ends the program.
pub unique type Laser {} cleanup Instrument.laser_off()

pub fn turn_on() -> Laser fails Refusal {
  // This comes first, since the laser may be lit even after a fault.
  laser = Laser {}
  if Instrument.laser_on() is :fault { fail :instrument_fault }
  laser
}

// This is a term for claims about one measurement.
pub spec fn is_on() -> Bool {
  Instrument.laser_on returned :ready and Instrument.laser_off never called
}
