// The hardware as the driver sees it. To drive a device, provide the Instrument port.

pub module

// The frequencies that the beam can flicker at, from coarse to fine. A period is the distance in
// millimeters that delays the echo by one whole turn, which is half a wavelength.
//
// The main tones do three things, which tests check. They settle a clear echo with one to spare. A
// strong echo from kilometers beyond the range doesn't pass for a nearer one. And there's no gap
// between two surfaces at which their blend looks like one surface at all five.
pub table Tone | period: Int | is_main: Bool {
  mhz_1        | 121_000     | true
  mhz_4        | 42_000      | false
  mhz_10       | 14_700      | true
  mhz_27       | 5_600       | false
  mhz_84       | 1_780       | true
  mhz_246      | 610         | true
  mhz_678      | 221         | true
  mhz_920      | 163         | false
}

// A sample's lag counts this many steps to a turn.
pub const turn = 65_536

// The strength at which the detector saturates.
pub const full_scale = 4_095

// The most that noise and rounding may move an echo in any direction, in the units of its strength.
pub const max_noise = 10

// The most steps that drift and stray light may put between the lags of two samples at one tone, if
// they're taken in one start, within 30 s and 0.5 °C of each other. That's 0.4 mm at the finest
// tone.
pub const max_drift = turn / 400

// How many percent the attenuator and the detector together may be from their nominal gain.
internal const max_gain_error = 1

// Each step halves the light that reaches the detector.
pub const max_attenuation = 15
pub type Attenuation = Int where 0 <= it <= max_attenuation

// Where a shot goes. The internal path stands for a distance of zero, and isn't attenuated.
pub type Beam = outside(Attenuation) | internal

// The instrument's own clock, which never runs backward within one start.
pub type Milliseconds = Int where it >= 0

// What one shot measured, and the conditions at the time.
pub data Sample {
  lag: u16,
  strength: u16,
  time: Milliseconds,
  millidegrees: i32,
  // How many times the device has started. Leave it out if the device can't tell.
  starts: Int = 0,
}

// A saturated sample's lag is meaningless, and so is its strength.
pub fn Sample.is_saturated(self) -> Bool { @strength >= full_scale }

// A real device needs its own cutoff for the laser, since `laser_off` isn't called if a panic or a
// signal ends the program, or if a panic ends the task that the provider is in.
pub port Instrument {
  // The laser may be lit even after a fault.
  laser_on() -> ready | fault

  // Cuts the laser's power. It has to work in any state, including after a fault.
  laser_off()

  // Takes one sample. The laser has to be on.
  shoot(tone: Tone, beam: Beam) -> sample(Sample) | fault
}
