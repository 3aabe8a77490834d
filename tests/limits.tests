// Runs the driver against an instrument that's as bad as README.md allows. It shares no code with
// the simulator, whose noise seldom comes near the limit, or with the claims' model of a sample.
import math { tau }
import random
import rangefinder { Rangefinder }
import ../instrument { Beam, Instrument, Sample, Tone }

type AtLimits { millimeters: F64, light: F64, rng: random.Rng }

fn AtLimits.either_sign(edit self) -> F64 {
  if @rng.chance(0.5) { 1.0 } else { -1.0 }
}

AtLimits is Instrument {
  fn laser_on(self) -> Instrument.laser_on { :ready }

  fn laser_off(self) {}

  fn shoot(edit self, tone: Tone, beam: Beam) -> Instrument.shoot {
    var light = 2_000.0, turns = 0.37 * F64(Int(tone))
    if beam is :outside(attenuation) {
      light = @light / F64(1 << attenuation) * (1.0 + 0.01 * @either_sign())
      turns += @millimeters / F64(tone.period) + 163.0 / 65_536.0 * @either_sign()
    }

    // Rounding moves a sample by less than 0.6 more, which makes 10.
    direction = tau * @rng.float()
    x = light * (tau * turns).cos() + 9.4 * direction.cos()
    y = light * (tau * turns).sin() + 9.4 * direction.sin()
    strength = u16(x.hypot(y).round().to_int_clamped(0, 4_095))
    lag = (y.atan2(x) / tau * 65_536.0).round().to_int() else panic("an angle is finite")
    :sample(Sample { lag: u16.wrap(lag), strength, time: 0, millidegrees: 0 })
  }
}

test "a clear wall is measured to 5 mm at the limits of noise, drift and gain" (seed: u32) {
  var rng = random.new(seed)
  spread = each(2.0, 1e6)
  for _ in 0..100 {
    millimeters = 99_990.0 * rng.float()
    light = 112.0 * spread.pow(rng.float())
    var device = AtLimits { millimeters, light, rng: random.new(rng.below(1 << 32)) }
    var driver = Rangefinder()
    found = with Instrument = edit device { driver.measure() }
    expect (F64(found) - millimeters).abs() <= 5.0
  }
}
