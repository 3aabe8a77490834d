import ./helpers { glowing }
import ./simulator { Simulator }

// Returns the echo from a surface whose unattenuated strength is about `light`, and the shots
// taken.
fn catch_light(edit attenuator: Attenuator, light: F64) -> (Echo, Int) {
  var simulator = Simulator([glowing(10_000, light)])
  echo = with Instrument = edit simulator {
    _ = Instrument.laser_on()
    attenuator.catch_echo(:mhz_1)
  }

  (echo, simulator.shots)
}

test "any echo is brought into range within five shots, from any setting" {
  var attenuator = Attenuator { setting: each(0..=max_attenuation) }
  light = 600.0 * 1.5.powi(each(0..31))
  (echo, shots) = catch_light(edit attenuator, light)
  expect 512 <= echo.sample.strength < 4_095
  expect shots <= 5

  // The same echo then takes only one.
  expect catch_light(edit attenuator, light).1 == 1
}

test "a faint echo is returned once there's no attenuation left to remove" {
  var attenuator = Attenuator { setting: 4 }
  (echo, shots) = catch_light(edit attenuator, 200.0)
  expect echo.attenuation == 0 and shots == 2
}

test "an echo that saturates at every setting is refused" {
  var attenuator = Attenuator()
  expect catch_light(edit attenuator, 2e8) fails :too_bright
}

// Saturates on every other shot, and sees nothing in between.
type Flicker { shots: Int = 0 }

Flicker is Instrument {
  fn laser_on(self) -> Instrument.laser_on { :ready }

  fn laser_off(self) {}

  fn shoot(edit self, _tone: Tone, _beam: instrument.Beam) -> Instrument.shoot {
    @shots += 1
    strength: u16 = if @shots % 2 == 1 { 4_095 } else { 0 }
    :sample(Sample { lag: 0, strength, time: 0, millidegrees: 0 })
  }
}

test "a flickering echo is put down to a leaf" with Instrument = Flicker {} {
  var attenuator = Attenuator()
  expect attenuator.catch_echo(:mhz_1) fails :leaf_in_beam
  expect Instrument.shots <= 32
}
