import ./helpers { glowing }
import ./simulator { Simulator }

// Returns the echo from a surface whose unattenuated strength is about `light`, and the shots
// taken.
fn catch_light(edit attenuator: Attenuator, light: F64) -> (Echo, Int) {
  var simulator = Simulator([glowing(10_000, light)])
  echo = with Instrument = edit simulator {
    _ = Instrument.laser_on()
    attenuator.catch_echo(:mhz_1)
  }

  (echo, simulator.shots)
}

test "any echo is brought into range within five shots, from any setting" {
  var attenuator = Attenuator { setting: each(0..=max_attenuation) }
  light = 600.0 * 1.5.powi(each(0..31))
  (echo, shots) = catch_light(edit attenuator, light)
  expect 512 <= echo.sample.strength < 4_095
  expect shots <= 5

  // The same echo then takes only one.
  expect catch_light(edit attenuator, light).1 == 1
}

test "a faint echo is returned once there's no attenuation left to remove" {
  var attenuator = Attenuator { setting: 4 }
  (echo, shots) = catch_light(edit attenuator, 200.0)
  expect echo.attenuation == 0 and shots == 2
}

test "an echo that saturates at every setting is refused" {
  var attenuator = Attenuator()
  expect catch_light(edit attenuator, 2e8) fails :too_bright
}

// Saturates on every other shot, and sees nothing in between.
type Flicker { shots: Int = 0 }

Flicker is Instrument {
  fn laser_on(self) -> Instrument.laser_on { :ready }

  fn laser_off(self) {}

  fn shoot(edit self, _tone: Tone, _beam: instrument.Beam) -> Instrument.shoot {
    @shots += 1
    strength: u16 = if @shots % 2 == 1 { 4_095 } else { 0 }
    :sample(Sample { lag: 0, strength, time: 0, millidegrees: 0 })
  }
}

test "a flickering echo is put down to a leaf" with Instrument = Flicker {} {
  var attenuator = Attenuator()
  expect attenuator.catch_echo(:mhz_1) fails :leaf_in_beam
  expect Instrument.shots <= 32
}

// Catches an echo again, when its unattenuated strength has become about `light`. Returns the
// attenuation of the echo that was caught, and the shots taken.
fn catch_light_again(strength: u16, attenuation: Attenuation, light: F64) -> (Attenuation?, Int) {
  first = Echo { sample: Sample { lag: 0, strength, time: 0, millidegrees: 0 }, attenuation }
  var simulator = Simulator([glowing(10_000, light)])
  echo = with Instrument = edit simulator {
    _ = Instrument.laser_on()
    catch_again(:mhz_1, first)
  }

  (echo?.attenuation, simulator.shots)
}

test "an echo is caught again at the attenuation that it had, however faint it has become" {
  expect catch_light_again(1_000, 3, each(0.0, 800.0, 8_000.0, 32_000.0)) == (3, 1)
}

test "an echo that now saturates isn't caught again" {
  expect catch_light_again(each(u16(1_000), 3_994), 3, 33_000.0) == (none, 1)
}

test "an echo that noise and gain alone could have saturated is caught again a step higher" {
  strength = each(u16(3_995), 4_094)
  expect catch_light_again(strength, 3, 33_000.0) == (4, 2)
  expect catch_light_again(strength, 3, 66_000.0) == (none, 2)
  expect catch_light_again(strength, 15, 1.4e8) fails :too_bright
}
