import ./helpers { glowing, is_near }
import ./instrument { max_drift }

fn shoot(edit simulator: Simulator, tone: Tone, beam: Beam) -> Sample {
  with Instrument = edit simulator {
    _ = Instrument.laser_on()
    :sample(sample) = Instrument.shoot(tone, beam) else panic("it isn't broken")
    sample
  }
}

test "an echo lags the internal path by its share of a period" {
  var simulator = Simulator([Surface { millimeters: 33_075.0 }])
  echo = shoot(edit simulator, :mhz_10, :outside(0))
  internal = shoot(edit simulator, :mhz_10, :internal)
  expect is_near(echo.lag -% internal.lag, 16_384, 60)
}

test "each step of attenuation halves the echo, until it no longer saturates" {
  var simulator = Simulator([Surface { millimeters: 10_000.0 }])
  expect shoot(edit simulator, :mhz_1, :outside(2)).is_saturated()
  expect is_near(shoot(edit simulator, :mhz_1, :outside(3)).strength, 2_247, 10)
  expect is_near(shoot(edit simulator, :mhz_1, :outside(4)).strength, 1_123, 10)
}

test "two equal echoes half a period apart cancel" {
  near = Surface { millimeters: 30_000.0, reflectance: 0.09 }
  far = Surface { millimeters: 37_350.0, reflectance: 0.139_5 }
  var simulator = Simulator([near, far])
  expect shoot(edit simulator, :mhz_10, :outside(0)).strength < 10
  expect shoot(edit simulator, :mhz_1, :outside(0)).strength > 1_000
}

test "the internal path drifts with temperature and with time" {
  var simulator = Simulator([])
  cold = shoot(edit simulator, :mhz_920, :internal)
  simulator.millidegrees += 20_000
  warm = shoot(edit simulator, :mhz_920, :internal)
  simulator.wait(15m)
  later = shoot(edit simulator, :mhz_920, :internal)
  expect is_near(warm.lag -% cold.lag, turn * 8 / 163, 60)
  expect is_near(later.lag -% warm.lag, turn * 3 / 163, 60)
}

test "the simulator drifts no more than the driver allows while a reference is fresh" {
  // The wander is steepest on the hour, and a strong path keeps the noise small.
  var simulator = Simulator([])
  simulator.internal_strength = 4_000
  tone = each(Tone.all)
  first = shoot(edit simulator, tone, :internal)
  simulator.wait(29_980ms)
  simulator.millidegrees += 498
  later = shoot(edit simulator, tone, :internal)
  expect later.time - first.time == 30_000 and later.millidegrees - first.millidegrees == 500
  expect is_near(i16.wrap(later.lag -% first.lag), 0, max_drift)
}

// So no driver could refuse the pair and still measure the wall.
test "two faint surfaces 20 mm apart differ from a wall between them by less than the noise" {
  pair = Simulator([glowing(80_000, 75.0), glowing(79_980, 75.0)])
  tone = each(Tone.all)
  blend = pair.received(tone, :outside(0))
  lone = Simulator([glowing(79_990, 150.0)]).received(tone, :outside(0))
  expect (blend.x - lone.x).hypot(blend.y - lone.y) < 10.0
}

test "waits that are shorter than a millisecond add up" {
  var simulator = Simulator([])
  for _ in 0..120_000 { simulator.wait(500us) }
  expect shoot(edit simulator, :mhz_1, :internal).time == 60_020
}

test "the clock reads the same however a wait is split up" (waits: List<u32>) {
  var piecemeal = Simulator([]), at_once = Simulator([])
  for micros in waits { piecemeal.wait(Int(micros) * 1us) }
  at_once.wait(waits.sum(micros => Int(micros)) * 1us)
  expect shoot(edit piecemeal, :mhz_1, :internal) == shoot(edit at_once, :mhz_1, :internal)
}

// A default simulator gets this hot after a billion shots, which a soak test takes in minutes.
test "a temperature that's off the thermometer's scale is a fault" {
  var simulator = Simulator([])
  (start, step) = each((i32.max_value() - 2, i32(2)), (i32.min_value() + 2, i32(-2)))
  simulator.millidegrees = start
  simulator.millidegrees_per_shot = step
  expect shoot(edit simulator, :mhz_1, :internal).millidegrees == start + step
  with Instrument = edit simulator { expect Instrument.shoot(:mhz_1, :internal) is :fault }
}

test "a restart is counted, zeroes the clock, and changes the delay by just what's given" {
  var simulator = Simulator([])
  simulator.wait(15m)  // The wander is at its peak, and doesn't go back with the clock.
  change = each(60, 0, -25)
  for _ in 0..3 {
    earlier = shoot(edit simulator, :mhz_246, :internal)
    simulator.restart(F64(change))
    later = shoot(edit simulator, :mhz_246, :internal)
    expect later.starts == earlier.starts + 1 and later.time == 20
    expect is_near(i16.wrap(later.lag -% earlier.lag), turn * change / 610, 60)
  }
}
