import random
import ./harsh { Harsh, Light, any_internal, any_pair }
import ./helpers { glowing }
import ./instrument { Sample }
import ./simulator { Simulator }

// Catches an echo again, when its unattenuated strength has become about `light`. Returns the
// attenuation of the echo that was caught, and the shots taken.
fn catch_light_again(strength: u16, attenuation: Attenuation, light: F64) -> (Attenuation?, Int) {
  first = Echo { sample: Sample { lag: 0, strength, time: 0, millidegrees: 0 }, attenuation }
  var simulator = Simulator([glowing(10_000, light)])
  echo = with Instrument = edit simulator {
    _ = Instrument.laser_on()
    catch_again(:mhz_1, first)
  }

  (echo?.attenuation, simulator.shots)
}

test "an echo is caught again at the attenuation that it had, however faint it has become" {
  expect catch_light_again(1_000, 3, each(0.0, 800.0, 8_000.0, 32_000.0)) == (3, 1)
}

test "an echo that now saturates isn't caught again" {
  expect catch_light_again(each(u16(1_000), 3_994), 3, 33_000.0) == (none, 1)
}

test "an echo that noise and gain alone could have saturated is caught again a step higher" {
  strength = each(u16(3_995), 4_094)
  expect catch_light_again(strength, 3, 33_000.0) == (4, 2)
  expect catch_light_again(strength, 3, 66_000.0) == (none, 2)
  expect catch_light_again(strength, 15, 1.4e8) fails :too_bright
}

// The reference is another sample than the last reading's if it was taken at another time.
fn reading_of(strength: u16, lag: u16 = 0, internal: u16 = 1_000, time: Size = 0) -> Reading {
  sample = Sample { lag, strength, time, millidegrees: 0 }
  Reading {
    echo: Echo { sample, attenuation: 0 },
    internal: Sample { ..sample, lag: 0, strength: internal },
  }
}

test "two readings' strengths may differ by their gain and noise, and no more" {
  (weaker, stronger) = each((u16(980), u16(1_020)), (89, 111), (0, 20))
  expect not differ(:mhz_1, reading_of(weaker), reading_of(stronger))
  expect not differ(:mhz_1, reading_of(stronger), reading_of(weaker))
  expect differ(:mhz_1, reading_of(weaker), reading_of(stronger + 1))
  expect differ(:mhz_1, reading_of(stronger + 1), reading_of(weaker))
}

// Each may drift by 163 steps, and noise turns it by 104 at a strength of 1,000, or 2,100 at 50.
test "two readings' lags may differ by their drift and noise, however faint they are" {
  (strength, within, beyond) = each((u16(1_000), u16(534), u16(540)), (50, 4_520, 4_620))
  start = each(u16(0), 65_300)
  (early, late) = (reading_of(strength, start), reading_of(strength, start +% beyond))
  expect not differ(:mhz_246, early, reading_of(strength, start +% within))
  expect differ(:mhz_246, early, late) and differ(:mhz_246, late, early)
}

test "the same noise can't explain both a strength and a lag" {
  expect not differ(:mhz_1, reading_of(980), reading_of(1_019, lag: 326))
  expect not differ(:mhz_1, reading_of(1_000), reading_of(1_000, lag: 520))
  expect differ(:mhz_1, reading_of(980), reading_of(1_019, lag: 520))
}

test "an echo that's lost in the noise may have any lag" (lag: u16) {
  expect not differ(:mhz_1, reading_of(10), reading_of(10, lag))
}

test "a reference's noise only counts if the two readings have different references" {
  first = reading_of(2_000, internal: 256)
  expect differ(:mhz_1, first, reading_of(2_200, internal: 256))
  expect not differ(:mhz_1, first, reading_of(2_200, internal: 256, time: 1))
  expect differ(:mhz_1, first, reading_of(2_240, internal: 256, time: 1))
}

test "no two readings of a still scene differ, at the limits of noise, drift and gain" (seed: u32) {
  var rng = random.new(seed)
  for _ in 0..20 {
    scene = if rng.chance(0.5) { any_pair(edit rng) } else { [Light(0.0, 200.0 * rng.float())] }
    var device = Harsh {
      scene,
      internal: any_internal(edit rng),
      rng: random.new(rng.below(1 << 32)),
    }

    (first, second) = (device.read_all(), device.read_all())
    for slot, tone in Tone.all {
      expect not differ(tone, first[slot], second[slot])
      expect not differ(tone, first[slot], Reading { ..first[slot], echo: second[slot].echo })
    }
  }
}
