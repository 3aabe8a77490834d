import random
import ./attenuator { Echo }
import ./harsh { Harsh, Light, any_internal, any_pair }
import ./instrument { Attenuation, Sample }

type Strength = u16 where it < 4_095
type Internal = u16 where 256 <= it < 4_095

fn observe(strength: u16, attenuation: Attenuation, internal: Internal) -> Observation {
  sample = Sample { lag: 0, strength, time: 0, millidegrees: 0 }
  echo = Echo { sample, attenuation }
  Observation(:mhz_84, Reading { echo, internal: Sample { ..sample, strength: internal } })
}

// Works back from the samples to the light that arrived, given which way each one's noise pointed.
// The noise, drift and gain are `share` of README.md's limits.
fn true_wave(
  strength: u16,
  attenuation: Attenuation,
  internal: u16,
  share: F64,
  edit rng: random.Rng,
) -> Wave {
  echo = Wave { x: F64(strength), y: 0.0 } + Wave.at(tau * rng.float()) * 10.0 * share
  reference = Wave { x: F64(internal), y: 0.0 } + Wave.at(tau * rng.float()) * 10.0 * share
  gain = 1.0 + share * if rng.chance(0.5) { 0.01 } else { -0.01 }
  steps = share * if rng.chance(0.5) { 163.0 } else { -163.0 }
  unattenuated = echo * F64(1 << attenuation) / gain / reference.length()
  unattenuated.turned_back(reference.direction()).turned(Wave.at(tau * steps / 65_536.0))
}

test "a surface's wave has no lag where the echo's lag puts it" {
  sample = Sample { lag: 60_000, strength: 1_000, time: 0, millidegrees: 0 }
  echo = Echo { sample: Sample { ..sample, lag: 60_000 +% 16_384 }, attenuation: 2 }
  observed = Observation(:mhz_84, Reading { echo, internal: Sample { ..sample, strength: 2_000 } })
  expect observed.brightness == 2.0
  expect observed.wave_from(1_780.0 * 7.25).x.is_near(1.0, 1e-9)
  expect observed.wave_from(1_780.0 * 7.5).y.is_near(1.0, 1e-9)
}

test "every wave within the limits fits, and is within reach" (
  strength: Strength,
  attenuation: Attenuation,
  internal: Internal,
  seed: u16,
) {
  observed = observe(strength, attenuation, internal)
  var rng = random.new(seed)
  for _ in 0..500 {
    wave = true_wave(strength, attenuation, internal, 0.999_999, edit rng)
    direction = Wave.at(tau * rng.float())
    expect observed.misfit(wave) is none
    expect wave.dot(direction) <= observed.reach(direction)
  }
}

test "a wave just past the limits doesn't fit, and is out of reach in its misfit's direction" (
  strength: Strength,
  attenuation: Attenuation,
  internal: Internal,
  seed: u16,
) {
  observed = observe(strength, attenuation, internal)
  var rng = random.new(seed)
  waves = List.filled_by(2_000, _ => true_wave(strength, attenuation, internal, 1.05, edit rng))
  for _ in 0..10 {
    direction = Wave.at(tau * rng.float())
    farthest = waves.max_by(wave => wave.dot(direction)) else panic("there are waves")
    outward = observed.misfit(farthest) else panic("it fits")
    expect farthest.dot(outward) > observed.reach(outward)
  }
}

test "two echoes that cancel fit an echo of no strength" {
  expect observe(0, 0, 3_000).misfit(Wave { x: 0.0, y: 0.0 }) is none
  expect observe(10, 0, 3_000).misfit(Wave { x: 0.0, y: 0.0 }) is none
  expect observe(11, 0, 3_000).misfit(Wave { x: 0.0, y: 0.0 }) is not none
}

// The reference is another sample than the last reading's if it was taken at another time.
fn reading(strength: u16, lag: u16 = 0, internal: Internal = 1_000, time: Size = 0) -> Reading {
  sample = Sample { lag, strength, time, millidegrees: 0 }
  Reading {
    echo: Echo { sample, attenuation: 0 },
    internal: Sample { ..sample, lag: 0, strength: internal },
  }
}

test "two readings' strengths may differ by their gain and noise, and no more" {
  (weaker, stronger) = each((u16(980), u16(1_020)), (89, 111), (0, 20))
  expect not differ(:mhz_1, reading(weaker), reading(stronger))
  expect not differ(:mhz_1, reading(stronger), reading(weaker))
  expect differ(:mhz_1, reading(weaker), reading(stronger + 1))
  expect differ(:mhz_1, reading(stronger + 1), reading(weaker))
}

// Each may drift by 163 steps, and noise turns it by 104 at a strength of 1,000, or 2,100 at 50.
test "two readings' lags may differ by their drift and noise, however faint they are" {
  (strength, within, beyond) = each((u16(1_000), u16(534), u16(540)), (50, 4_520, 4_620))
  start = each(u16(0), 65_300)
  (early, late) = (reading(strength, start), reading(strength, start +% beyond))
  expect not differ(:mhz_246, early, reading(strength, start +% within))
  expect differ(:mhz_246, early, late) and differ(:mhz_246, late, early)
}

test "the same noise can't explain both a strength and a lag" {
  expect not differ(:mhz_1, reading(980), reading(1_019, lag: 326))
  expect not differ(:mhz_1, reading(1_000), reading(1_000, lag: 520))
  expect differ(:mhz_1, reading(980), reading(1_019, lag: 520))
}

test "an echo that's lost in the noise may have any lag" (lag: u16) {
  expect not differ(:mhz_1, reading(10), reading(10, lag))
}

test "a reference's noise only counts if the two readings have different references" {
  first = reading(2_000, internal: 256)
  expect differ(:mhz_1, first, reading(2_200, internal: 256))
  expect not differ(:mhz_1, first, reading(2_200, internal: 256, time: 1))
  expect differ(:mhz_1, first, reading(2_240, internal: 256, time: 1))
}

test "no two readings of a still scene differ, at the limits of noise, drift and gain" (seed: u32) {
  var rng = random.new(seed)
  for _ in 0..20 {
    scene = if rng.chance(0.5) { any_pair(edit rng) } else { [Light(0.0, 200.0 * rng.float())] }
    var device = Harsh {
      scene,
      internal: any_internal(edit rng),
      rng: random.new(rng.below(1 << 32)),
    }

    (first, second) = (device.read_all(), device.read_all())
    for slot, tone in Tone.all {
      expect not differ(tone, first[slot], second[slot])
      expect not differ(tone, first[slot], Reading { ..first[slot], echo: second[slot].echo })
    }
  }
}
