import random
import ./attenuator { Echo }
import ./instrument { Attenuation, Sample }

type Strength = u16 where it < 4_095
type Internal = u16 where 256 <= it < 4_095

fn observe(strength: u16, attenuation: Attenuation, internal: Internal) -> Observation {
  sample = Sample { lag: 0, strength, time: 0, millidegrees: 0 }
  echo = Echo { sample, attenuation }
  Observation(:mhz_84, Reading { echo, internal: Sample { ..sample, strength: internal } })
}

// Works back from the samples to the light that arrived, given which way each one's noise pointed.
// The noise, drift and gain are `share` of README.md's limits.
fn true_wave(
  strength: u16,
  attenuation: Attenuation,
  internal: u16,
  share: F64,
  edit rng: random.Rng,
) -> Wave {
  echo = Wave { x: F64(strength), y: 0.0 } + Wave.at(tau * rng.float()) * 10.0 * share
  reference = Wave { x: F64(internal), y: 0.0 } + Wave.at(tau * rng.float()) * 10.0 * share
  gain = 1.0 + share * if rng.chance(0.5) { 0.01 } else { -0.01 }
  steps = share * if rng.chance(0.5) { 163.0 } else { -163.0 }
  unattenuated = echo * F64(1 << attenuation) / gain / reference.length()
  unattenuated.turned_back(reference.direction()).turned(Wave.at(tau * steps / 65_536.0))
}

test "a surface's wave has no lag where the echo's lag puts it" {
  sample = Sample { lag: 60_000, strength: 1_000, time: 0, millidegrees: 0 }
  echo = Echo { sample: Sample { ..sample, lag: 60_000 +% 16_384 }, attenuation: 2 }
  observed = Observation(:mhz_84, Reading { echo, internal: Sample { ..sample, strength: 2_000 } })
  expect observed.brightness == 2.0
  expect observed.wave_from(1_780.0 * 7.25).x.is_near(1.0, 1e-9)
  expect observed.wave_from(1_780.0 * 7.5).y.is_near(1.0, 1e-9)
}

test "every wave within the limits fits, and is within reach" (
  strength: Strength,
  attenuation: Attenuation,
  internal: Internal,
  seed: u16,
) {
  observed = observe(strength, attenuation, internal)
  var rng = random.new(seed)
  for _ in 0..500 {
    wave = true_wave(strength, attenuation, internal, 0.999_999, edit rng)
    direction = Wave.at(tau * rng.float())
    expect observed.misfit(wave) is none
    expect wave.dot(direction) <= observed.reach(direction)
  }
}

test "a wave just past the limits doesn't fit, and is out of reach in its misfit's direction" (
  strength: Strength,
  attenuation: Attenuation,
  internal: Internal,
  seed: u16,
) {
  observed = observe(strength, attenuation, internal)
  var rng = random.new(seed)
  waves = List.filled_by(2_000, _ => true_wave(strength, attenuation, internal, 1.05, edit rng))
  for _ in 0..10 {
    direction = Wave.at(tau * rng.float())
    farthest = waves.max_by(wave => wave.dot(direction)) else panic("there are waves")
    outward = observed.misfit(farthest) else panic("it fits")
    expect farthest.dot(outward) > observed.reach(outward)
  }
}

test "two echoes that cancel fit an echo of no strength" {
  expect observe(0, 0, 3_000).misfit(Wave { x: 0.0, y: 0.0 }) is none
  expect observe(10, 0, 3_000).misfit(Wave { x: 0.0, y: 0.0 }) is none
  expect observe(11, 0, 3_000).misfit(Wave { x: 0.0, y: 0.0 }) is not none
}
