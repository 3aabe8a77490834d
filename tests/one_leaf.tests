// Looks for a blend of one leaf and a wall, on an instrument that uses all the noise, drift and
// gain that README.md allows to pass them off as a lone wall somewhere else.
import math { tau }
import random
import rangefinder { Rangefinder }
import ../instrument { Beam, Instrument, Sample, Tone }

// The distances are in millimeters. The wall's echo has a strength of 1, and the leaf's of `ratio`.
type Scene { leaf: F64, wall: F64, ratio: F64 }

type Wave { strength: F64, turns: F64 }

fn Scene.echo(self, tone: Tone) -> Wave {
  near = tau * @leaf / F64(tone.period)
  far = tau * @wall / F64(tone.period)
  x = @ratio * near.cos() + far.cos()
  y = @ratio * near.sin() + far.sin()
  Wave { strength: x.hypot(y), turns: y.atan2(x) / tau }
}

// Returns the least and the greatest strength among the main tones.
fn Scene.extremes(self) -> (F64, F64) {
  var least = F64.infinity(), most = 0.0
  for tone in Tone.all {
    if not tone.is_main { continue }
    strength = @echo(tone).strength
    least = min(least, strength)
    most = max(most, strength)
  }

  (least, most)
}

type Deceiver {
  scene: Scene,
  // Where the wall that it pretends to see is.
  pretended: F64,
  // The true strengths of the reference, and of the faintest echo at a main tone.
  internal: F64,
  faintest: F64,
  // At 0 the detector is as sensitive to every tone, and at 60 it's like the simulator's. The
  // strengths above are those at 678 MHz.
  falloff: F64 = 0.0,
}

Deceiver is Instrument {
  fn laser_on(self) -> Instrument.laser_on { :ready }

  fn laser_off(self) {}

  fn shoot(self, tone: Tone, beam: Beam) -> Instrument.shoot {
    period = F64(tone.period)
    sensitivity = (1.0 + @falloff / 221.0) / (1.0 + @falloff / period)
    (least, most) = @scene.extremes()
    truth = @scene.echo(tone)

    // Gain and drift take the echo as far as they can toward the pretended wall's.
    brighter = ((least * most).sqrt() / truth.strength).ln()
    later = @pretended / period - truth.turns - (@pretended / period - truth.turns).round()
    gain = brighter.clamp(-0.01, 0.01)
    drift = later.clamp(-163.0 / 65_536.0, 163.0 / 65_536.0)
    echo = @faintest / least * truth.strength * sensitivity * (1.0 + gain)
    internal = @internal * sensitivity

    // Noise does the rest, moving the echo one way and the reference the other. Rounding moves a
    // sample by less than 0.6 more, which makes 10.
    (along, across) = (brighter - gain, tau * (later - drift))
    scale = 1.0 / max(along.hypot(across) / 9.4, 1.0 / echo + 1.0 / internal)
    :sample(match beam {
      :outside(attenuation) => {
        light = echo / F64(1 << attenuation)
        sample(light + scale * along, scale * across, truth.turns + drift)
      }
      :internal => sample(internal - scale * along, -scale * across, 0.0)
    })
  }
}

// The wave has these parts along and across the direction that `turns` gives.
fn sample(along: F64, across: F64, turns: F64) -> Sample {
  strength = u16(along.hypot(across).round().to_int_clamped(0, 4_095))
  steps = (turns + across.atan2(along) / tau) * 65_536.0
  lag = steps.round().to_int() else panic("an angle is finite")
  Sample { lag: u16.wrap(lag), strength, time: 0, millidegrees: 0 }
}

fn Scene.is_blend(self, distance: F64) -> Bool {
  (distance - @leaf).abs() > 25.0 and (distance - @wall).abs() > 25.0
}

fn gives_blend(device: Deceiver) -> Bool {
  var driver = Rangefinder()
  found = with Instrument = device { driver.measure() } catch _ { return false }
  device.scene.is_blend(F64(found))
}

// The first looks like a wall at six tones, and the others like one with a slipped frequency.
test "noise doesn't hide one leaf in a barely usable echo" {
  (gap, ratio, behind) = each((52.0, 1.0, 26.0), (1_344.0, 1.6, 663.0), (11_075.0, 1.4, 5_536.0))
  scene = Scene { leaf: 40_000.0, wall: 40_000.0 + gap, ratio }
  for faintest in 90..200 {
    pretended = scene.leaf + behind
    expect not gives_blend(Deceiver { scene, pretended, internal: 270.0, faintest: F64(faintest) })
  }
}

// Returns how much farther a pretended wall has to be to pass at this tone, which is 0 if it does.
// The faintest samples can be turned by a fortieth, and the driver allows as much again.
fn shortfall(pretended: F64, tone: Tone, truth: Wave) -> F64 {
  period = F64(tone.period)
  reach = period / 20.0 + 1.0
  past = pretended - truth.turns * period + reach
  phase = past - (past / period).floor() * period
  if phase <= 2.0 * reach { 0.0 } else { period - phase }
}

// Tries a scene with this gap as each wall in range that could pass at all the main tones but one.
fn can_blend(gap: F64, edit rng: random.Rng) -> Bool {
  leaf = (120_000.0 - gap) * rng.float()
  scene = Scene { leaf, wall: leaf + gap, ratio: 7.0.pow(2.0 * rng.float() - 1.0) }

  // No noise can even out strengths that differ by half.
  (least, most) = scene.extremes()
  if least < most / 2.0 { return false }

  echoes = Tone.all.map(tone => scene.echo(tone))
  var pretended = 0.0
  while pretended <= 100_000.0 {
    var shortfalls = [0.0; 8], longest = 0.0, second = 0.0
    for slot, tone in Tone.all {
      shortfalls[slot] = shortfall(pretended, tone, echoes[slot])
      if not tone.is_main { continue }
      second = max(second, min(longest, shortfalls[slot]))
      longest = max(longest, shortfalls[slot])
    }

    // A wall that passes at seven tones is rare and likely to work, so it gets most of the tries.
    if second == 0.0 and scene.is_blend(pretended) {
      passed = shortfalls.count(each => each == 0.0)
      for _ in 0..if passed >= 7 { 20 } else if passed >= 5 { 1 } else { 0 } {
        if gives_blend(faint_device(scene, pretended, edit rng)) { return true }
      }
    }

    pretended += max(second, 8.0)
  }

  false
}

// Noise counts for most where a sample is barely usable, or barely strong.
fn faint_device(scene: Scene, pretended: F64, edit rng: random.Rng) -> Deceiver {
  (faintest, internal) = if rng.chance(0.7) { (92.0, 248.0) } else { (505.0, 505.0) }
  Deceiver {
    scene,
    pretended,
    faintest: faintest * 4.0.pow(rng.float().powi(3)),
    internal: internal * 6.0.pow(rng.float().powi(3)),
    falloff: if rng.chance(0.5) { 0.0 } else { 60.0 },
  }
}

test "no gap between one leaf and a wall gives a blend, at the limits of noise, drift and gain" {
  set_time_limit(120s)
  var rng = random.new(1), blends = List<Int>()
  for gap in 0..120_000 {
    // Close surfaces only blend in a narrow band of gaps, so they're tried more often.
    for _ in 0..if gap < 100 { 200 } else { 1 } {
      if can_blend(F64(gap) + rng.float(), edit rng) { blends.push(gap) }
    }
  }

  expect blends == []
}

// Each time that the laser is turned off, the next deceiver takes over.
type Turns { devices: List<Deceiver>, done: Size = 0 }

Turns is Instrument {
  fn laser_on(self) -> Instrument.laser_on { :ready }

  fn laser_off(edit self) { @done += 1 }

  fn shoot(self, tone: Tone, beam: Beam) -> Instrument.shoot {
    with Instrument = @devices[@done] { Instrument.shoot(tone, beam) }
  }
}

// The leaf outshines the wall in some rounds and not in others, and each round is pulled as far as
// it can be toward the other surface.
test "no series gives a blend, at the limits of noise, drift and gain" {
  set_time_limit(120s)
  var rng = random.new(1), given = 0
  for _ in 0..30_000 {
    gap = 50.0 * 100.0.pow(rng.float().powi(4))
    scene = Scene { leaf: 40_000.0, wall: 40_000.0 + gap, ratio: 1.0 }
    (least, leaf_chance) = (if rng.chance(0.5) { 100.0 } else { 530.0 }, rng.float())
    devices = List.filled_by(rng.between(2, 6), _ => {
      (ratio, pull) = (2.0 * 10.0.pow(rng.float()), 30.0 * rng.float())
      is_leaf = rng.chance(leaf_chance)
      Deceiver {
        scene: Scene { ..scene, ratio: if is_leaf { ratio } else { 1.0 / ratio } },
        pretended: if is_leaf { scene.leaf + pull } else { scene.wall - pull },
        faintest: least * 2.0.pow(rng.float().powi(3)),
        internal: max(least, 270.0),
      }
    })

    var driver = Rangefinder(), turns = Turns { devices }
    series = with Instrument = edit turns { driver.measure_series(devices.size) } catch _ {
      continue
    }

    expect not scene.is_blend(F64(series.mean))
    given += 1
  }

  expect given >= 10_000
}
