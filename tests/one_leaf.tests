// Looks for a blend of one leaf and a wall, on an instrument that uses all the noise, drift and
// gain that README.md allows to pass them off as a lone wall somewhere else.
import math { tau }
import rangefinder { Rangefinder }
import ../instrument { Beam, Instrument, Sample, Tone }

// The distances are in millimeters. The wall's echo has a strength of 1, and the leaf's of `ratio`.
type Scene { leaf: F64, wall: F64, ratio: F64 }

type Wave { strength: F64, turns: F64 }

fn Scene.echo(self, tone: Tone) -> Wave {
  near = tau * @leaf / F64(tone.period)
  far = tau * @wall / F64(tone.period)
  x = @ratio * near.cos() + far.cos()
  y = @ratio * near.sin() + far.sin()
  Wave { strength: x.hypot(y), turns: y.atan2(x) / tau }
}

// Returns the least and the greatest strength among the main tones.
fn Scene.extremes(self) -> (F64, F64) {
  var least = F64.infinity(), most = 0.0
  for tone in Tone.all {
    if not tone.is_main { continue }
    strength = @echo(tone).strength
    least = min(least, strength)
    most = max(most, strength)
  }

  (least, most)
}

type Deceiver {
  scene: Scene,
  // Where the wall that it pretends to see is.
  pretended: F64,
  // The true strengths of the reference, and of the faintest echo at a main tone.
  internal: F64,
  faintest: F64,
  // At 0 the detector is as sensitive to every tone, and at 60 it's like the simulator's. The
  // strengths above are those at 678 MHz.
  falloff: F64 = 0.0,
}

Deceiver is Instrument {
  fn laser_on(self) -> Instrument.laser_on { :ready }

  fn laser_off(self) {}

  fn shoot(self, tone: Tone, beam: Beam) -> Instrument.shoot {
    period = F64(tone.period)
    sensitivity = (1.0 + @falloff / 221.0) / (1.0 + @falloff / period)
    (least, most) = @scene.extremes()
    truth = @scene.echo(tone)

    // Gain and drift take the echo as far as they can toward the pretended wall's.
    brighter = ((least * most).sqrt() / truth.strength).ln()
    later = @pretended / period - truth.turns - (@pretended / period - truth.turns).round()
    gain = brighter.clamp(-0.01, 0.01)
    drift = later.clamp(-163.0 / 65_536.0, 163.0 / 65_536.0)
    echo = @faintest / least * truth.strength * sensitivity * (1.0 + gain)
    internal = @internal * sensitivity

    // Noise does the rest, moving the echo one way and the reference the other. Rounding moves a
    // sample by less than 0.6 more, which makes 10.
    (along, across) = (brighter - gain, tau * (later - drift))
    scale = 1.0 / max(along.hypot(across) / 9.4, 1.0 / echo + 1.0 / internal)
    :sample(match beam {
      :outside(attenuation) => {
        light = echo / F64(1 << attenuation)
        sample(light + scale * along, scale * across, truth.turns + drift)
      }
      :internal => sample(internal - scale * along, -scale * across, 0.0)
    })
  }
}

// The wave has these parts along and across the direction that `turns` gives.
fn sample(along: F64, across: F64, turns: F64) -> Sample {
  strength = u16(along.hypot(across).round().to_int_clamped(0, 4_095))
  steps = (turns + across.atan2(along) / tau) * 65_536.0
  lag = steps.round().to_int() else panic("an angle is finite")
  Sample { lag: u16.wrap(lag), strength, time: 0, millidegrees: 0 }
}

fn Scene.is_blend(self, distance: F64) -> Bool {
  (distance - @leaf).abs() > 25.0 and (distance - @wall).abs() > 25.0
}

fn gives_blend(device: Deceiver) -> Bool {
  var driver = Rangefinder()
  found = with Instrument = device { driver.measure() } catch _ { return false }
  device.scene.is_blend(F64(found))
}

// The first looks like a wall at six tones, and the others like one with a slipped frequency.
test "noise doesn't hide one leaf in a barely usable echo" {
  (gap, ratio, behind) = each((52.0, 1.0, 26.0), (1_344.0, 1.6, 663.0), (11_075.0, 1.4, 5_536.0))
  scene = Scene { leaf: 40_000.0, wall: 40_000.0 + gap, ratio }
  for faintest in 90..200 {
    pretended = scene.leaf + behind
    expect not gives_blend(Deceiver { scene, pretended, internal: 270.0, faintest: F64(faintest) })
  }
}
