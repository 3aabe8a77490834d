// A simulated instrument, for trying the driver without hardware.
//
// Each surface in the beam sends back a wave, and the detector sees their sum, along with noise and
// a delay that drifts. It panics if it's told to shoot while the laser is off.

pub module

import math { tau }
import random
import ./instrument { Beam, Instrument, Sample, Tone, full_scale, turn }

// A caller can set most of the fields to anything, and no value may overflow.
must only panic explicitly

// `reflectance` is 1 for white paper, and hundreds for a surveyor's prism. `share` is the fraction
// of the beam that falls on this surface.
pub data Surface { millimeters: F64, reflectance: F64 = 0.3, share: F64 = 1.0 }
  where 0.0 <= millimeters <= 1e9 and 0.0 <= reflectance <= 1e9 and 0.0 <= share <= 1.0

type Elapsed = Duration where it >= 0s

pub type Simulator {
  // What's in the beam. If it's empty, the beam points at the sky.
  pub scene: List<Surface>,
  pub millidegrees: i32 = 20_000,
  // How much each shot heats the instrument. A shot that would take it off the scale is a fault.
  pub millidegrees_per_shot: i32 = 2,
  // The strength of the internal path at the coarsest tone.
  pub internal_strength: u16 = 3_000,
  // Extra lag on a tone's outside shots, as when its synthesizer slips.
  pub slips: Map<Tone, u16> = Map(),
  // Once it has taken this many shots, every call reports a fault.
  pub breaks_after: Size? = none,
  pub readonly shots: Int = 0,
  pub readonly is_laser_on: Bool = false,
  // The time since it was made. Its own clock only shows the part since the last start.
  time: Elapsed = 0s,
  clock: Elapsed = 0s,
  starts: Int = 1,
  // The millimeters that restarts have added to the delay.
  added_delay: F64 = 0.0,
  rng: random.Rng,
}

const shot_time = 20ms
const noise_deviation = 2.0
const beam_strength = 6e12

// The same seed and the same calls give the same samples.
pub fn Simulator.new(take scene: List<Surface>, seed: Int = 0) -> Simulator {
  Simulator { scene, rng: random.new(seed) }
}

// Moves the instrument's clock on. No real time passes.
pub fn Simulator.wait(edit self, time: Duration) {
  require time >= 0s

  @time += time
  @clock += time
}

// Starts the device again, with its clock at zero and its delay longer by this many millimeters,
// which may be negative. Nothing else changes, so the laser stays as it was.
pub fn Simulator.restart(edit self, delay_change: F64) {
  require delay_change.is_finite()

  @starts += 1
  @clock = 0s
  @added_delay += delay_change
}

pub Simulator is Instrument {
  fn laser_on(edit self) -> Instrument.laser_on {
    @is_laser_on = true
    if @is_broken() { :fault } else { :ready }
  }

  fn laser_off(edit self) { @is_laser_on = false }

  fn shoot(edit self, tone: Tone, beam: Beam) -> Instrument.shoot {
    if not @is_laser_on { panic("a shot was taken with the laser off") }
    if @is_broken() { return :fault }
    @millidegrees = @millidegrees.checked_add(@millidegrees_per_shot) else return :fault
    @shots += 1
    @wait(shot_time)

    wave = @received(tone, beam)
    x = wave.x + noise_deviation * @rng.normal()
    y = wave.y + noise_deviation * @rng.normal()
    strength = u16((x * x + y * y).sqrt().round().to_int_clamped(0, full_scale))
    steps = (y.atan2(x) / tau * F64(turn)).round().to_int() else panic("an angle is finite")
    slip = if beam is :internal { 0 } else { @slips.get(tone) else 0 }
    lag = if strength == full_scale { u16.wrap(@rng.next()) } else { u16.wrap(steps) +% slip }
    :sample(Sample {
      lag,
      strength,
      time: @clock.ms(),
      millidegrees: @millidegrees,
      starts: @starts,
    })
  }
}

fn Simulator.is_broken(self) -> Bool { @breaks_after is some(limit) and @shots >= limit }

// A wave as an arrow, whose length is its strength and whose angle is its lag.
type Wave { x: F64 = 0.0, y: F64 = 0.0 }

fn Wave.add(edit self, strength: F64, turns: F64) {
  @x += strength * (tau * turns).cos()
  @y += strength * (tau * turns).sin()
}

fn Simulator.received(self, tone: Tone, beam: Beam) -> Wave {
  period = F64(tone.period)
  gain = period / (period + 60.0)  // The detector is less sensitive to fine tones.
  delay = @delay_mm(tone)

  var wave = Wave {}
  match beam {
    :internal => wave.add(gain * F64(@internal_strength), delay / period)
    :outside(attenuation) => for surface in @scene {
      strength = gain * surface.strength() / F64(1 << attenuation)
      wave.add(strength, (delay + surface.millimeters) / period)
    }
  }

  wave
}

// What the electronics add to each distance. It grows by 0.4 mm a degree, and wanders by up to 3 mm
// either way over an hour.
fn Simulator.delay_mm(self, tone: Tone) -> F64 {
  wander = 3.0 * (tau * @time.float_seconds() / 3_600.0).sin()
  730.0 + 97.0 * F64(Int(tone)) + 0.0004 * F64(@millidegrees) + wander + @added_delay
}

// The strength of its unattenuated echo, before the detector's sensitivity to the tone.
internal fn Surface.strength(self) -> F64 {
  beam_strength * @reflectance * @share / falloff(@millimeters)
}

// Returns the reflectance that gives that strength, to a surface that has the whole beam.
internal fn reflectance_for(strength: F64, millimeters: F64) -> F64 {
  strength * falloff(millimeters) / beam_strength
}

// Light falls off with the square of the distance, except within the first 300 mm or so.
fn falloff(millimeters: F64) -> F64 { millimeters * millimeters + 300.0 * 300.0 }
