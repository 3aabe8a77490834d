// Reads a tone again, to tell whether the scene has changed since its first reading.

import ./attenuator { Echo, has_run_out_of_attenuation }
import ./instrument { Attenuation, Instrument, Tone }
import ./instrument { full_scale, max_attenuation, max_gain_error, max_noise }
import ./measurement { Measurement }
import ./observation { Observation, drift_toward_echo, least_gain, most_gain }
import ./reading { Reading, Readings, is_reading_of }
import ./references { References, are_far_apart, are_kept_or_new, are_others_untouched }
import ./references { is_new_reference_bad, is_new_reference_stale, keeps_new_references }
import ./refusal { Refusal }
import ./wave { Wave }

// This follows a settled distance. Any doubt about it may mean that another surface took the first
// one's place. If the two are equally bright, tones from before and after can still agree on a
// distance where neither is.
pub fn has_surface_changed(settled: Measurement, edit references: References) -> Bool
    fails Refusal {
  proved require settled.has_read(:mhz_1)

  settled.has_extra_tone() and has_changed(:mhz_1, settled.reading(:mhz_1), edit references)
}

// The tone that was read first has had the longest to change, but it takes a fine one to show a
// surface that has only moved a few centimeters.
pub fn has_pair_changed(readings: Readings, edit references: References) -> Bool fails Refusal {
  // Proof steps, for the promises about measuring past a leaf.
  claim keeps_new_references(references) and are_kept_or_new(references, old references)
  claim if succeeds {
    have_both_been_checked(readings) and result == (has_changed returned true)
  }

  has_changed(:mhz_1, readings[Int(Tone.mhz_1)], edit references)
    or has_changed(:mhz_246, readings[Int(Tone.mhz_246)], edit references)
}

// Reads a tone again, and says whether the scene is no longer the one that gave its first reading.
fn has_changed(tone: Tone, first: Reading, edit references: References) -> Bool fails Refusal {
  // **Only this tone** is shot at, and only its reference may be replaced.
  claim every Instrument.shoot(shot, _) returned _ { shot == tone }
  claim keeps_new_references(references) and are_kept_or_new(references, old references)
  claim are_others_untouched(tone, references, old references)

  // **A refusal** gives a true reason.
  claim if fails reason {
    match reason {
      :too_bright => has_run_out_of_attenuation()
      :bad_reference => is_new_reference_bad()
      :drifting => last catch_again(caught, _) returned some(echo)
        and is_new_reference_stale(caught, echo.sample)
      :instrument_fault => Instrument.shoot returned :fault
      else => false
    }
  }

  // **It has changed** if it now saturates, or differs from a new reading with a fresh reference.
  claim before catch_again(caught, echo) { caught == tone and echo == first.echo }
  claim before differ(compared, one, other) {
    compared == tone and one == first and is_reading_of(tone, other, old references.kept(tone))
  }

  claim if succeeds {
    result == (catch_again returned none or differ returned true)
      and (result or differ returned false)
  }

  // **The only other shot** replaces a missing or stale reference.
  claim before Instrument.shoot(_, beam) {
    if catch_again returned _ {
      beam == :internal
        and last catch_again(_, _) returned some(echo)
        and if old references.kept(tone) is some(kept) { are_far_apart(echo.sample, kept) }
    }
  }

  echo = catch_again(tone, first.echo) else return true
  differ(tone, first, Reading { echo, internal: references.fresh_for(tone, echo.sample) })
}

// Catches a tone's echo again at the attenuation that it had, or returns none if it has grown so
// bright that it saturates.
fn catch_again(tone: Tone, first: Echo) -> Echo? fails Refusal {
  // **The echo** is the last shot's, and is unsaturated.
  claim if succeeds and result is some(echo) {
    last Instrument.shoot(shot, beam) returned :sample(sample)
      and shot == tone
      and beam == :outside(echo.attenuation)
      and sample == echo.sample
      and sample.strength < 4_095
  }

  // **A still scene** is never taken to have grown brighter.
  claim if succeeds and result is none {
    last Instrument.shoot(shot, beam) returned :sample(sample)
      and shot == tone
      and beam is :outside(setting)
      and sample.strength >= 4_095
      and not could_saturate(first, setting)
  }

  // **The attenuation** is the first echo's, or one step higher if noise could have saturated that.
  claim before Instrument.shoot(shot, beam) {
    shot == tone and beam is :outside(setting) and is_setting_for_repeat(first, setting)
  }

  if catch_unsaturated(tone, first.attenuation) is some(echo) { return echo }
  if not is_nearly_saturated(first.sample.strength) { return none }

  // Noise and gain alone may have done that, which only one more step can tell.
  if first.attenuation == max_attenuation { fail :too_bright }
  catch_unsaturated(tone, first.attenuation + 1)
}

fn catch_unsaturated(tone: Tone, attenuation: Attenuation) -> Echo? fails Refusal {
  :sample(sample) = Instrument.shoot(tone, :outside(attenuation)) else fail :instrument_fault
  if sample.is_saturated() { none } else { Echo { sample, attenuation } }
}

// Says whether noise and gain alone could saturate the next sample of an echo this strong.
fn is_nearly_saturated(strength: u16) -> Bool {
  (Int(strength) + max_noise) * (100 + max_gain_error)
    >= (full_scale - max_noise) * (100 - max_gain_error)
}

// Says whether no one wave could have given both of these readings of a tone.
fn differ(tone: Tone, first: Reading, second: Reading) -> Bool {
  (one, other) = (Observation(tone, first), Observation(tone, second))

  // Each reading's drift and gain bring the two as near as they can, and noise has to do the rest.
  lag = drift_toward_echo(drift_toward_echo(Wave.at(other.lag - one.lag)))
  drifted = lag * other.brightness
  most_ratio = most_gain / least_gain
  length = min(max(drifted.x, one.brightness / most_ratio), one.brightness * most_ratio)
  error = (drifted - Wave { x: length, y: 0.0 }).length()

  // A reference that corrects both echoes moves them alike, so its noise explains nothing.
  var noise = one.echo_noise * most_ratio + other.echo_noise
  if first.internal != second.internal {
    noise += other.reference_noise * (one.brightness + one.echo_noise) * most_ratio
    noise += one.reference_noise * (other.brightness + other.echo_noise)
  }

  // The floats' rounding mustn't count against readings that are exactly at the limits.
  error > noise * (1.0 + 1e-9)
}

// The rest are terms for claims. Their numbers are written out, so that a change to the code's
// constants can't change a promise.

// The light behind the first echo could saturate the detector at this setting, with 10 of noise on
// each sample and a gain from 99% to 101%.
spec fn could_saturate(first: Echo, setting: Attenuation) -> Bool {
  most_light = ((Int(first.sample.strength) + 10) * 101) << first.attenuation
  most_light >= ((4_095 - 10) * 99) << setting
}

// The first shot is at the echo's own setting. A second is one step higher, and only follows one
// that noise and gain alone could have saturated.
spec fn is_setting_for_repeat(first: Echo, setting: Int) -> Bool {
  if Instrument.shoot never called {
    setting == first.attenuation
  } else {
    setting == first.attenuation + 1
      and last Instrument.shoot(_, beam) returned :sample(sample)
      and beam == :outside(first.attenuation)
      and sample.strength >= 4_095
      and could_saturate(first, first.attenuation)
  }
}

// One of the two tones had changed, or neither had, and each was compared with these readings.
pub spec fn have_both_been_checked(readings: Readings) -> Bool {
  (has_changed returned true
      or has_changed(tone: :mhz_1) returned false and has_changed(tone: :mhz_246) returned false)
    and every has_changed(tone, first) returned _ { first == readings[Int(tone)] }
}
