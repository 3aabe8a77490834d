// Sets the attenuation so that an echo is strong, but doesn't saturate the detector.

import ./instrument { Attenuation, Instrument, Sample, Tone }
import ./instrument { full_scale, max_attenuation, max_noise }
import ./refusal { Refusal }

// An echo this strong isn't worth another shot.
pub const good_strength = 512

// The strongest echo to aim for. It leaves room for a tone that the detector is more sensitive to.
const best_strength = 2_800

// The setting is kept, since the next echo is usually about as bright as the last.
pub type Attenuator { setting: Attenuation }

pub fn Attenuator.new() -> Attenuator { Attenuator { setting: 0 } }

// An unsaturated sample of the outside beam. It's only weak if there was no attenuation left to
// remove.
pub data Echo { sample: Sample, attenuation: Attenuation } where sample.strength < full_scale

// The last shot was this tone's echo, and it was saturated, or else weak at a higher setting. The
// new setting is above any that has saturated.
pub spec fn is_better_setting(tone: Tone, setting: Int) -> Bool {
  last Instrument.shoot(last_tone, beam) returned :sample(echo)
    and last_tone == tone
    and beam is :outside(last_setting)
    and (echo.strength >= 4_095 or echo.strength < 512 and setting < last_setting)
    and saturated_only_below(tone, setting)
}

pub spec fn has_run_out_of_attenuation() -> Bool {
  last Instrument.shoot(_, beam) returned :sample(echo)
    and beam == :outside(15)
    and echo.strength >= 4_095
}

spec fn saturated_only_below(tone: Tone, limit: Int) -> Bool {
  every Instrument.shoot(shot, beam) returned answer {
    if shot == tone and beam is :outside(setting) and answer is :sample(echo) {
      echo.strength < 4_095 or setting < limit
    }
  }
}

pub fn Attenuator.catch_echo(edit self, tone: Tone) -> Echo fails Refusal {
  claim if succeeds {
    last Instrument.shoot(shot, beam) returned :sample(sample)
      and shot == tone
      and beam == :outside(result.attenuation)
      and sample == result.sample
  }

  claim if succeeds { result.sample.strength >= 512 or result.attenuation == 0 }
  claim every Instrument.shoot(_, beam) returned _ { beam is :outside(_) }

  claim before Instrument.shoot(shot, beam) {
    shot == tone
      and beam is :outside(setting)
      and (Instrument.shoot never called or is_better_setting(tone, setting))
  }

  // A setting that has saturated is never tried again, so a flickering echo can't keep this going.
  var least: Attenuation = 0
  loop {
    invariant least <= @setting
    invariant least == 0
      or any Instrument.shoot(shot, beam) returned :sample(sample) {
        shot == tone and beam is :outside(lower) and lower == least - 1 and sample.strength >= 4_095
      }

    // Each retry is at a better setting than the last shot.
    invariant Instrument.shoot never called or is_better_setting(tone, @setting)
    invariant saturated_only_below(tone, least)
    decreases (max_attenuation - least, @setting)

    attenuation = @setting
    :sample(sample) = Instrument.shoot(tone, :outside(attenuation)) else fail :instrument_fault
    if sample.is_saturated() {
      if attenuation == max_attenuation { fail :too_bright }

      // Three steps leave a barely saturated echo strong enough to use. If that wasn't enough, it's
      // far brighter, and it takes fewer shots to overshoot and come back.
      @setting = min(attenuation + if least == 0 { 3 } else { 6 }, max_attenuation)
      least = attenuation + 1
      continue
    }

    @setting = max(least, attenuation - spare_steps(sample.strength))
    if sample.strength >= good_strength or attenuation == 0 { return Echo { sample, attenuation } }

    // A steady echo can't be weak one step after it saturated, so something moved in the beam.
    if @setting == attenuation { fail :leaf_in_beam }
  }
}

// Returns how many times an echo could double without passing the best strength.
fn spare_steps(strength: u16) -> Int {
  claim 0 <= result <= 64

  max(Int(u32(best_strength / (Int(strength) + max_noise)).bit_width()) - 1, 0)
}
