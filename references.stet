// Keeps each tone's reference from one measurement to the next, and takes a new one when it's
// stale.

import ./instrument { Instrument, Sample, Tone }
import ./reference { Reference }
import ./refusal { Refusal }
import ./unwrap { slot_count }

pub type References { slots: [Reference?; slot_count] }

pub fn References.new() -> References { References { slots: [none; slot_count] } }

// Returns a reference that's fresh for this echo, which takes a shot unless the kept one is.
pub fn References.fresh_for(edit self, tone: Tone, echo: Sample) -> Reference fails Refusal {
  if @slots[Int(tone)] is some(kept) and reference.is_fresh(kept, echo) { return kept }

  :sample(sample) = Instrument.shoot(tone, :internal) else fail :instrument_fault
  if not reference.is_good_reference(sample) { fail :bad_reference }
  @slots[Int(tone)] = sample
  if not reference.is_fresh(sample, echo) { fail :drifting }
  sample
}

// The rest are terms for claims. Their numbers are written out, so that a change to the code's
// constants can't change a promise.

pub spec fn References.kept(self, tone: Tone) -> Reference? { @slots[Int(tone)] }

// The internal sample is this tone's, whether it was kept or is new, and is fresh for the echo.
pub spec fn is_reference_for(tone: Tone, echo: Sample, internal: Sample, kept: Reference?) -> Bool {
  (kept == internal or Instrument.shoot(tone, :internal) returned :sample(internal))
    and not are_far_apart(echo, internal)
}

pub spec fn are_far_apart(echo: Sample, internal: Sample) -> Bool {
  echo.starts != internal.starts
    or (echo.time - internal.time).abs() > 30_000
    or (Int(echo.millidegrees) - internal.millidegrees).abs() > 500
}

// The last shot was a reference, and it was saturated or too faint.
pub spec fn is_new_reference_bad() -> Bool {
  last Instrument.shoot(_, beam) returned :sample(internal)
    and beam == :internal
    and not (256 <= internal.strength < 4_095)
}

// The last shot was this tone's reference, and it was already stale for the echo.
pub spec fn is_new_reference_stale(tone: Tone, echo: Sample) -> Bool {
  last Instrument.shoot(shot, beam) returned :sample(internal)
    and shot == tone
    and beam == :internal
    and are_far_apart(echo, internal)
}

// Each usable reference that was taken is kept, until another is taken at its tone.
pub spec fn keeps_new_references(now: References) -> Bool {
  after Instrument.shoot(tone, beam) returned answer {
    if beam is :internal and answer is :sample(internal) and 256 <= internal.strength < 4_095 {
      now.kept(tone) == internal
        or any Instrument.shoot(later_tone, later_beam) returned :sample(later) {
          later_tone == tone and later_beam is :internal and 256 <= later.strength < 4_095
        }
    }
  }
}

// Each reference is the one that was kept before, or else was just taken at its own tone.
pub spec fn are_kept_or_new(now: References, earlier: References) -> Bool {
  every tone: Tone {
    now.kept(tone) == earlier.kept(tone)
      or now.kept(tone) is some(new) and Instrument.shoot(tone, :internal) returned :sample(new)
  }
}

pub spec fn are_others_untouched(tone: Tone, now: References, earlier: References) -> Bool {
  every other: Tone { other == tone or now.kept(other) == earlier.kept(other) }
}
