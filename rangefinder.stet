// A driver for a phase-shift laser rangefinder that's used among leaves.
//
// Provide `instrument.Instrument`, keep one Rangefinder for it, and call one of these:
// - `measure`, in ordinary.stet
// - `measure_past_leaf`, in past_leaf.stet
// - `measure_series`, in series.stet.
//
// The promises are the claims under bold headings. Nearly all are on those three, and are worded in
// the terms of promises.stet. rereading.stet, placing.stet and `take_round` have the rest. Any
// other claim is a step in their proofs, or says what one small function does.

pub module

part ordinary, past_leaf, series, promises, proofs/rangefinder

import ./accuracy { max_error }
import ./attenuator { Attenuator, is_better_setting }
import ./brightness { Brightness }
import ./instrument { Instrument, Sample, Tone }
import ./laser
import ./measurement { Measurement }
import ./placing
import ./reading { Reading, Readings, is_reading_of }
import ./reference { Reference }
import ./references { References, are_far_apart, are_kept_or_new, are_others_untouched }
import ./references { is_new_reference_bad, is_new_reference_stale, is_reference_for }
import ./references { keeps_new_references }
import ./refusal
import ./rereading
import ./tones { is_main }
import ./unwrap { Position, Windows, slot_count }
import ./verdict

// This covers the whole driver, whose explicit panics are proved never to happen.
// `must not panic` would ask the same of whoever provides the instrument.
must only panic explicitly

pub type Refusal = refusal.Refusal

pub const max_range = 100_000
pub type Millimeters = Int where 0 <= it <= max_range

// The distances that the caller will accept, including both ends.
pub data Range { nearest: Millimeters = 0, farthest: Millimeters = max_range }
  where nearest <= farthest

fn Range.check(self, distance: Position) -> Millimeters fails Refusal {
  if distance < @nearest { fail :too_near }
  if distance > @farthest { fail :too_far }
  distance
}

// What's kept between measurements to save shots. It belongs to one instrument.
pub type Rangefinder { attenuator: Attenuator, references: References }

pub fn Rangefinder.new() -> Rangefinder {
  Rangefinder { attenuator: Attenuator(), references: References() }
}
