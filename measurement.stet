// The state of one measurement, which is the readings that it has taken so far.

import ./attenuator { good_strength }
import ./brightness { Brightness }
import ./instrument { Tone }
import ./reading { Reading, Readings }
import ./reference
import ./unwrap { Windows, slot_count }

// Only `add` changes this, and everything in it follows from the readings.
pub type Measurement {
  // Each tone that has been read, even if that led to a refusal.
  pub readonly readings: [Reading?; slot_count] = [none; slot_count],

  // The rest is what they say about a lone surface. It's needed after every tone, and would be slow
  // to work out each time. First, the distances that each usable echo allows.
  pub readonly windows: Windows = [none; slot_count],
  // The brightness that fits every reading, with all of the noise, and with half of it.
  pub readonly possible: Brightness? = brightness.unknown,
  likely: Brightness? = brightness.unknown,
  // The least and the most that the brightness could be at any one tone.
  dimmest: Int = Int.max_value(),
  brightest: Int = 0,
  // In a weak echo or reference, noise can hide a leaf that's bright enough to spoil a reading.
  pub readonly has_weak_reading: Bool = false,
}

pub fn Measurement.new() -> Measurement { Measurement {} }

pub fn Measurement.add(edit self, tone: Tone, reading: Reading) {
  @readings[Int(tone)] = reading

  Reading { echo, internal } = reading
  possible = brightness.of(echo, internal)
  @possible = @possible?.overlap(possible)
  if @is_uneven() { return }  // There's no lone surface to say any more about.

  @likely = @likely?.overlap(brightness.likely(echo, internal))
  @dimmest = min(@dimmest, possible.least)
  @brightest = max(@brightest, possible.most)
  if min(echo.sample.strength, internal.strength) < good_strength { @has_weak_reading = true }
  if reference.is_usable(echo.sample) {
    @windows[Int(tone)] = reference.window(tone, echo.sample, internal)
  }
}

pub fn Measurement.has_read(self, tone: Tone) -> Bool { @readings[Int(tone)] is not none }

pub fn Measurement.is_empty(self) -> Bool { not Tone.all.any(tone => @has_read(tone)) }

pub fn Measurement.has_extra_tone(self) -> Bool {
  Tone.all.any(tone => not tone.is_main and @has_read(tone))
}

// Says whether no lone surface could have given the readings' strengths.
pub fn Measurement.is_uneven(self) -> Bool { @possible is none }

// Says whether the noise was unusually strong, or else there's a leaf that hardly shows.
pub fn Measurement.is_nearly_uneven(self) -> Bool { @likely is none }

// Says whether the brightness could be a fifth less at one tone than at another, which takes a
// barely usable echo. A leaf needs to hide that much to pass for a wall, at six tones or with one
// outvoted. tests/one_leaf.tests searches for one that needs less.
pub fn Measurement.could_hide_leaf(self) -> Bool { @dimmest / 4 < @brightest / 5 }

pub fn Measurement.reading(self, tone: Tone) -> Reading {
  proved require @has_read(tone)
  claim never panics

  @readings[Int(tone)] else panic("the tone has been read")
}

pub fn Measurement.all_eight(self) -> Readings {
  proved require every slot in 0..slot_count { @readings[slot] is not none }
  claim every slot in 0..slot_count { @readings[slot] == result[slot] }
  claim never panics

  var readings = [@reading(Tone.all[0]); slot_count]
  for slot in 1..slot_count { readings[slot] = @reading(Tone.all[slot]) }
  readings
}
