// Chooses which tone a measurement reads next.

import ./instrument { Tone }
import ./measurement { Measurement }
import ./unwrap { has_candidate, slot_count }
import ./verdict { Slot }

pub const first = Tone.mhz_1

// Five weak readings' windows are wide enough to agree on a blend, or on a surface kilometers away.
// This tone fills a gap between the main ones.
pub const sixth = Tone.mhz_27

// Returns a tone that has to be read before any distance is believed. That's each main tone, and
// then all the others if there's a hint of a leaf, since any of them may show it. With no hint, a
// weak echo or reference still takes the sixth.
pub fn required(so_far: Measurement) -> Tone? {
  claim if result is some(tone) { not so_far.has_read(tone) }
  claim if result is none {
    every tone: Tone { not is_main(tone) or so_far.has_read(tone) }
  }

  claim if result is none and so_far.has_weak_reading {
    so_far.has_read(sixth)
      and (has_candidate(so_far.windows) or every tone: Tone { so_far.has_read(tone) })
  }

  for tone in Tone.all {
    if tone.is_main and not so_far.has_read(tone) { return tone }
  }

  may_be_leaf = so_far.is_nearly_uneven()
    or so_far.could_hide_leaf()
    or so_far.has_weak_reading and not has_candidate(so_far.windows)
  if may_be_leaf { return nearest_unread(so_far, slot_count - 1) }
  if so_far.has_weak_reading and not so_far.has_read(sixth) { sixth } else { none }
}

// Returns the unread tone that can best stand in for the one in the slot. A tie goes to the finer.
pub fn nearest_unread(so_far: Measurement, slot: Slot) -> Tone? {
  claim if result is some(tone) { not so_far.has_read(tone) }
  claim if result is none {
    every tone: Tone { so_far.has_read(tone) }
  }

  for apart in 0..slot_count {
    for near in [slot + apart, slot - apart] {
      if 0 <= near < slot_count and not so_far.has_read(Tone.all[near]) { return Tone.all[near] }
    }
  }

  none
}

// The claims write the main tones out, so that a change to the table can't change a promise.
pub spec fn is_main(tone: Tone) -> Bool { tone is :mhz_1 | :mhz_10 | :mhz_84 | :mhz_246 | :mhz_678 }
