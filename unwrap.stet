// Finds the distances that agree with a set of windows.
//
// One tone's lag gives the distance only up to a whole number of periods, so it allows a window of
// distances that repeats. A candidate is an unbroken stretch of whole millimeters that lies in
// every window.

// This is longer than any tone's period.
pub const max_period = 1 << 17

// The search goes well past the instrument's range. Otherwise a surface just beyond it would be cut
// off at the edge, and look as if it were exactly at the last millimeter.
pub const search_end = 120_000

pub type Period = Int where 1 <= it <= max_period
pub type Position = Int where 0 <= it < search_end

// A window's ends are measured in this many parts of a millimeter.
pub const parts = 65_536

// Allows the millimeters from `start` to `start + width`, plus or minus any number of periods.
pub data Window {
  period: Period,
  start: Int,
  width: Int,
  // How many parts each end was moved outward, to make it a whole millimeter.
  start_rounding: u16 = 0,
  end_rounding: u16 = 0,
} where 0 <= start < period and 0 <= width < period - 1

// A slot for each frequency, from coarse to fine. It's empty unless that frequency is accepted.
pub const slot_count = 8
pub type Windows = [Window?; slot_count]

// A stretch of distances, including both ends.
pub data Stretch { first: Position, last: Position } where first <= last

pub type Candidates = zero | one(Stretch) | several

pub spec fn allows(window: Window, distance: Int) -> Bool {
  (distance - window.start).floor_mod(window.period) <= window.width
}

pub spec fn all_allow(windows: Windows, distance: Int) -> Bool {
  every slot in 0..slot_count {
    if windows[slot] is some(window) { allows(window, distance) }
  }
}

// The distances that agree with every window are exactly those in the stretch.
pub spec fn is_sole_candidate(windows: Windows, stretch: Stretch) -> Bool {
  every distance in 0..search_end {
    all_allow(windows, distance) == (stretch.first <= distance <= stretch.last)
  }
}

pub fn candidates(windows: Windows) -> Candidates {
  claim match result {
    :zero => every distance in 0..search_end { not all_allow(windows, distance) }
    :one(stretch) => is_sole_candidate(windows, stretch)
    :several => any near in 0..search_end {
      any gap in near..search_end {
        any far in gap..search_end {
          all_allow(windows, near) and not all_allow(windows, gap) and all_allow(windows, far)
        }
      }
    }
  }

  first = next_allowed(windows, 0) else return :zero
  last = end_of_stretch(windows, first)
  if next_allowed(windows, last + 1) is none { :one(Stretch { first, last }) } else { :several }
}

pub fn has_candidate(windows: Windows) -> Bool {
  claim result == any distance in 0..search_end { all_allow(windows, distance) }

  next_allowed(windows, 0) is not none
}

// Returns the candidate's millimeter that's nearest to what was measured, with a half going up.
// That's the middle of where the windows overlap, before their ends were rounded or the search cut
// them short.
pub fn nearest_millimeter(windows: Windows, candidate: Stretch) -> Position {
  claim candidate.first <= result <= candidate.last

  var opens = -max_period * parts, closes = (search_end + max_period) * parts
  for slot in 0..slot_count {
    window = windows[slot] else continue
    start = candidate.first - window.phase_at(candidate.first)
    opens = max(opens, start * parts + window.start_rounding)
    closes = min(closes, (start + window.width) * parts - window.end_rounding)
  }

  // Noise can put a surface at either end of the search just outside it.
  (opens + closes + parts).floor_div(2 * parts).clamp(candidate.first, candidate.last)
}

// Returns the nearest distance, from `from` on, that every window allows. A window that doesn't
// allow the current guess moves it to where that window next opens, so the coarse ones cover most
// of the ground in a few leaps, and the fine ones only look inside what's left.
fn next_allowed(windows: Windows, from: Int) -> Position? {
  require 0 <= from <= search_end
  claim if result is some(found) { from <= found and all_allow(windows, found) }
  claim every distance in from..(result else search_end) { not all_allow(windows, distance) }

  var guess = from
  while guess < search_end {
    // A leap never skips a distance that every window allows.
    invariant every distance in from..guess { not all_allow(windows, distance) }
    decreases search_end - guess

    guess += leap(windows, guess) else return guess
  }

  none
}

// Returns how far the coarsest window that rejects `guess` is from opening, or none if none does.
fn leap(windows: Windows, guess: Position) -> Period? {
  claim (result is none) == all_allow(windows, guess)
  claim if result is some(length) {
    every distance in guess..guess + length { not all_allow(windows, distance) }
  }

  for slot in 0..slot_count {
    window = windows[slot] else continue
    phase = window.phase_at(guess)
    if phase > window.width { return window.period - phase }
  }

  none
}

// Returns the last distance before any of the windows that allow `first` closes.
fn end_of_stretch(windows: Windows, first: Position) -> Position {
  proved require all_allow(windows, first)
  claim first <= result
  claim every distance in first..=result { all_allow(windows, distance) }
  claim result == search_end - 1 or not all_allow(windows, result + 1)

  var last = search_end - 1
  for slot in 0..slot_count {
    window = windows[slot] else continue
    last = min(last, first + window.width - window.phase_at(first))
  }

  last
}

// Returns how many millimeters it has been since the window last opened.
fn Window.phase_at(self, distance: Position) -> Int {
  claim 0 <= result < @period
  claim result == (distance - @start).floor_mod(@period)
  claim every later in distance..distance + @period - result {
    (later - @start).floor_mod(@period) == result + later - distance
  }

  // The sum is never negative, and a 32-bit division is quicker than a 64-bit one.
  Int(u32(distance + @period - @start) % u32(@period))
}
