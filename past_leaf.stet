// The second way to measure, which looks for a pair of surfaces where the ordinary one gives up.

part of rangefinder

pub type Sighting =
  // The ordinary measurement's distance.
  | lone(Millimeters)
  // Two surfaces share the beam. The target is the farther, whichever is brighter.
  | behind_leaf(target: Millimeters, leaf: Millimeters)
  // Only the brighter of two surfaces could be placed, and it may be the leaf.
  | shared(Millimeters)

// Measures as `measure` does, but tries to see past a leaf that shares the beam. The range doesn't
// apply to that leaf.
pub fn Rangefinder.measure_past_leaf(edit self, range: Range = Range {}) -> Sighting fails Refusal
    uses instrument.Instrument {
  match @survey() {
    :settled(distance) => :lone(range.check(distance))
    :unsettled(refusal, readings) => match placing.place(readings) {
      :both(nearer, farther) => :behind_leaf(target: range.check(farther), leaf: nearer)
      :brighter(distance) => :shared(range.check(distance))
      :neither => fail refusal
    }
  }
}

// The ordinary measurement's distance, or else its refusal and all eight readings.
type Survey = settled(Position) | unsettled(Refusal, Readings)

// Takes every shot, so the laser is off before the search for a pair begins.
fn Rangefinder.survey(edit self) -> Survey fails Refusal {
  _laser = Laser {}
  if Instrument.laser_on() is :fault { fail :instrument_fault }

  var taken: Taken = [none; slot_count]
  distance = @find_distance(edit taken) catch refusal {
    if not could_be_pair(refusal, taken) { fail refusal }
    readings = arrays.map(Tone.all, tone => taken[Int(tone)] else @read_any_echo(tone))
    return :unsettled(refusal, readings)
  }

  :settled(distance)
}

// An echo that's weak one step after it saturated is also `leaf_in_beam`. That leaves the readings
// even, and can't come from a pair that holds still.
fn could_be_pair(refusal: Refusal, taken: Taken) -> Bool {
  refusal is :disagreement | :ambiguous or refusal is :leaf_in_beam and is_uneven(taken)
}

fn is_uneven(taken: Taken) -> Bool {
  var possible = brightness.unknown
  for slot in 0..slot_count {
    Reading { echo, internal } = taken[slot] else continue
    possible = possible.overlap(brightness.of(echo, internal)) else return true
  }

  false
}

// Reads a tone however faint its echo is, since two echoes can cancel.
fn Rangefinder.read_any_echo(edit self, tone: Tone) -> Reading fails Refusal {
  echo = @attenuator.catch_echo(tone)
  Reading { echo, internal: @fresh_reference(tone, echo.sample) }
}
