// The third way to measure, which gives the mean of several ordinary measurements.

part of rangefinder

pub type RoundCount = Int where 1 <= it <= 20

// What a series gives for the field book.
pub data Series {
  // To the nearest millimeter, with a half going up.
  mean: Millimeters,
  // How many distances went into the mean.
  count: RoundCount,
  // The largest of them less the smallest.
  spread: Millimeters,
}

// Takes this many ordinary measurements, and skips the refused ones unless the instrument is to
// blame. If every one is refused, it fails with the last one's reason. If their mean could be a
// blend of two surfaces, it fails with `leaf_in_beam`.
pub fn Rangefinder.measure_series(
  edit self,
  round_count: RoundCount,
  range: Range = Range {},
) -> Series fails Refusal uses instrument.Instrument {
  var rounds = List<Round>()
  for done in 0..round_count {
    round = @take_round(range) catch refusal {
      is_last = done + 1 == round_count
      if ends_series(refusal) or is_last and rounds.is_empty() { fail refusal }
      continue
    }

    rounds.push(round)
  }

  // A leaf that hides the wall for a whole round gives a good distance of its own.
  series = summarize(rounds)
  if not rounds.any(round => round.vouches_for(series.mean)) { fail :leaf_in_beam }
  series
}

fn ends_series(refusal: Refusal) -> Bool { refusal is :instrument_fault | :bad_reference }

fn summarize(rounds: [Round]) -> Series {
  proved require 1 <= rounds.size <= 20

  var total = 0, smallest = rounds[0].distance, largest = rounds[0].distance
  for round in rounds {
    total += round.distance
    smallest = min(smallest, round.distance)
    largest = max(largest, round.distance)
  }

  count = rounds.size
  Series { mean: (2 * total + count) / (2 * count), count, spread: largest - smallest }
}

// Says whether the mean is sure to be within 25 mm of a real surface, going by this round.
//
// A second surface that goes unnoticed pulls a round off its own. At the limits of noise, drift and
// gain, the most that was found is 9 mm, or 19 mm for a weak round. Surfaces within 50 mm of each
// other can pull harder, but everything between those is within 25 mm of one.
fn Round.vouches_for(self, mean: Millimeters) -> Bool {
  pull = if @is_weak { 20 } else { 10 }
  (mean - @distance).abs() + pull <= 25
}
