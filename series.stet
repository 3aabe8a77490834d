// The third way to measure, which gives the mean of several ordinary measurements.

part of rangefinder

pub type RoundCount = Int where 1 <= it <= 20

// Rounds that are more millimeters apart than this can't both be within 25 mm of one surface.
const max_spread = 2 * max_error

// What a series gives for the field book.
pub data Series {
  // To the nearest millimeter, with a half going up.
  mean: Millimeters,
  // How many distances went into the mean.
  count: RoundCount,
  // The largest of them less the smallest.
  spread: Millimeters,
}

// Takes this many ordinary measurements, and skips the refused ones unless the instrument is to
// blame. If every one is refused, it fails with the last one's reason. It fails with `leaf_in_beam`
// as soon as two distances are over 50 mm apart, or if their mean could be a blend of two surfaces.
pub fn Rangefinder.measure_series(
  edit self,
  round_count: RoundCount,
  range: Range = Range {},
) -> Series fails Refusal uses instrument.Instrument {
  // **The rounds** all use the caller's range, and there are as many as were asked for, unless the
  // instrument or two that are far apart end the series. Then none follows.
  claim Rangefinder.take_round.calls.size <= round_count
  claim Rangefinder.take_round.calls.size == round_count
    or is_instrument_to_blame()
    or are_mixed(given_rounds())
  claim before Rangefinder.take_round(_, used) {
    used == range and not is_instrument_to_blame() and not are_mixed(given_rounds())
  }

  claim never uses Instrument except [Rangefinder.take_round]

  // **The three numbers** are those of the rounds that gave distances.
  claim if succeeds { is_summary(result, given_rounds()) }

  // **The mean** is in range, and close to some round's distance.
  claim if succeeds { range.nearest <= result.mean <= range.farthest }
  claim if succeeds { is_close_to_one(result.mean, given_rounds()) }

  // No distance that went into it is over 50 mm from it, and the spread is no more than that.
  claim if succeeds {
    result.spread <= 50
      and every round in given_rounds() { (round.distance - result.mean).abs() <= 50 }
  }

  // It's no farther from the truth than the worst round, wherever that is, to the micrometer.
  claim if succeeds {
    every truth: Int {
      any round in given_rounds() {
        (result.mean * 1_000 - truth).abs() <= (round.distance * 1_000 - truth).abs()
      }
    }
  }

  // **A refusal** is the last round's if that ended the series, or if no round gave a distance.
  // The only others are for rounds that are far apart, and a mean that's close to no round.
  claim if is_instrument_to_blame() or given_rounds().is_empty() { fails }
  claim if fails reason {
    if is_instrument_to_blame() {
      reason is :instrument_fault | :bad_reference and Rangefinder.take_round failed reason
    } else if given_rounds().is_empty() {
      Rangefinder.take_round failed reason
    } else if are_mixed(given_rounds()) {
      reason == :leaf_in_beam
    } else {
      reason == :leaf_in_beam
        and last summarize(_) returned series
        and is_summary(series, given_rounds())
        and not is_close_to_one(series.mean, given_rounds())
    }
  }

  claim if fails reason and given_rounds().is_empty() {
    after Rangefinder.take_round(_, _) failed refusal {
      refusal == reason or Rangefinder.take_round called
    }
  }

  // **The laser** is off after every answer or refusal.
  claim after Instrument.laser_on() returned _ { Instrument.laser_off called }
  claim terminates

  var rounds = List<Round>()
  for done in 0..round_count {
    invariant rounds == given_rounds() and not are_mixed(rounds)

    round = @take_round(range) catch refusal {
      is_last = done + 1 == round_count
      if ends_series(refusal) or is_last and rounds.is_empty() { fail refusal }
      continue
    }

    // A leaf that hides the wall for a whole round gives a good distance of its own.
    if rounds.any(earlier => (round.distance - earlier.distance).abs() > max_spread) {
      fail :leaf_in_beam
    }

    rounds.push(round)
  }

  series = summarize(rounds)
  if not rounds.any(round => round.vouches_for(series.mean)) { fail :leaf_in_beam }
  series
}

fn ends_series(refusal: Refusal) -> Bool { refusal is :instrument_fault | :bad_reference }

fn summarize(rounds: [Round]) -> Series {
  proved require 1 <= rounds.size <= 20

  // Proof steps, for the promises about the three numbers.
  claim is_summary(result, rounds)
  claim any round in rounds { round.distance <= result.mean }
  claim any round in rounds { round.distance >= result.mean }

  var total = 0, smallest = rounds[0].distance, largest = rounds[0].distance
  for at, round in rounds {
    invariant total == rounds[..at].sum(each => each.distance)
    invariant every each in rounds[..at] { smallest <= each.distance <= largest }
    invariant any each in rounds { each.distance == smallest }
    invariant any each in rounds { each.distance == largest }
    invariant at * smallest <= total <= at * largest

    total += round.distance
    smallest = min(smallest, round.distance)
    largest = max(largest, round.distance)
  }

  count = rounds.size
  Series { mean: (2 * total + count) / (2 * count), count, spread: largest - smallest }
}

// Says whether the mean is sure to be within 25 mm of a real surface, going by this round.
//
// A second surface that goes unnoticed pulls a round off its own. At the limits of noise, drift and
// gain, the most that was found is 9 mm, or 19 mm for a weak round. Surfaces within 50 mm of each
// other can pull harder, but everything between those is within 25 mm of one.
fn Round.vouches_for(self, mean: Millimeters) -> Bool {
  pull = if @is_weak { 20 } else { 10 }
  (mean - @distance).abs() + pull <= max_error
}
