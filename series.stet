// The third way to measure, which gives the mean of several ordinary measurements.

part of rangefinder

pub type RoundCount = Int where 1 <= it <= 20

// What a series gives for the field book.
pub data Series {
  // To the nearest millimeter, with a half going up.
  mean: Millimeters,
  // How many distances went into the mean.
  count: RoundCount,
  // The largest of them less the smallest.
  spread: Millimeters,
}

// Takes this many ordinary measurements, and skips the refused ones unless the instrument is to
// blame. If every one is refused, it fails with the last one's reason.
pub fn Rangefinder.measure_series(
  edit self,
  round_count: RoundCount,
  range: Range = Range {},
) -> Series fails Refusal uses instrument.Instrument {
  var distances = List<Millimeters>()
  for done in 0..round_count {
    distance = @measure(range) catch refusal {
      is_last = done + 1 == round_count
      if ends_series(refusal) or is_last and distances.is_empty() { fail refusal }
      continue
    }

    distances.push(distance)
  }

  summarize(distances)
}

fn ends_series(refusal: Refusal) -> Bool { refusal is :instrument_fault | :bad_reference }

fn summarize(distances: [Millimeters]) -> Series {
  proved require 1 <= distances.size <= 20

  var total = 0, smallest = distances[0], largest = distances[0]
  for distance in distances {
    total += distance
    smallest = min(smallest, distance)
    largest = max(largest, distance)
  }

  count = distances.size
  Series { mean: (2 * total + count) / (2 * count), count, spread: largest - smallest }
}
