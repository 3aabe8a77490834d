part of rangefinder

spec fn holds(windows: Windows, tone: Tone, micrometers: Int) -> Bool {
  if windows[Int(tone)] is some(window) {
    unwrap.allows(window, micrometers / 1_000)
      and unwrap.allows(window, micrometers.ceil_div(1_000))
  }
}

spec fn hold_the_truth(windows: Windows) -> Bool {
  every truth in 0..=119_999_000 {
    every tone: Tone {
      if is_read_right(tone, truth) { holds(windows, tone, truth) }
    }
  }
}

// An answer that's near the millimeters on both sides of a surface is near the surface.
proof fn is_accurate_if_near_truth(answer: Int, windows: Windows) {
  require verdict.is_near_truth(answer, windows)
  claim every truth in 0..=119_999_000 {
    every bad: Tone {
      if every tone: Tone { tone == bad or holds(windows, tone, truth) } {
        (answer * 1_000 - truth).abs() <= if holds(windows, bad, truth) { 5_000 } else { 25_000 }
      }
    }
  } by {
    prove verdict.all_others_allow(windows, Int(bad), truth / 1_000)
    prove verdict.all_others_allow(windows, Int(bad), truth.ceil_div(1_000))
  }
}

spec fn holds_the_brightness(seen: Brightness) -> Bool {
  every truth: Size {
    if could_give_every_echo(truth) { seen.least <= truth <= seen.most }
  }
}

spec fn are_real_readings(measurement: Measurement, earlier: References) -> Bool {
  every tone: Tone {
    if measurement.readings[Int(tone)] is some(reading) {
      is_reading_of(tone, reading, earlier.kept(tone))
    }
  }
}

spec fn covers_every_shot(measurement: Measurement) -> Bool {
  every Instrument.shoot(tone, _) returned _ { measurement.readings[Int(tone)] is not none }
}

// The measurement holds the samples behind each window so far, and no others.
spec fn are_the_readings(measurement: Measurement) -> Bool {
  (every reference.window(tone, echo, internal) returned _ {
    measurement.readings[Int(tone)] is some(reading)
      and reading.echo.sample == echo
      and reading.internal == internal
  })
    and every tone: Tone {
      not measurement.has_read(tone) or reference.window(tone) returned _
    }
}
