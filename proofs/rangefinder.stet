// Terms and lemmas that are only steps in the proofs. No promise is worded in them.

part of rangefinder

spec fn holds(windows: Windows, tone: Tone, micrometers: Int) -> Bool {
  if windows[Int(tone)] is some(window) {
    unwrap.allows(window, micrometers / 1_000)
      and unwrap.allows(window, micrometers.ceil_div(1_000))
  }
}

spec fn hold_the_truth(windows: Windows) -> Bool {
  every truth in 0..=119_999_000 {
    every tone: Tone {
      if is_read_right(tone, truth) { holds(windows, tone, truth) }
    }
  }
}

// An answer that's near the millimeters on both sides of a surface is near the surface.
proof fn is_accurate_if_near_truth(answer: Int, windows: Windows) {
  require verdict.is_near_truth(answer, windows)
  claim every truth in 0..=119_999_000 {
    every bad: Tone {
      if every tone: Tone { tone == bad or holds(windows, tone, truth) } {
        (answer * 1_000 - truth).abs() <= if holds(windows, bad, truth) { 5_000 } else { 25_000 }
      }
    }
  } by {
    prove verdict.all_others_allow(windows, Int(bad), truth / 1_000)
    prove verdict.all_others_allow(windows, Int(bad), truth.ceil_div(1_000))
  }
}

// Either every window is accepted, or five outvoted one. If any is weak, that takes all eight.
proof fn accepts_enough(fix: verdict.Fix, windows: Windows, is_weak: Bool) {
  require verdict.is_sound(fix, windows)
  require every tone: Tone { not is_main(tone) or windows[Int(tone)] is not none }
  require not is_weak or windows[Int(tones.sixth)] is not none
  require fix.accepted == windows
    or fix.accepted.count(window => window is not none) >= 5
      and (not is_weak or every tone: Tone { windows[Int(tone)] is not none })
  claim fix.accepted.count(window => window is not none) >= if is_weak { 6 } else { 5 }
}

// The windows allow just what the readings so far do, whichever one is left out.
spec fn agree_alike(windows: Windows) -> Bool {
  every distance in 0..120_000 {
    every bad in 0..slot_count {
      do_others_allow(bad, distance) == verdict.all_others_allow(windows, bad, distance)
    }
  }
}

spec fn fits_every_echo(seen: Brightness) -> Bool {
  seen.least <= seen.most
    and every brightness.of(_, _) returned one { one.least <= seen.least and seen.most <= one.most }
}

spec fn holds_the_brightness(seen: Brightness) -> Bool {
  every truth: Size {
    if could_give_every_echo(truth) { seen.least <= truth <= seen.most }
  }
}

spec fn are_real_readings(measurement: Measurement, earlier: References) -> Bool {
  every tone: Tone {
    if measurement.readings[Int(tone)] is some(reading) {
      is_reading_of(tone, reading, earlier.kept(tone))
    }
  }
}

spec fn covers_every_shot(measurement: Measurement) -> Bool {
  every Instrument.shoot(tone, _) returned _ { measurement.readings[Int(tone)] is not none }
}

spec fn are_the_tones_read(measurement: Measurement) -> Bool {
  every tone: Tone {
    measurement.has_read(tone) == (reference.window(tone) returned _)
  }
}

// Only this tone's reading may be new, and it's a real one.
spec fn adds_real_reading(
  tone: Tone,
  now: Measurement,
  earlier: Measurement,
  kept_earlier: References,
) -> Bool {
  (every other: Tone {
    other == tone or now.readings[Int(other)] == earlier.readings[Int(other)]
  })
    and if now.readings[Int(tone)] is some(reading) {
      is_reading_of(tone, reading, kept_earlier.kept(tone))
    }
}

// Only this tone's window is new, and it holds the truth if its samples were right.
spec fn adds_window(tone: Tone, now: Measurement, earlier: Measurement) -> Bool {
  now.has_read(tone)
    and reference.window(tone) returned _
    and (every reference.window(read, _, _) returned window {
      read == tone and now.windows[Int(tone)] == window
    })
    and (every other: Tone {
      other == tone or now.windows[Int(other)] == earlier.windows[Int(other)]
    })
    and (every truth in 0..=119_999_000 {
      if is_read_right(tone, truth) { holds(now.windows, tone, truth) }
    })
    and now.has_weak_reading == (earlier.has_weak_reading or not are_all_strong())
}

// The range keeps just the brightness that fits the new echo too.
spec fn narrows_brightness(now: Brightness?, earlier: Brightness?) -> Bool {
  now is some(narrow)
    and earlier is some(wide)
    and wide.least <= narrow.least
    and narrow.most <= wide.most
    and fits_every_echo(narrow)
    and every truth in wide.least..=wide.most {
      if could_give_every_echo(truth) { narrow.least <= truth <= narrow.most }
    }
}

// The earlier readings are as they were, and each shot since then is behind a real, new one.
spec fn adds_the_rest(now: Measurement, earlier: Measurement, kept_earlier: References) -> Bool {
  (every tone: Tone {
    if earlier.has_read(tone) {
      now.readings[Int(tone)] == earlier.readings[Int(tone)]
    } else if now.readings[Int(tone)] is some(reading) {
      is_reading_of(tone, reading, kept_earlier.kept(tone))
    }
  })
    and every Instrument.shoot(tone, _) returned _ {
      now.has_read(tone) and not earlier.has_read(tone)
    }
}
