// The terms that the promises of the three ways to measure are worded in. Most are about the calls
// made so far in one measurement or series. Their numbers are written out, so that a change to the
// code's constants can't change a promise. A term about one module's own job is in that module.

part of rangefinder

// These are about a distance, and the readings behind it.

// The slots hold the window of every reading that this measurement has taken, and nothing else.
spec fn are_the_windows(windows: Windows) -> Bool {
  (every reference.window(tone, _, _) returned window { windows[Int(tone)] == window })
    and every tone: Tone {
      windows[Int(tone)] is none or reference.window(tone) returned _
    }
}

// Any samples behind this tone's reading are within the instrument's noise and drift of the truth.
spec fn is_read_right(tone: Tone, micrometers: Int) -> Bool {
  every reference.window(read, echo, internal) returned _ {
    read != tone or reference.is_right(tone, echo, internal, micrometers)
  }
}

spec fn is_accurate(answer: Int) -> Bool {
  every truth in 0..=119_999_000 {
    every bad: Tone {
      if every tone: Tone { tone == bad or is_read_right(tone, truth) } {
        (answer * 1_000 - truth).abs() <= if is_read_right(bad, truth) { 5_000 } else { 25_000 }
      }
    }
  }
}

// The five main tones were read, and at least one more if any reading was weak.
spec fn has_read_enough() -> Bool {
  (every tone: Tone { not is_main(tone) or reference.window(tone) returned _ })
    and (are_all_strong() or has_read_extra_tone())
}

spec fn has_read_extra_tone() -> Bool {
  any reference.window(tone, _, _) returned _ { not is_main(tone) }
}

// Only the main tones were read, or else 1.2 MHz was read again and hadn't changed.
spec fn is_confirmed() -> Bool {
  not has_read_extra_tone() or rereading.has_changed(tone: :mhz_1) returned false
}

// The distance was settled by at least five accepted readings, or six if any reading was weak.
spec fn has_accepted_enough() -> Bool {
  last verdict.judge(_) returned :settled(fix)
    and fix.accepted.count(window => window is not none) >= if are_all_strong() { 5 } else { 6 }
}

spec fn are_all_strong() -> Bool {
  every reference.window(_, echo, internal) returned _ {
    echo.strength >= 512 and internal.strength >= 512
  }
}

spec fn are_equally_bright() -> Bool {
  every brightness.of(_, _) returned one {
    every brightness.of(_, _) returned other { one.least <= other.most }
  }
}

// These are about a refusal.

spec fn is_true_reason(reason: Refusal) -> Bool {
  match reason {
    :leaf_in_beam => has_flickered()
      or rereading.has_changed returned true
      or every truth: Size { not could_give_every_echo(truth) }
    :too_faint => any Instrument.shoot(_, beam) returned :sample(echo) {
      beam == :outside(0) and echo.strength < 100
    }
    :too_bright => attenuator.has_run_out_of_attenuation()
    :too_near | :too_far => last verdict.judge(_) returned :settled(_) and is_confirmed()
    :disagreement => not could_be_settled()
    :ambiguous => last verdict.judge(windows) returned :doubtful(_)
      and every tone: Tone { windows[Int(tone)] is not none }
    :bad_reference => is_new_reference_bad()
    :drifting => is_stale_for_last_echo()
    :instrument_fault => Instrument.laser_on returned :fault or Instrument.shoot returned :fault
  }
}

// The last echo is one that was caught again, if there is one.
spec fn is_stale_for_last_echo() -> Bool {
  (last rereading.catch_again(tone, _) returned some(echo)
      and is_new_reference_stale(tone, echo.sample))
    or (rereading.catch_again never called
      and last Attenuator.catch_echo(_, tone) returned echo
      and is_new_reference_stale(tone, echo.sample))
}

// A lone surface of this brightness could have given them all.
spec fn could_give_every_echo(truth: Int) -> Bool {
  every brightness.of(echo, internal) returned _ { brightness.could_give(truth, echo, internal) }
}

// An echo was weak with only one more step of attenuation than had saturated the detector.
spec fn has_flickered() -> Bool {
  last Instrument.shoot(tone, beam) returned :sample(weak)
    and beam is :outside(setting)
    and weak.strength < 512
    and any Instrument.shoot(earlier_tone, earlier) returned :sample(strong) {
      earlier_tone == tone
        and earlier is :outside(lower)
        and lower == setting - 1
        and strong.strength >= 4_095
    }
}

// Some distance agrees with every reading so far, or with all but one.
spec fn could_be_settled() -> Bool {
  any distance in 0..120_000 {
    any bad in 0..slot_count { do_others_allow(bad, distance) }
  }
}

spec fn do_others_allow(bad: Int, distance: Int) -> Bool {
  every reference.window(tone, _, _) returned window {
    Int(tone) == bad or unwrap.allows(window, distance)
  }
}

// These are about why a shot is taken.

// Every tone that was shot at has given its reading.
spec fn is_between_tones() -> Bool {
  every Instrument.shoot(tone, _) returned _ { reference.window(tone) returned _ }
}

// The last shot was this tone's echo, and the reference that was kept is no good for it. An echo
// that's too faint only gets one if an earlier echo could show that a leaf has canceled it.
spec fn needs_reference(tone: Tone, kept: Reference?) -> Bool {
  last Instrument.shoot(last_tone, beam) returned :sample(echo)
    and last_tone == tone
    and beam is :outside(_)
    and echo.strength < 4_095
    and (echo.strength >= 100 or reference.window called)
    and if kept is some(internal) { are_far_apart(echo, internal) }
}

spec fn is_unread(tone: Tone) -> Bool {
  every Instrument.shoot(shot, _) returned _ { shot != tone }
}

// These are about a series.

spec fn is_instrument_to_blame() -> Bool {
  Rangefinder.take_round failed :instrument_fault or Rangefinder.take_round failed :bad_reference
}

// The rounds that gave a distance, in order.
spec fn given_rounds() -> [Round] { Rangefinder.take_round.calls.filter_map(call => call.result) }

spec fn are_mixed(rounds: [Round]) -> Bool {
  any one in rounds {
    any other in rounds { one.distance - other.distance > 50 }
  }
}

spec fn is_summary(series: Series, rounds: [Round]) -> Bool {
  // The exact mean is at most half a millimeter under this one, and less than half over it.
  excess = rounds.sum(round => round.distance) - series.mean * rounds.size
  series.count == rounds.size
    and -rounds.size <= 2 * excess < rounds.size
    and (every one in rounds {
      every other in rounds { one.distance - other.distance <= series.spread }
    })
    and any one in rounds {
      any other in rounds { one.distance - other.distance == series.spread }
    }
}

spec fn is_close_to_one(mean: Int, rounds: [Round]) -> Bool {
  any round in rounds {
    (mean - round.distance).abs() <= if round.is_weak { 5 } else { 15 }
  }
}
