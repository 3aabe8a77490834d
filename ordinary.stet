// The first way to measure, which the other two build on. It looks for one surface, and refuses if
// there seems to be a second.

part of rangefinder

// Returns the distance to the surface in the beam, or fails with the reason for giving none.
pub fn Rangefinder.measure(edit self, range: Range = Range {}) -> Millimeters fails Refusal
    uses instrument.Instrument {
  // **A distance** is in range, and in the only candidate that the accepted frequencies leave.
  claim if succeeds {
    range.nearest <= result <= range.farthest
      and any verdict.judge(windows) returned :settled(fix) {
        result == fix.millimeters and verdict.is_sound(fix, windows)
      }
  }

  claim before verdict.judge(windows) { are_the_windows(windows) }

  // **The truth** is within 5 mm if every reading is right, and 25 mm if any one is wrong.
  claim if succeeds {
    any verdict.judge(windows) returned :settled(_) { verdict.is_near_truth(result, windows) }
  }

  // The same holds from the samples on, for a surface that isn't at a whole millimeter.
  claim if succeeds { is_accurate(result) }

  // **The tones** behind a distance are the five main ones, and a sixth if any reading was weak.
  claim if succeeds { has_read_enough() }

  // That many are still accepted if one is outvoted.
  claim if succeeds { has_accepted_enough() }

  // **No two echoes** behind a distance differ in brightness by more than the noise allows.
  claim if succeeds { are_equally_bright() }

  claim before reference.window(_, sample, internal) {
    last brightness.of(echo, internal) returned _ and echo.sample == sample
  }

  // A brightness comes from the echo as it was caught, and from a fresh reference at its own tone.
  claim before brightness.of(echo, internal) {
    last Attenuator.catch_echo(_, tone) returned caught
      and caught == echo
      and is_reference_for(tone, echo.sample, internal, old @references.kept(tone))
  }

  // **1.2 MHz is read again** if the distance took more than the main tones, and only then.
  claim if succeeds { is_confirmed() }
  claim if rereading.has_changed returned true { fails :leaf_in_beam }
  claim before rereading.has_changed(tone, first) {
    tone == :mhz_1
      and has_read_extra_tone()
      and not rereading.has_changed called
      and is_reading_of(:mhz_1, first, old @references.kept(:mhz_1))
  }

  // **A refusal** gives a true reason, and only the range can refuse a confirmed distance.
  claim if fails reason { is_true_reason(reason) }
  claim every verdict.judge(_) returned found {
    if found is :settled(fix) and is_confirmed() {
      if fix.millimeters < range.nearest {
        fails :too_near
      } else if fix.millimeters > range.farthest {
        fails :too_far
      } else {
        succeeds
      }
    }
  }

  // **No shot** is taken once the answer is known, whether that's a distance or a refusal.
  claim before Instrument.shoot(tone, _) {
    if verdict.judge returned :settled(_) {
      tone == :mhz_1 and has_read_extra_tone() and not rereading.has_changed returned _
    } else {
      not reference.window(tone) returned _
    }
  }

  // Nor is one taken once two readings are wrong, and no reading is added to a settled distance.
  claim before Instrument.shoot(_, _) { verdict.judge returned :settled(_) or could_be_settled() }
  claim before rereading.has_changed(_, _) { could_be_settled() }
  claim before reference.window(_, _, _) { not verdict.judge returned :settled(_) }

  // Each other shot begins a tone, retries its echo or replaces its reference.
  claim before Instrument.shoot(tone, beam) {
    // `has_changed` accounts for its own shots.
    verdict.judge returned :settled(_) or match beam {
      :outside(setting) => is_between_tones() or is_better_setting(tone, setting)
      :internal => needs_reference(tone, old @references.kept(tone))
    }
  }

  // **Every reading** comes from an unsaturated echo at its own tone, and a fresh reference.
  claim before reference.window(tone, echo, internal) {
    echo.strength < 4_095
      and 256 <= internal.strength < 4_095
      and is_reference_for(tone, echo, internal, old @references.kept(tone))
  }

  claim before reference.window(tone, echo, _) {
    any Instrument.shoot(shot, beam) returned :sample(sample) {
      shot == tone and beam is :outside(_) and sample == echo
    }
  }

  // **Each usable reference** is kept, so that the next measurement needn't take it again. No other
  // is.
  claim keeps_new_references(@references)
  claim are_kept_or_new(@references, old @references)
  claim every tone: Tone {
    if @references.kept(tone) is some(kept) { 256 <= kept.strength < 4_095 }
  }

  // **The laser** is on for every shot, and off after every answer or refusal.
  claim before Instrument.shoot(_, _) { laser.is_on() }
  claim after Instrument.laser_on() returned _ { Instrument.laser_off called }
  claim terminates

  @take_round(range).distance
}

// An ordinary measurement's distance, and whether any echo or reference behind it was weak.
type Round { distance: Millimeters, is_weak: Bool }

fn Rangefinder.take_round(edit self, range: Range) -> Round fails Refusal {
  // **A round is weak** exactly if one of its readings was. The promises of a series rely on that.
  claim if succeeds { result.is_weak == not are_all_strong() }

  _laser = laser.turn_on()
  var measurement = Measurement()
  distance = range.check(@find_distance(edit measurement))
  Round { distance, is_weak: measurement.has_weak_reading }
}

// Settles a distance, and checks that the scene held still if that took more than the main tones.
fn Rangefinder.find_distance(edit self, edit measurement: Measurement) -> Position fails Refusal {
  proved require measurement == Measurement()

  // Proof step: what measuring past a leaf carries on from.
  claim if fails reason and could_be_pair(reason, measurement) {
    covers_every_shot(measurement) and rereading.has_changed never called
  }

  distance = @settle(edit measurement)
  if rereading.has_surface_changed(measurement, edit @references) { fail :leaf_in_beam }
  distance
}

// Reads tones until they leave no doubt about the distance.
fn Rangefinder.settle(edit self, edit measurement: Measurement) -> Position fails Refusal {
  proved require measurement == Measurement()

  // Proof steps: what the loop has to give the promises about a distance and a refusal.
  claim if succeeds {
    is_accurate(result) and has_read_enough() and has_accepted_enough()
  }

  claim if succeeds { are_equally_bright() and could_be_settled() }
  claim if succeeds {
    any verdict.judge(windows) returned :settled(fix) {
      result == fix.millimeters
        and verdict.is_sound(fix, windows)
        and verdict.is_near_truth(result, windows)
    }
  }

  claim every verdict.judge(_) returned found {
    if found is :settled(fix) { succeeds and result == fix.millimeters }
  }

  claim if fails reason { is_true_reason(reason) }
  claim keeps_new_references(@references) and are_kept_or_new(@references, old @references)

  // Proof steps: what the callers may take from the measurement afterward.
  claim are_real_readings(measurement, old @references)
  claim if succeeds {
    not measurement.is_uneven()
      and measurement.has_read(:mhz_1)
      and measurement.has_extra_tone() == has_read_extra_tone()
      and measurement.has_weak_reading != are_all_strong()
  }

  claim if fails reason and could_be_pair(reason, measurement) { covers_every_shot(measurement) }

  var tone = tones.first
  loop {
    invariant not measurement.has_read(tone) and is_between_tones() and could_be_settled()
    invariant are_real_readings(measurement, old @references) and covers_every_shot(measurement)
    invariant are_the_tones_read(measurement)
    invariant are_the_windows(measurement.windows) and hold_the_truth(measurement.windows)
    invariant measurement.has_weak_reading != are_all_strong()
    invariant measurement.possible is some(possible)
      and fits_every_echo(possible)
      and holds_the_brightness(possible)
    invariant keeps_new_references(@references) and are_kept_or_new(@references, old @references)
    decreases measurement.readings.count(reading => reading is none)

    @read(tone, edit measurement)
    prove are_the_windows(measurement.windows)
    prove hold_the_truth(measurement.windows)
    prove are_the_tones_read(measurement)
    prove could_be_settled() != verdict.are_two_wrong(measurement.windows) by {
      prove agree_alike(measurement.windows)
    }

    if tones.required(measurement) is some(next) {
      if verdict.is_contradictory(measurement.windows) { fail :disagreement }
      tone = next
      continue
    }

    match verdict.judge(measurement.windows, may_outvote: not measurement.could_hide_leaf()) {
      :settled(fix) => {
        proof is_accurate_if_near_truth(fix.millimeters, measurement.windows)
        prove every read: Tone {
          not measurement.has_read(read) or measurement.windows[Int(read)] is not none
        }

        proof accepts_enough(fix, measurement.windows, measurement.has_weak_reading)
        return fix.millimeters
      }
      :contradictory => fail :disagreement
      :doubtful(slot) => tone = tones.nearest_unread(measurement, slot) else fail :ambiguous
    }
  }
}

// Reads one tone, and refuses an echo that's no use for a lone surface.
fn Rangefinder.read(edit self, tone: Tone, edit measurement: Measurement) fails Refusal {
  proved require not measurement.has_read(tone) and not measurement.is_uneven()

  // Proof steps: what each time around the loop in `settle` does.
  claim every Instrument.shoot(shot, _) returned _ { shot == tone }
  claim keeps_new_references(@references) and are_kept_or_new(@references, old @references)
  claim are_others_untouched(tone, @references, old @references)
  claim adds_real_reading(tone, measurement, old measurement, old @references)
  claim if succeeds { adds_window(tone, measurement, old measurement) }
  claim if succeeds {
    narrows_brightness(measurement.possible, old measurement.possible)
  }

  claim if fails reason { reason == :leaf_in_beam or is_true_reason(reason) }
  claim if fails reason and could_be_pair(reason, measurement) { measurement.has_read(tone) }
  claim if fails :leaf_in_beam and not has_flickered() {
    if old measurement.possible is some(possible) {
      every truth in possible.least..=possible.most { not could_give_every_echo(truth) }
    }
  }

  // The echo comes first, so that no shot is spent on a reference if there's nothing to correct.
  echo = @attenuator.catch_echo(tone)
  is_faint = not reference.is_usable(echo.sample)
  if is_faint and measurement.is_empty() { fail :too_faint }

  // A later echo may be faint because a leaf's cancels it, so that's looked for first.
  measurement.add(tone, Reading { echo, internal: @references.fresh_for(tone, echo.sample) })
  if measurement.is_uneven() { fail :leaf_in_beam }
  if is_faint { fail :too_faint }
}
