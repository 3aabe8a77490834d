// The second way to measure, which looks for a pair of surfaces where the ordinary one gives up.

part of rangefinder

pub type Sighting =
  // The ordinary measurement's distance.
  | lone(Millimeters)
  // Two surfaces share the beam. The target is the farther, whichever is brighter.
  | behind_leaf(target: Millimeters, leaf: Millimeters)
  // Only the brighter of two surfaces could be placed, and it may be the leaf.
  | shared(Millimeters)

// Measures as `measure` does, but tries to see past a leaf that shares the beam. The range doesn't
// apply to that leaf.
pub fn Rangefinder.measure_past_leaf(edit self, range: Range = Range {}) -> Sighting fails Refusal
    uses instrument.Instrument {
  // **The ordinary measurement's distance** is a lone answer, with all of its promises.
  claim every Rangefinder.find_distance(_, _) returned distance {
    if distance < range.nearest {
      fails :too_near
    } else if distance > range.farthest {
      fails :too_far
    } else {
      succeeds and result is :lone(given) and given == distance
    }
  }

  claim if succeeds and result is :lone(distance) {
    is_accurate(distance) and has_read_enough() and has_accepted_enough() and is_confirmed()
  }

  // **What's placed** is the answer, unless it's a pair in a scene that has changed. The range only
  // applies to the target.
  claim every placing.place(_) returned placed {
    match placed {
      :both(_, _) if rereading.has_changed returned true => fails :leaf_in_beam
      :both(_, target) | :brighter(target) if target < range.nearest => fails :too_near
      :both(_, target) | :brighter(target) if target > range.farthest => fails :too_far
      :both(nearer, farther) =>
        succeeds and result is :behind_leaf(target, leaf) and (leaf, target) == (nearer, farther)
      :brighter(brighter) => succeeds and result is :shared(distance) and distance == brighter
      :neither => fails
    }
  }

  claim if fails reason {
    not placing.place returned :neither or Rangefinder.find_distance failed reason
  }

  claim if succeeds {
    match result {
      :lone(distance) | :shared(distance) => range.nearest <= distance <= range.farthest
      :behind_leaf(target, leaf) => range.nearest <= target <= range.farthest and leaf < target
    }
  }

  claim if succeeds and result is not :lone(_) { placing.place returned _ }

  // **A pair is only judged** on all eight tones, each with an unsaturated echo and a fresh
  // reference.
  claim before placing.place(readings) {
    every tone: Tone {
      is_reading_of(tone, readings[Int(tone)], old @references.kept(tone))
    }
  }

  // **1.2 MHz and then 246 MHz** are read again first, and compared with those same readings.
  claim before placing.place(readings) { rereading.have_both_been_checked(readings) }
  claim before rereading.has_changed(tone, _) {
    not rereading.has_changed(tone: tone) called
      and (tone == :mhz_1 or tone == :mhz_246 and rereading.has_changed returned false)
  }

  // **No other tone** is read twice, and no shot follows a distance, a change or a refusal that no
  // pair explains.
  claim before Attenuator.catch_echo(_, tone) {
    is_unread(tone) and not rereading.has_changed called
  }

  claim before Instrument.shoot(_, _) { not rereading.has_changed returned true }
  claim before Instrument.shoot(_, _) { not Rangefinder.find_distance returned _ }
  claim before Instrument.shoot(_, _) {
    every Rangefinder.find_distance(_, _) failed reason {
      reason is :leaf_in_beam | :disagreement | :ambiguous
    }
  }

  // **Each usable reference** is kept for either kind of measurement, and no other is.
  claim keeps_new_references(@references)
  claim are_kept_or_new(@references, old @references)

  // **The laser** is on for every shot, and off after every answer or refusal.
  claim before Instrument.shoot(_, _) { laser.is_on() }
  claim after Instrument.laser_on() returned _ { Instrument.laser_off called }
  claim terminates

  match @survey() {
    :settled(distance) => :lone(range.check(distance))
    :unsettled(refusal, readings, has_changed) => match placing.place(readings) {
      // One surface that moves or fades between the tones can look just like two still ones.
      :both(_, _) if has_changed => fail :leaf_in_beam
      :both(nearer, farther) => :behind_leaf(target: range.check(farther), leaf: nearer)
      :brighter(distance) => :shared(range.check(distance))
      :neither => fail refusal
    }
  }
}

// The ordinary measurement's distance, or else its refusal and all eight readings.
type Survey = settled(Position) | unsettled(Refusal, Readings, has_changed: Bool)

// Takes every shot, so the laser is off before the search for a pair begins.
fn Rangefinder.survey(edit self) -> Survey fails Refusal {
  _laser = laser.turn_on()
  var measurement = Measurement()
  distance = @find_distance(edit measurement) catch refusal {
    if not could_be_pair(refusal, measurement) { fail refusal }

    // The proof that each tone is read again with its own first reading is slow without this.
    prove rereading.has_changed never called
    return @survey_pair(refusal, edit measurement)
  }

  :settled(distance)
}

// Reads the tones that are left, and then checks that the scene has held still.
fn Rangefinder.survey_pair(edit self, refusal: Refusal, edit measurement: Measurement) -> Survey
    fails Refusal {
  // Proof steps, for the promises about which tones are read again.
  claim if succeeds {
    result is :unsettled(given, readings, has_changed)
      and given == refusal
      and rereading.have_both_been_checked(readings)
      and has_changed == (rereading.has_changed returned true)
  }

  claim before Attenuator.catch_echo(_, tone) {
    not (old measurement).has_read(tone) and is_unread(tone) and not rereading.has_changed called
  }

  for slot, tone in Tone.all {
    // This is why `all_eight` finds a reading in every slot.
    invariant every done in 0..slot { measurement.readings[done] is not none }
    invariant adds_the_rest(measurement, old measurement, old @references)
    invariant keeps_new_references(@references) and are_kept_or_new(@references, old @references)

    if not measurement.has_read(tone) { measurement.add(tone, @read_any_echo(tone)) }
  }

  readings = measurement.all_eight()
  has_changed = rereading.has_pair_changed(readings, edit @references)
  :unsettled(refusal, readings, has_changed)
}

// Uneven brightness is the only kind of `leaf_in_beam` that a still pair can cause. The others are
// an echo that's weak one step after it saturated, and a tone that has changed.
fn could_be_pair(refusal: Refusal, measurement: Measurement) -> Bool {
  refusal is :disagreement | :ambiguous or measurement.is_uneven()
}

// Reads a tone however faint its echo is, since two echoes can cancel.
fn Rangefinder.read_any_echo(edit self, tone: Tone) -> Reading fails Refusal {
  // Proof steps, for the loop in `survey_pair`.
  claim every Instrument.shoot(shot, _) returned _ { shot == tone }
  claim if succeeds { is_reading_of(tone, result, old @references.kept(tone)) }
  claim keeps_new_references(@references) and are_kept_or_new(@references, old @references)
  claim are_others_untouched(tone, @references, old @references)

  echo = @attenuator.catch_echo(tone)
  Reading { echo, internal: @references.fresh_for(tone, echo.sample) }
}
