// Works out whether a lone surface with one bad frequency could have given eight readings.
//
// In a faint echo, noise and a slip together can look just like a leaf. So fitting a pair isn't
// enough to show that there is one.

import ./accuracy { max_error }
import ./brightness
import ./instrument { Tone }
import ./reading { Reading, Readings }
import ./reference
import ./unwrap { Candidates, Position, Windows, candidates, slot_count }
import ./verdict

// A surface of this brightness and distance could have given every reading but the bad one. An echo
// under 100 may have any lag.
pub spec fn could_give(readings: Readings, bad: Tone, truth: Size, micrometers: Int) -> Bool {
  every tone: Tone {
    echo = readings[Int(tone)].echo
    internal = readings[Int(tone)].internal
    tone == bad
      or brightness.could_give(truth, echo, internal)
        and (echo.sample.strength < 100
          or reference.is_right(tone, echo.sample, internal, micrometers))
  }
}

pub fn is_ruled_out(readings: Readings) -> Bool {
  Tone.all.all(bad => lone_candidates(readings, bad) is :zero)
}

// Says whether every such surface is within 25 mm of the position.
pub fn is_only_near(readings: Readings, position: Position) -> Bool {
  Tone.all.all(bad => match lone_candidates(readings, bad) {
    :zero => true
    :one(stretch) => verdict.is_within(stretch, max_error, position)
    :several => false
  })
}

fn lone_candidates(readings: Readings, bad: Tone) -> Candidates {
  claim every truth: Size {
    every micrometers in 0..=119_999_000 {
      if could_give(readings, bad, truth, micrometers) {
        result is :several
          or result is :one(stretch)
            and stretch.first * 1_000 <= micrometers <= stretch.last * 1_000
      }
    }
  }

  var possible = brightness.unknown, windows: Windows = [none; slot_count]
  for slot, tone in Tone.all {
    invariant every truth: Size {
      every micrometers in 0..=119_999_000 {
        if could_give(readings, bad, truth, micrometers) {
          possible.least <= truth <= possible.most
            and unwrap.all_allow(windows, micrometers / 1_000)
            and unwrap.all_allow(windows, micrometers.ceil_div(1_000))
        }
      }
    }

    if tone == bad { continue }
    Reading { echo, internal } = readings[slot]
    possible = possible.overlap(brightness.of(echo, internal)) else return :zero
    if reference.is_usable(echo.sample) {
      windows[slot] = reference.window(tone, echo.sample, internal)
    }
  }

  candidates(windows)
}
