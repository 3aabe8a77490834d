// Decides whether the windows so far, one for each tone that has been read, settle the distance.
//
// Having one candidate isn't enough, since a bad window often lands on a wrong one by chance. So
// the candidate also has to stand with each frequency left out in turn.

import ./accuracy { max_error, max_error_if_all_right }
import ./unwrap { Position, Stretch, Windows, all_allow, candidates, is_sole_candidate }
import ./unwrap { has_candidate, search_end, slot_count }

// How many windows it takes to outvote one. A disagreement often means a leaf, and with a choice
// of which window to drop, four others can agree on a blend of two surfaces by chance.
const min_majority = 5

pub type Slot = Int where 0 <= it < slot_count

// The accepted windows, and the one candidate that agrees with all of them.
pub data Fix { millimeters: Position, candidate: Stretch, accepted: Windows }

// If the verdict is `doubtful`, another frequency near that slot's is the likeliest to help. If
// it's `contradictory`, at least two windows are wrong, and no further one can mend that.
pub type Verdict = settled(Fix) | doubtful(Slot) | contradictory

// The distance agrees with every window, except perhaps the one in `bad`.
pub spec fn all_others_allow(windows: Windows, bad: Int, distance: Int) -> Bool {
  every slot in 0..slot_count {
    if slot != bad and windows[slot] is some(window) { unwrap.allows(window, distance) }
  }
}

// No distance agrees with all the windows but one.
pub spec fn are_two_wrong(windows: Windows) -> Bool {
  every bad in 0..slot_count {
    every distance in 0..search_end { not all_others_allow(windows, bad, distance) }
  }
}

// The fix is in the only candidate, and at most one of the windows wasn't accepted.
pub spec fn is_sound(fix: Fix, windows: Windows) -> Bool {
  is_sole_candidate(fix.accepted, fix.candidate)
    and fix.candidate.first <= fix.millimeters <= fix.candidate.last
    and any left_out in 0..slot_count {
      every slot in 0..slot_count {
        fix.accepted[slot] == windows[slot] or slot == left_out and fix.accepted[slot] is none
      }
    }
}

// Wherever the surface really is, the answer is close to it unless two windows are wrong.
pub spec fn is_near_truth(answer: Int, windows: Windows) -> Bool {
  every truth in 0..search_end {
    (not all_allow(windows, truth) or (answer - truth).abs() <= 5) and every bad in 0..slot_count {
      if all_others_allow(windows, bad, truth) { (answer - truth).abs() <= 25 }
    }
  }
}

pub fn judge(windows: Windows, may_outvote: Bool = true) -> Verdict {
  claim if result is :settled(fix) { is_sound(fix, windows) }
  claim if result is :settled(fix) { is_near_truth(fix.millimeters, windows) }
  claim (result is :contradictory) == are_two_wrong(windows)

  // A window is only outvoted if the windows disagree, and then by at least five others.
  claim if result is :settled(fix) and fix.accepted != windows {
    may_outvote
      and not has_candidate(windows)
      and fix.accepted.count(window => window is not none) >= 5
  }

  match candidates(windows) {
    :one(candidate) => confirm(windows, candidate)
    :several => :doubtful(0)
    :zero if may_outvote => set_one_aside(windows)
    :zero => if is_contradictory(windows) { :contradictory } else { :doubtful(0) }
  }
}

// Says whether the verdict would be `contradictory`, for much less work than finding it.
pub fn is_contradictory(windows: Windows) -> Bool {
  claim result == are_two_wrong(windows)

  if has_candidate(windows) { return false }
  for slot in 0..slot_count {
    if windows[slot] is not none and has_candidate(without(windows, slot)) { return false }
  }

  true
}

// Looks for the one window that keeps the others from agreeing, and judges them without it.
fn set_one_aside(windows: Windows) -> Verdict {
  var suspect: Slot? = none
  for slot in 0..slot_count {
    if windows[slot] is none or candidates(without(windows, slot)) is :zero { continue }
    if suspect is some(first) { return :doubtful(first) }
    suspect = slot
  }

  bad = suspect else return :contradictory
  others = without(windows, bad)
  if others.count(window => window is not none) < min_majority { return :doubtful(bad) }
  if candidates(others) is :one(candidate) and confirm(others, candidate) is :settled(fix) {
    return :settled(fix)
  }

  :doubtful(bad)
}

// Settles on the middle of the only candidate, if it's narrow and rests on no single window.
fn confirm(windows: Windows, candidate: Stretch) -> Verdict {
  proved require is_sole_candidate(windows, candidate)
  claim result is not :contradictory
  claim if result is :settled(fix) {
    fix.accepted == windows and is_sound(fix, windows) and is_near_truth(fix.millimeters, windows)
  }

  millimeters = unwrap.nearest_millimeter(windows, candidate)
  if not is_within(candidate, max_error_if_all_right, millimeters) {
    return :doubtful(slot_count - 1)
  }

  for slot in 0..slot_count {
    if windows[slot] is none { continue }
    :one(wider) = candidates(without(windows, slot)) else return :doubtful(slot)
    if not is_within(wider, max_error, millimeters) { return :doubtful(slot) }
  }

  :settled(Fix { millimeters, candidate, accepted: windows })
}

pub fn is_within(stretch: Stretch, margin: Position, center: Position) -> Bool {
  center - margin <= stretch.first and stretch.last <= center + margin
}

fn without(windows: Windows, slot: Slot) -> Windows {
  claim every distance in 0..search_end {
    all_allow(result, distance) == all_others_allow(windows, slot, distance)
  }

  var others = windows
  others[slot] = none
  others
}
