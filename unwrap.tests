import random

fn windows_of(list: [Window]) -> Windows {
  var windows: Windows = [none; slot_count]
  for slot, window in list { windows[slot] = window }
  windows
}

const coarse = Window { period: 129_000, start: 41_500, width: 1_000 }

test "a finer window picks one stretch out of a coarse one" {
  fine = Window { period: 1_570, start: 1_170, width: 20 }
  expect candidates(windows_of([coarse])) == :one(Stretch { first: 41_500, last: 42_500 })
  expect candidates(windows_of([coarse, fine])) == :one(Stretch { first: 41_990, last: 42_010 })
}

test "a window that's too fine leaves several candidates" {
  expect candidates(windows_of([coarse, Window { period: 235, start: 0, width: 4 }])) == :several
}

test "windows that never overlap leave no candidate" {
  expect candidates(windows_of([coarse, Window { period: 13_000, start: 0, width: 99 }])) == :zero
}

test "windows that share one millimeter agree" {
  touching = Window { period: 13_000, start: 3_500, width: 99 }
  expect candidates(windows_of([coarse, touching])) == :one(Stretch { first: 42_500, last: 42_500 })
}

test "a stretch stops at each end of the search" {
  around_zero = Window { period: 129_000, start: 128_990, width: 20 }
  expect candidates(windows_of([around_zero])) == :one(Stretch { first: 0, last: 10 })
  expect candidates(windows_of([])) == :one(Stretch { first: 0, last: 119_999 })
}

fn nearest_in(list: [Window]) -> Int {
  :one(candidate) = candidates(windows_of(list)) else panic("there should be one candidate")
  nearest_millimeter(windows_of(list), candidate)
}

test "the nearest millimeter goes by the ends before they were rounded, and a half goes up" {
  fine = Window { period: 1_570, start: 1_179, width: 3, start_rounding: 500, end_rounding: 500 }
  expect nearest_in([coarse, fine]) == 42_001
  expect nearest_in([coarse, Window { ..fine, start_rounding: 499 }]) == 42_000
  expect nearest_in([coarse, Window { ..fine, end_rounding: 501 }]) == 42_000
}

test "the nearest millimeter goes by the window that's the tightest at each end" {
  fine = Window { period: 1_570, start: 1_179, width: 9, start_rounding: 500, end_rounding: 9_000 }
  finer = Window { period: 1_999, start: 15, width: 8, start_rounding: 9, end_rounding: 400 }
  expect nearest_in([coarse, fine, finer]) == 42_001
  expect nearest_in([coarse, fine, Window { ..finer, end_rounding: 600 }]) == 42_000
}

test "the start of the search doesn't move the nearest millimeter, unless it's before zero" {
  expect nearest_in([Window { period: 129_000, start: 128_997, width: 8 }]) == 1
  expect nearest_in([Window { period: 129_000, start: 128_993, width: 8 }]) == 0
}

// The plain version marks every millimeter of every window, and then reads off the stretches.
fn plain_candidates(list: [Window]) -> Candidates {
  var votes = List.filled(search_end, 0)
  for window in list {
    for opening in window.start - window.period..search_end by window.period {
      for distance in max(opening, 0)..min(opening + window.width + 1, search_end) {
        votes[distance] += 1
      }
    }
  }

  first = votes.find(list.size) else return :zero
  last = votes.find_last_where(count => count == list.size) else panic("there is a first")
  is_unbroken = votes[first..=last].all(count => count == list.size)
  if is_unbroken { :one(Stretch { first, last }) } else { :several }
}

test "the search agrees with a scan of every millimeter" (seed: u32, count: u8) {
  var rng = random.new(seed), list = List<Window>()
  target = rng.below(search_end)
  for _ in 0..count % (slot_count + 1) {
    period = rng.between(20, max_period >> rng.below(12))
    width = rng.below(period / 8)

    // Most windows hold the target, or there would hardly ever be a candidate.
    start = if rng.chance(0.85) { target - rng.between(0, width) } else { rng.below(period) }
    list.push(Window { period, start: start.floor_mod(period), width })
  }

  expect candidates(windows_of(list)) == plain_candidates(list)
}
