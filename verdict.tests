import ./instrument { Tone }
import ./unwrap { Window }

const main_tones: List<Tone> = [:mhz_1, :mhz_10, :mhz_84, :mhz_246, :mhz_678]
const four_tones: List<Tone> = [:mhz_1, :mhz_10, :mhz_84, :mhz_678]

// A window about as wide as a clear echo's, centered on the distance.
fn window_at(tone: Tone, distance: Int) -> Window {
  reach = tone.period.ceil_div(200)
  Window { period: tone.period, start: (distance - reach).floor_mod(tone.period), width: 2 * reach }
}

fn read_at(tones: [Tone], distance: Int) -> Windows {
  var windows: Windows = [none; slot_count]
  for tone in tones { windows[Int(tone)] = window_at(tone, distance) }
  windows
}

fn answer(windows: Windows) -> Int? {
  if judge(windows) is :settled(fix) { fix.millimeters } else { none }
}

type Inside = Int where 10 <= it <= 100_000

test "the five main tones settle any distance, and so can four" (distance: Inside) {
  expect answer(read_at(each(main_tones, four_tones), distance)) == distance
}

test "three tones don't settle a distance, though they have only one candidate" {
  missing = each(four_tones)
  windows = read_at(four_tones.filter(tone => tone != missing), 42_000)
  expect candidates(windows) is :one(_)
  expect judge(windows) is :doubtful(_)
}

test "with nothing read, the distance is in doubt" { expect judge(read_at([], 0)) is :doubtful(_) }

test "a bad window is set aside once the others can stand without it" {
  bad = each(Tone.all)
  var windows = read_at(Tone.all, 42_000)
  windows[Int(bad)] = window_at(bad, 42_000 + bad.period / 3)
  :settled(fix) = judge(windows) else panic("it should be settled")
  expect fix.millimeters == 42_000
  expect fix.accepted == read_at(Tone.all.filter(tone => tone != bad), 42_000)
}

test "a bad window leaves the distance in doubt if it may not be outvoted" {
  var windows = read_at(Tone.all, 42_000)
  expect judge(windows, may_outvote: false) is :settled(_)
  windows[Int(Tone.mhz_10)] = window_at(:mhz_10, 47_000)
  expect judge(windows, may_outvote: false) is :doubtful(_)
  windows[Int(Tone.mhz_678)] = window_at(:mhz_678, 42_070)
  expect judge(windows, may_outvote: false) == :contradictory
}

test "a bad window among the main tones alone leaves the distance in doubt" {
  bad = each(main_tones)
  var windows = read_at(main_tones, 42_000)
  windows[Int(bad)] = window_at(bad, 42_000 + bad.period * each(1..20) / 20)
  expect judge(windows) is :doubtful(_)
}

test "a bad window among four leaves the distance in doubt, unless it's very little out" {
  bad = each(four_tones)
  var windows = read_at(four_tones, 42_000)
  error = bad.period * each(1..20) / 20
  windows[Int(bad)] = window_at(bad, 42_000 + error)
  if error == 11 {
    // The finest window is so little out that it still touches the next one.
    expect answer(windows) == 42_009
  } else {
    expect judge(windows) is :doubtful(_)
  }
}

test "neither of two windows is set aside if either could be the bad one" {
  var windows = read_at(Tone.all.filter(tone => tone != :mhz_246), 42_000)
  windows[Int(Tone.mhz_920)] = window_at(:mhz_920, 42_006)
  expect judge(windows) == :doubtful(Int(Tone.mhz_678))
}

test "two bad windows are a contradiction" {
  var windows = read_at(Tone.all, 42_000)
  for bad in [Tone.mhz_10, :mhz_678] { windows[Int(bad)] = window_at(bad, 42_000 + bad.period / 3) }
  expect judge(windows) == :contradictory
}

test "several candidates leave the distance in doubt" {
  windows = read_at([:mhz_1, :mhz_678], 42_000)
  expect candidates(windows) is :several
  expect judge(windows) is :doubtful(_)
}

test "four windows don't outvote a fifth" {
  var windows = read_at(four_tones, 42_000)
  windows[Int(Tone.mhz_4)] = window_at(:mhz_4, 50_000)
  expect judge(windows) == :doubtful(Int(Tone.mhz_4))
}

test "five windows don't outvote a sixth, if they would then be too coarse" {
  var windows = read_at([:mhz_1, :mhz_4, :mhz_10, :mhz_27, :mhz_84], 42_000)
  windows[Int(Tone.mhz_246)] = window_at(:mhz_246, 42_300)
  expect judge(windows) == :doubtful(Int(Tone.mhz_246))
}
