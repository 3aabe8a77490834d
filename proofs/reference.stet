part of reference

// The window is a range of lags, rounded outward to whole millimeters.
spec fn is_rounded(window: Window, tone: Tone, least: Int, most: Int) -> Bool {
  first = (least * tone.period).floor_div(65_536)
  last = (most * tone.period).ceil_div(65_536)
  window.period == tone.period
    and window.start == first.floor_mod(tone.period)
    and window.width == last - first
}

proof fn keeps_the_truth(
  tone: Tone,
  echo: Sample,
  reference: Sample,
  lag: Int,
  tolerance: Int,
  window: Window,
) {
  require lag == (Int(echo.lag) - reference.lag).floor_mod(65_536)
  require tolerance >= 163 + most_turned(echo.strength) + most_turned(reference.strength)
  require is_rounded(window, tone, lag - tolerance, lag + tolerance)
  claim every micrometers in 0..120_000_000 {
    if is_right(tone, echo, reference, micrometers) { allows_both(window, micrometers) }
  }

  signed = Int(echo.lag) - reference.lag
  slack = 163 + most_turned(echo.strength) + most_turned(reference.strength)
  prove every micrometers in 0..120_000_000 {
    every turns: Int {
      if is_between(tone, signed - slack, signed + slack, turns, micrometers) {
        allows_both(window, micrometers)
      }
    }
  } by {
    whole = if signed < 0 { turns - 1 } else { turns }
    rounding_loses_nothing(window, tone, lag - tolerance, lag + tolerance, whole, micrometers)
  }
}

spec fn allows_both(window: Window, micrometers: Int) -> Bool {
  allows(window, micrometers / 1_000) and allows(window, micrometers.ceil_div(1_000))
}

proof fn rounding_loses_nothing(
  window: Window,
  tone: Tone,
  least: Int,
  most: Int,
  turns: Int,
  micrometers: Int,
) {
  require micrometers >= 0, is_rounded(window, tone, least, most)
  require is_between(tone, least, most, turns, micrometers)
  claim allows_both(window, micrometers)

  first = (least * tone.period).floor_div(65_536)
  repeats(window, first, turns, micrometers / 1_000)
  repeats(window, first, turns, micrometers.ceil_div(1_000))
}

proof fn repeats(window: Window, first: Int, turns: Int, distance: Int) {
  require window.start == first.floor_mod(window.period)
  require 0 <= distance - first - turns * window.period <= window.width
  claim allows(window, distance)

  past = distance - first - turns * window.period
  prove distance - window.start == (turns + first.floor_div(window.period)) * window.period + past
}
