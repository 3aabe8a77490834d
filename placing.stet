// Decides which of two surfaces in the beam can be given a distance. A surface is only placed if
// every pair that fits has it within `max_error` of that place.

import ./accuracy { max_error }
import ./instrument { Tone }
import ./lone
import ./observation { Observations }
import ./pairs { Pair, Search, Source, Span }
import ./reading { Readings }
import ./unwrap { Position, search_end }

pub type Placed = both(nearer: Position, farther: Position) | brighter(Position) | neither

// A slip or a third surface can mimic one that's fainter than this, compared with the other.
const min_ratio = 0.1

// Surfaces that are meters apart settle in a few rounds, but close ones take many.
const fitting_rounds = 100

// A lone surface, even with one bad frequency, isn't taken for two or put over 25 mm out.
spec fn keeps_lone_surface(placed: Placed, readings: Readings) -> Bool {
  every bad: Tone {
    every truth: Size {
      every micrometers in 0..=119_999_000 {
        if lone.could_give(readings, bad, truth, micrometers) {
          placed is :neither
            or placed is :brighter(position) and (position * 1_000 - micrometers).abs() <= 25_000
        }
      }
    }
  }
}

pub fn place(readings: Readings) -> Placed {
  // **A lone surface** is never placed as a pair, or in the wrong place.
  claim keeps_lone_surface(result, readings)
  claim if result is :both(nearer, farther) { nearer < farther }

  observations = observation.of_each(readings)
  var search = Search(observations)
  :pair(fitting) = search.find((_, _) => false) else return :neither

  // The best fit only proposes the distances. It's the search that shows them to be right.
  best = best_fit(observations, fitting)
  (brighter, fainter) = (position_of(best.brighter), position_of(best.fainter))
  seems_like_two = best.fainter.brightness >= min_ratio * best.brighter.brightness
  if seems_like_two and brighter != fainter and lone.is_ruled_out(readings) {
    // If the two are about equally bright, either may be the brighter in a pair that fits.
    rival = search.find((one, other) => {
      is_near(one, brighter) and is_near(other, fainter)
        or is_near(one, fainter) and is_near(other, brighter)
    })

    if rival is :nothing { return :both(min(brighter, fainter), max(brighter, fainter)) }
  }

  if not lone.is_only_near(readings, brighter) { return :neither }
  rival = search.find((one, _) => is_near(one, brighter))
  if rival is :nothing { :brighter(brighter) } else { :neither }
}

fn is_near(span: Span, position: Position) -> Bool {
  F64(position - max_error) <= span.first and span.last <= F64(position + max_error)
}

// Noise can put the best fit for a surface at either end of the search just outside it.
fn position_of(source: Source) -> Position {
  source.millimeters.round().to_int_clamped(0, search_end - 1)
}

// Returns the nearby pair that leaves the least to noise. One that merely fits may be millimeters
// from it.
fn best_fit(observations: Observations, start: Pair) -> Pair {
  var one = start.brighter, other = start.fainter
  for _ in 0..fitting_rounds {
    one = refit(observations, one, other)
    other = refit(observations, other, one)
  }

  if one.brightness < other.brightness { swap(edit one, edit other) }
  Pair { brighter: one, fainter: other }
}

// Takes one step of weighted least squares, to fit a source to what the other leaves unexplained.
fn refit(observations: Observations, source: Source, other: Source) -> Source {
  var brightness = 0.0, weights = 0.0, pull = 0.0, stiffness = 0.0
  for observed in observations {
    rest = observed.echo() - observed.wave_from(other.millimeters) * other.brightness
    seen = rest.turned_back(observed.wave_from(source.millimeters))
    weight = 1.0 / observed.tolerance().powi(2)
    brightness += weight * seen.x
    weights += weight
    pull += weight * observed.radians_per_mm * seen.y
    stiffness += weight * observed.radians_per_mm.powi(2) * seen.length()
  }

  step = if stiffness > 0.0 { pull / stiffness } else { 0.0 }
  Source { millimeters: source.millimeters + step, brightness: max(brightness / weights, 0.0) }
}
