// Searches for pairs of surfaces that could have given all eight tones' samples.
//
// A patch holds the pairs whose two distances are in two spans. It's dropped only once no
// brightnesses are left for it, and is otherwise cut in half, so no pair that fits is ever missed.

import math { pi }
import ./mixes { Mix, Mixes }
import ./observation { Observation, Observations }
import ./unwrap { search_end, slot_count }
import ./wave { Wave }

pub data Source { millimeters: F64, brightness: F64 }
pub data Pair { brighter: Source, fainter: Source }

// Distances in millimeters, including both ends.
pub data Span { first: F64, last: F64 }

// Every pair that fits is in one of the patches.
pub type Search { observations: Observations, patches: Deque<Patch>, work_left: Size }

// A search is `unsure` if it's out of time, or a pair is too near the edge of fitting to tell.
pub type Found = pair(Pair) | nothing | unsure

type Patch { brighter: Span, fainter: Span, mixes: Mixes }

// There's no gap at which two surfaces' echoes cancel at every tone. So neither surface can be more
// than this many times as bright as the brightest echo, which a test checks for every gap.
const max_cancellation = 2.0

// A patch takes about a microsecond, so this keeps the answer within a tenth of a second whatever
// the samples are. Most scenes take a few hundred.
const max_patches = 30_000

// A patch that's still undecided at this many millimeters is on the very edge of fitting. Cutting
// it further would use up the time that the next question needs.
const min_width = 0.001

// Waves of length 1, by their lag.
const no_lag = Wave { x: 1.0, y: 0.0 }
const half_turn = Wave { x: -1.0, y: 0.0 }
const axes = [no_lag, half_turn, Wave { x: 0.0, y: 1.0 }, Wave { x: 0.0, y: -1.0 }]

pub fn Search.new(observations: Observations) -> Search {
  var brightest = 0.0
  for observed in observations { brightest = max(brightest, observed.reach(no_lag)) }

  everywhere = Span { first: 0.0, last: F64(search_end) }
  mixes = Mixes(max_cancellation * brightest)
  patch = Patch { brighter: everywhere, fainter: everywhere, mixes }
  Search { observations, patches: Deque.of([patch]), work_left: max_patches }
}

// Looks for a pair that fits, other than those that the caller already expects. `is_expected` is
// given a span for the brighter surface and one for the fainter, and returns true only if it
// expects every pair in them. Those are skipped, and kept for the next call.
pub fn Search.find(edit self, is_expected: pure fn(Span, Span) -> Bool) -> Found {
  var expected = List<Patch>(), found = Found.nothing

  // Large patches go first, or the search would burrow into the very edge of the pairs that fit.
  while found is :nothing and @work_left > 0 {
    decreases @work_left

    @work_left -= 1
    var patch = @patches.pop_front() else break
    if is_expected(patch.brighter, patch.fainter) {
      expected.push(patch)
      continue
    }

    fits = patch.narrow(@observations)
    if patch.mixes.is_empty() { continue }

    pair = patch.middle()
    if fits and not is_expected(pair.brighter.span(), pair.fainter.span()) {
      found = :pair(pair)
    } else if patch.brighter.width() < min_width {
      found = :unsure
    }

    (one, other) = patch.halves()
    @patches.push_back(one)
    @patches.push_back(other)
  }

  if found is :nothing and not @patches.is_empty() { found = :unsure }
  for patch in take expected { @patches.push_back(patch) }
  found
}

// Drops mixes that can't fit anywhere in the patch, and says whether its middle pair fits.
fn Patch.narrow(edit self, observations: Observations) -> Bool {
  var arcs = [(Arc.whole(), Arc.whole()); slot_count]
  for slot, observed in observations {
    arcs[slot] = (Arc(observed, @brighter), Arc(observed, @fainter))
    for axis in axes { @limit(observed, arcs[slot], axis) }
    if @mixes.is_empty() { return false }
  }

  // The axes leave corners that don't fit, so those are cut off as the middle pair runs into them.
  var fits = true
  for slot, observed in observations {
    mix = @mixes.middle()
    (brighter, fainter) = arcs[slot]
    wave = brighter.middle * mix.brighter + fainter.middle * mix.fainter
    outward = observed.misfit(wave) else continue
    fits = false
    @limit(observed, arcs[slot], outward)
    if @mixes.is_empty() { return false }
  }

  fits
}

// Drops the mixes whose wave reaches too far in this direction, wherever the surfaces are.
fn Patch.limit(edit self, observed: Observation, arcs: (Arc, Arc), direction: Wave) {
  least = Mix { brighter: arcs.0.least_along(direction), fainter: arcs.1.least_along(direction) }
  @mixes.keep(least, observed.reach(direction))
}

fn Patch.middle(self) -> Pair {
  mix = @mixes.middle()
  Pair {
    brighter: Source { millimeters: @brighter.middle(), brightness: mix.brighter },
    fainter: Source { millimeters: @fainter.middle(), brightness: mix.fainter },
  }
}

// Cuts the span that leaves more doubt about the wave.
fn Patch.halves(take self) -> (Patch, Patch) {
  most = @mixes.most()
  if most.brighter * @brighter.width() >= most.fainter * @fainter.width() {
    (near, far) = @brighter.halves()
    (Patch { ..self, brighter: near }, Patch { ..self, brighter: far })
  } else {
    (near, far) = @fainter.halves()
    (Patch { ..self, fainter: near }, Patch { ..self, fainter: far })
  }
}

fn Source.span(self) -> Span { Span { first: @millimeters, last: @millimeters } }

fn Span.middle(self) -> F64 { (@first + @last) / 2.0 }

fn Span.width(self) -> F64 { @last - @first }

fn Span.halves(self) -> (Span, Span) {
  (Span { first: @first, last: @middle() }, Span { first: @middle(), last: @last })
}

// The waves at one tone from a surface of brightness 1 that's anywhere in a span. They're turned
// from the middle one by up to the lag of `spread`, either way, so a spread of half a turn covers
// every lag.
type Arc { middle: Wave, spread: Wave }

fn Arc.whole() -> Arc { Arc { middle: no_lag, spread: half_turn } }

fn Arc.new(observed: Observation, span: Span) -> Arc {
  radians = observed.radians_per_mm * span.width() / 2.0
  spread = if radians < pi { Wave.at(radians) } else { half_turn }
  Arc { middle: observed.wave_from(span.middle()), spread }
}

fn Arc.least_along(self, direction: Wave) -> F64 {
  seen = @middle.turned_back(direction)
  if seen.x <= -@spread.x { -1.0 } else { seen.x * @spread.x - seen.y.abs() * @spread.y }
}
