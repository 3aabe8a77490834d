// Keeps track of how bright two surfaces could be.
//
// The two brightnesses are kept together, as a convex polygon. Close surfaces need that, since the
// sum of their brightnesses is known far better than either one.

pub data Mix { brighter: F64, fainter: F64 }

pub Mix is vector

pub type Mixes { corners: List<Mix> }

// Returns every mix in which the brighter surface is at most this bright.
pub fn Mixes.new(most: F64) -> Mixes {
  Mixes {
    corners: [
      Mix { brighter: 0.0, fainter: 0.0 },
      Mix { brighter: most, fainter: 0.0 },
      Mix { brighter: most, fainter: most },
    ],
  }
}

pub fn Mixes.is_empty(self) -> Bool { @corners.is_empty() }

// Returns one of the mixes that's well inside the others, provided that there are any.
pub fn Mixes.middle(self) -> Mix {
  var sum = Mix { brighter: 0.0, fainter: 0.0 }
  for corner in @corners { sum += corner }
  sum / F64(@corners.size)
}

// Returns the brightest that each surface could be.
pub fn Mixes.most(self) -> Mix {
  var most = Mix { brighter: 0.0, fainter: 0.0 }
  for corner in @corners {
    most.brighter = max(most.brighter, corner.brighter)
    most.fainter = max(most.fainter, corner.fainter)
  }

  most
}

// Keeps the mixes whose weighted sum is at most the limit.
pub fn Mixes.keep(edit self, weights: Mix, limit: F64) {
  if @corners.all(corner => corner.weighted(weights) <= limit) { return }

  var previous = @corners.last() else return
  var kept = List<Mix>()
  kept.reserve(@corners.size + 1)
  for corner in @corners {
    (from, to) = (previous.weighted(weights) - limit, corner.weighted(weights) - limit)
    if (from <= 0.0) != (to <= 0.0) {
      kept.push(previous + (corner - previous) * (from / (from - to)))
    }

    if to <= 0.0 { kept.push(corner) }
    previous = corner
  }

  @corners = kept
}

fn Mix.weighted(self, weights: Mix) -> F64 {
  @brighter * weights.brighter + @fainter * weights.fainter
}
