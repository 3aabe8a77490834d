import random

test "a limit on the sum leaves the fainter surface at most half of it" {
  var mixes = Mixes(8.0)
  mixes.keep(Mix { brighter: 1.0, fainter: 1.0 }, 6.0)
  expect mixes.most() == Mix { brighter: 6.0, fainter: 3.0 }
  expect mixes.middle() == Mix { brighter: 3.0, fainter: 1.0 }
}

test "limits that contradict each other leave nothing" {
  var mixes = Mixes(8.0)
  mixes.keep(Mix { brighter: 1.0, fainter: 0.0 }, 2.0)
  expect not mixes.is_empty()
  mixes.keep(Mix { brighter: 0.0, fainter: -1.0 }, -3.0)
  expect mixes.is_empty()
}

fn any_weights(edit rng: random.Rng) -> Mix {
  Mix { brighter: rng.float() - 0.5, fainter: rng.float() - 0.5 }
}

test "a mix that meets every limit is never lost, and no corner breaks one" (seed: u16) {
  var rng = random.new(seed), mixes = Mixes(1.0), limits = List<(Mix, F64)>()
  brighter = rng.float()
  truth = Mix { brighter, fainter: brighter * rng.float() }
  for _ in 0..30 {
    weights = any_weights(edit rng)
    limit = truth.weighted(weights) + 1e-9 + 0.1 * rng.float().powi(4)
    mixes.keep(weights, limit)
    limits.push((weights, limit))

    probe = any_weights(edit rng)
    expect mixes.corners.any(corner => corner.weighted(probe) >= truth.weighted(probe))
  }

  for (weights, limit) in limits {
    expect mixes.corners.all(corner => corner.weighted(weights) <= limit + 1e-12)
  }
}
