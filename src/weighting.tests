import random { Rng }

const old_effect = [-0.12, -0.08, -0.02, 0.0]
const new_effect = [-0.8, -0.8, -0.7, -0.5]

// Mottling moves every band together, by more than the old ink moves any.
fn pixel(edit rng: Rng, old_ink: F64, new_ink: F64) -> List<F64> {
  mottling = 0.15 * rng.normal()
  List.filled_by(4, band => {
    1.0 + old_ink * old_effect[band] + new_ink * new_effect[band] + mottling + 0.004 * rng.normal()
  })
}

fn tally_of(count: Int, make: fn(Kind) -> List<F64>) -> Tally {
  bands = make(:parchment).size
  var tally = Tally(bands)
  for kind in Kind.all {
    var pixels = Vectors(bands)
    for _ in 0..count {
      shares = make(kind)
      pixels.push(band => shares[band])
    }

    tally.add(kind, pixels)
  }

  tally
}

fn marked(edit rng: Rng, count: Int) -> Tally {
  tally_of(count, kind => pixel(edit rng, F64(Int(kind == :old_ink)), F64(Int(kind == :new_ink))))
}

fn Weighting.score(self, weights: [F64], pixel: [F64]) -> F64 {
  math.dot(weights, difference(pixel, @parchment))
}

fn Weighting.misfit(self, pixel: [F64]) -> F64 {
  math.sum_of(@misfits, weights => @score(weights, pixel).powi(2)).sqrt()
}

test "each ink scores 1 on its own samples, and 0 on the others" (seed: u32) {
  var rng = random.new(seed)
  tally = marked(edit rng, 50)
  learned = tally.learn()
  for kind in Kind.all {
    mean = tally.cluster(kind).mean
    expect learned.score(learned.old_ink.weights, mean).is_near(F64(Int(kind == :old_ink)), 1e-9)
    expect learned.score(learned.new_ink.weights, mean).is_near(F64(Int(kind == :new_ink)), 1e-9)
    expect learned.misfit(mean) < 1e-9
  }
}

test "no other such weighting has less noise" (seed: u32) {
  var rng = random.new(seed)
  tally = marked(edit rng, 50)
  learned = tally.learn()
  clusters = Kind.all.map(kind => tally.cluster(kind))

  // Adding misfit weights changes no kind's mean score, so it gives every rival.
  best = each(learned.old_ink.weights, learned.new_ink.weights)
  var rival = copy best
  for weights in learned.misfits { matrix.add_scaled(edit rival, weights, 0.01 * rng.normal()) }
  expect math.sum_of(clusters, cluster => matrix.variance_along(cluster.covariance, best))
    < math.sum_of(clusters, cluster => matrix.variance_along(cluster.covariance, rival))
}

test "the spread and the misfit hold for pixels that weren't marked" {
  var rng = random.new(1)
  learned = marked(edit rng, 200).learn()
  fresh = List.filled_by(2000, _ => pixel(edit rng, 0.0, 0.3))
  squares = math.sum_of(fresh, bare => learned.score(learned.old_ink.weights, bare).powi(2))
  expect ((squares / 2000.0).sqrt() / learned.old_ink.spread).is_near(1.0, 0.1)
  expect learned.old_ink.spread < 0.1
  expect fresh.all(bare => learned.misfit(bare) < 1.0)
  expect learned.misfit([1.0, 0.9, 1.0, 1.0]) > 1.0
}

test "a repeated or blank photograph does no harm" {
  var rng = random.new(1)
  tally = tally_of(50, kind => {
    levels = pixel(edit rng, F64(Int(kind == :old_ink)), F64(Int(kind == :new_ink)))
    levels + [levels[0], 0.0]
  })

  expect tally.learn().old_ink.spread < 0.1
}

test "refuses too few pixels" {
  var rng = random.new(1)
  expect marked(edit rng, 4).learn() fails Problem.too_few_pixels(:parchment, 4, 5)
}

test "refuses old ink that's just like parchment, new ink or a thin coat of it" {
  like_new_ink = each(0.0, 0.2, 1.0)
  tally = tally_of(9, kind => {
    amount = [0.0, like_new_ink, 1.0][Int(kind)]
    new_effect.map(effect => 1.0 + amount * effect)
  })

  expect tally.learn() fails Problem.inseparable
}

test "refuses samples that are all alike" {
  expect tally_of(9, _ => [1.0, 1.0]).learn() fails Problem.inseparable
}
