// Learns, from the marked pixels, how to weight the bands.
//
// A corrected pixel is taken to be bare parchment, plus some old ink, plus some new ink, plus
// noise. Each ink's weights give the estimate of its amount that has the least noise, among those
// that are blind to the other ink. The two span the same plane as Fisher's linear discriminants,
// but on these axes the soft edge of a later stroke doesn't pass for old ink.
import math
import ./labels { Margins }
import ./matrix { Cholesky, Matrix, Moments, Vectors }
import ./samples { Kind }

// Each list has an item for each band. Weights apply to a corrected pixel less `parchment`.
pub data Weighting {
  parchment: List<F64>,
  old_ink: Ink,
  new_ink: Ink,

  // Weights for what neither ink explains. A pixel's misfit is the length of their results.
  misfits: Matrix,
}

// `spread` is the standard deviation of the ink's score, among pixels of one kind.
pub data Ink { weights: List<F64>, spread: F64 }

// A call is close unless one side is this many times as likely as the other, which is 95%.
const confident_odds = 19.0

pub fn Weighting.margins(self) -> Margins {
  Margins {
    old_ink: labels.margin_for(@old_ink.spread.powi(2), confident_odds),
    new_ink: labels.margin_for(@new_ink.spread.powi(2), confident_odds),
  }
}

pub type Problem = too_few_pixels(Kind, found: Int, needed: Int) | inseparable

// `usable` says which of the marked pixels count.
pub fn Problem.message(self, usable: Str = "are free of glare") -> Text {
  match self {
    :too_few_pixels(kind, found, needed) =>
      "mark at least {needed} pixels of {kind.name} that {usable}; there are {found}"
    :inseparable => "no weighting of these photographs tells the three kinds of sample apart"
  }
}

// Running totals of the marked pixels of each kind.
pub type Tally { bands: Size, kinds: List<Moments> }

pub fn Tally.new(bands: Size) -> Tally { Tally { bands, kinds: Kind.all.map(_ => Moments(bands)) } }

pub fn Tally.add(edit self, kind: Kind, pixels: Vectors) { @kinds[Int(kind)].add(pixels) }

pub fn Tally.merge(edit self, other: Tally) {
  for i, edit moments in @kinds { moments.merge(other.kinds[i]) }
}

// No camera is cleaner than this share of the parchment's level. Assuming so keeps the weights
// modest when two photographs are the same, or one is blank.
const noise_floor = 0.002

data Cluster { mean: List<F64>, covariance: Matrix }

fn Tally.cluster(self, kind: Kind) -> Cluster {
  Moments { count, sums, products } = @kinds[Int(kind)]
  if count <= @bands { fail Problem.too_few_pixels(kind, count, @bands + 1) }
  mean = sums.map(sum => sum / F64(count))
  var covariance = products.map(row => row.map(product => product / F64(count - 1)))
  matrix.add_square(edit covariance, mean, -F64(count) / F64(count - 1))
  for band in 0..@bands { covariance[band][band] += noise_floor * noise_floor }
  Cluster { mean, covariance }
}

// Beyond this, the enhanced page would be only noise.
const max_old_ink_spread = 2.0

// Beyond this, even a typical pixel of new ink would be a close call, and wouldn't be hidden.
const max_new_ink_spread = 0.4

pub fn Tally.learn(self) -> Weighting {
  bare = @cluster(:parchment)
  old_cluster = @cluster(:old_ink)
  new_cluster = @cluster(:new_ink)
  clusters = [bare, old_cluster, new_cluster]

  // Each kind counts equally, however much of it was marked.
  var pooled = matrix.zeros(@bands)
  for cluster in clusters {
    for band, row in cluster.covariance { matrix.add_scaled(edit pooled[band], row, 1.0 / 3.0) }
  }

  noise = Cholesky.of(pooled) else fail Problem.inseparable
  old_effect = difference(old_cluster.mean, bare.mean)
  new_effect = difference(new_cluster.mean, bare.mean)

  // Weights suit the pixels that they were learned from better than they do the rest of the page.
  fewest = @kinds.map(moments => moments.count).min() else panic("there are three kinds")
  optimism = F64(3 * fewest) / F64(3 * fewest - @bands)
  old_ink = Ink.of(unmixing(noise, old_effect, new_effect), bare, old_cluster, optimism)
  new_ink = Ink.of(unmixing(noise, new_effect, old_effect), bare, new_cluster, optimism)
  if not (old_ink.spread <= max_old_ink_spread and new_ink.spread <= max_new_ink_spread) {
    fail Problem.inseparable
  }

  // What's left of a change in each band, once both inks have explained what they can.
  leftovers = List.filled_by(@bands, band => {
    var leftover = List.filled(@bands, 0.0)
    leftover[band] = 1.0
    matrix.add_scaled(edit leftover, old_effect, -old_ink.weights[band])
    matrix.add_scaled(edit leftover, new_effect, -new_ink.weights[band])
    noise.whiten(leftover)
  })

  misfits = misfit_weights(leftovers, clusters, optimism)
  Weighting { parchment: bare.mean, old_ink, new_ink, misfits }
}

fn difference(a: [F64], b: [F64]) -> List<F64> { List.filled_by(a.size, i => a[i] - b[i]) }

// The weights with the least noise that score `wanted` as 1 and `ignored` as 0.
fn unmixing(noise: Cholesky, wanted: [F64], ignored: [F64]) -> List<F64> {
  toward_ignored = noise.solve(ignored)
  overlap = math.dot(toward_ignored, wanted) / math.dot(toward_ignored, ignored)
  var distinct = copy wanted
  matrix.add_scaled(edit distinct, ignored, -overlap)
  weights = noise.solve(distinct)
  strength = math.dot(weights, distinct)
  if not (strength > 0.0) { fail Problem.inseparable }
  weights.map(weight => weight / strength)
}

fn Ink.of(weights: [F64], bare: Cluster, inked: Cluster, optimism: F64) -> Ink {
  variance = matrix.variance_along(bare.covariance, weights)
    + matrix.variance_along(inked.covariance, weights)

  Ink { weights, spread: optimism * (variance / 2.0).sqrt() }
}

// Scales the leftovers so that the noisiest kind of sample almost never has a misfit above 1.
fn misfit_weights(leftovers: Matrix, clusters: [Cluster], optimism: F64) -> Matrix {
  bands = leftovers.size
  if bands <= 2 { return [] }  // Two inks can explain anything that two bands show.
  rows = List.filled_by(bands, i => leftovers.map(leftover => leftover[i]))
  var worst_variance = 0.0
  for cluster in clusters {
    worst_variance =
      max(worst_variance, math.sum_of(rows, row => matrix.variance_along(cluster.covariance, row)))
  }

  // The length of k normal numbers is about sqrt(k), and exceeds that by 4 under once in a million.
  limit = optimism * worst_variance.sqrt() * (1.0 + 4.0 / F64(bands - 2).sqrt())
  rows.map(row => row.map(weight => weight / limit))
}
