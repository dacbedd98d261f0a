// Fits a grid of a given shape to samples, by least squares.
//
// Just averaging the samples around each node would blur the gains twice, once in the average and
// once more when they're interpolated. So the averages are only the starting point.

import math
import ./axis { Between }
import ./grid { Grid, Shape }
import ./light { mix }
import ./pictures { Side }
import ./survey { Sample, Survey }

// How hard neighboring nodes pull toward each other, where a sample's pull is 1. It's just enough
// to fill in the nodes that have no samples.
const smoothness = 0.01

const max_iterations = 40

// The solver stops once its steps are about this many 256ths of a stop.
const tolerance = 0.05

// Says where each pixel of a picture falls in a grid.
pub type Layout {
  pub readonly shape: Shape,
  across: List<Between>,
  down: List<Between>,
  levels: List<Between>,
}

pub fn Layout.new(shape: Shape, width: Side, height: Side) -> Layout {
  Layout {
    shape,
    across: axis.places(width, shape.columns),
    down: axis.places(height, shape.rows),
    levels: axis.places(256, shape.planes),
  }
}

// Returns the eight nodes around a sample.
inline fn Layout.corners(self, sample: Sample) -> [Int; 8] {
  (x, y, z) = (@across[sample.x], @down[sample.y], @levels[sample.level])
  var corners = [0; 8]
  for k in 0..8 {
    corners[k] =
      @shape.index(x.weights()[k & 1].0, y.weights()[(k >> 1) & 1].0, z.weights()[k >> 2].0)
  }

  corners
}

// Returns how much each of those nodes counts toward the sample's gain.
inline fn Layout.weights(self, sample: Sample) -> [F64; 8] {
  (x, y, z) = (@across[sample.x], @down[sample.y], @levels[sample.level])
  var weights = [0.0; 8]
  for k in 0..8 {
    weights[k] = x.weights()[k & 1].1 * y.weights()[(k >> 1) & 1].1 * z.weights()[k >> 2].1
  }

  weights
}

// Returns the logarithm of the gain that a grid with these nodes gives a sample.
pub inline fn Layout.interpolate(self, logs: [F32], sample: Sample) -> F32 {
  (x, y, z) = (@across[sample.x], @down[sample.y], @levels[sample.level])
  var log = F32(0)
  for (plane, plane_weight) in z.weights() {
    for (row, row_weight) in y.weights() {
      start = @shape.index(0, row, plane)
      log += plane_weight * row_weight * mix(logs[start + x.low], logs[start + x.high], x.share)
    }
  }

  log
}

// Does the same for a uniform level, whose gain can be read from any node of its planes.
pub fn Layout.uniform_log(self, logs: [F32], level: u8) -> F32 {
  var log = F32(0)
  for (plane, weight) in @levels[level].weights() {
    log += weight * logs[@shape.index(0, 0, plane)]
  }

  log
}

// Returns the samples to fit. A stray's gain can be many stops above that of the level under it. If
// they shared a plane, fitting the stray would spoil the ordinary pixels, so it's left to patches.
pub fn Layout.usable_samples(self, survey: Survey) -> List<Sample> {
  top = survey.top_ordinary_level
  survey.to_fit.filter(sample => sample.level <= top or @keeps_apart(top, sample.level))
}

// Whether the planes that one level reads are all under those that the other does.
inline fn Layout.keeps_apart(self, lower: u8, higher: u8) -> Bool {
  at = @levels[lower]
  (if at.share > 0.0 { at.high } else { at.low }) < @levels[higher].low
}

// The `uniform_levels` get the same gain at every position. Otherwise a window that shares a plane
// with a wall or a sky would bend that plane to suit itself, and put a halo on them.
pub fn Layout.fit(self, samples: [Sample], uniform_levels: [Bool; 256]) -> Grid {
  claim result.shape == @shape

  averages = @plane_averages(samples)
  offsets = @equations(samples, averages).solve(@planes_read_by(uniform_levels))
  logs = List.filled_by(offsets.size, node => {
    light.nearest_log(averages[node / @shape.plane_size()] + F32(offsets[node]))
  })

  grid.quantize(@shape, logs)
}

// Whether each plane has a say in any of these levels. No gain can brighten level 0.
fn Layout.planes_read_by(self, levels: [Bool; 256]) -> List<Bool> {
  var is_read = List.filled(@shape.planes, false)
  for level in 1..256 {
    for (plane, weight) in @levels[level].weights() {
      if levels[level] and weight > 0.0 { is_read[plane] = true }
    }
  }

  is_read
}

fn Layout.plane_averages(self, samples: [Sample]) -> List<F32> {
  var sums = [0.0; 256], weights = [0.0; 256]
  for sample in samples {
    for (plane, weight) in @levels[sample.level].weights() {
      sums[plane] += F64(weight) * F64(sample.gain)
      weights[plane] += weight
    }
  }

  List.filled_by(@shape.planes, plane => {
    if weights[plane] > 0.0 { F32(sums[plane] / weights[plane]) } else { F32(light.log_of_one) }
  })
}

// What the samples between eight nodes add to the matrix, and to the right side.
data Cell {
  corners: [Int; 8],
  products: [[F64; 8]; 8] = [[0.0; 8]; 8],
  offsets: [F64; 8] = [0.0; 8],
}

// The normal equations for each node's offset from its plane's average.
data Equations { shape: Shape, cells: List<Cell> }

simd fn Layout.equations(self, samples: [Sample], averages: [F32]) -> Equations {
  var cells = List<Cell>(), cell_at = List<u32?>.filled(@shape.node_count(), none)
  for sample in samples {
    at = @levels[sample.level]
    first_corner = @shape.index(@across[sample.x].low, @down[sample.y].low, at.low)
    index = cell_at[first_corner] else u32(cells.size)
    if index == cells.size {
      cell_at[first_corner] = index
      cells.push(Cell { corners: @corners(sample) })
    }

    weights = @weights(sample)
    offset = F64(F32(sample.gain) - mix(averages[at.low], averages[at.high], at.share))
    edit cell = cells[index]
    for k in 0..8 { cell.offsets[k] += weights[k] * offset }
    for j in 0..8 {
      for k in 0..8 { cell.products[j][k] += weights[j] * weights[k] }
    }
  }

  Equations { shape: @shape, cells }
}

// Conjugate gradients, preconditioned by the matrix's diagonal. In each of the `uniform_planes`,
// the nodes move as one.
simd fn Equations.solve(self, uniform_planes: [Bool]) -> List<F64> {
  size = @shape.node_count()
  var diagonal = List.filled(size, 6.0 * smoothness), residual = List.filled(size, 0.0)
  for cell in @cells {
    for k in 0..8 {
      diagonal[cell.corners[k]] += cell.products[k][k]
      residual[cell.corners[k]] += cell.offsets[k]
    }
  }

  good_enough = tolerance * tolerance * diagonal.sum()
  var solution = List.filled(size, 0.0), product = List.filled(size, 0.0)
  var scaled = List.filled(size, 0.0)
  @precondition(residual, diagonal, uniform_planes, edit scaled)
  var direction = copy scaled
  var energy = math.dot(residual, scaled)
  for _ in 0..max_iterations {
    if energy <= good_enough { break }
    @multiply(direction, edit product)
    step = energy / math.dot(direction, product)
    for i in 0..size {
      solution[i] += step * direction[i]
      residual[i] -= step * product[i]
    }

    @precondition(residual, diagonal, uniform_planes, edit scaled)
    next_energy = math.dot(residual, scaled)
    momentum = next_energy / energy
    for i in 0..size { direction[i] = scaled[i] + momentum * direction[i] }
    energy = next_energy
  }

  solution
}

// Every step of the solver is made of these, so a plane that's uniform in them all ends up so.
simd fn Equations.precondition(
  self,
  residual: [F64],
  diagonal: [F64],
  uniform_planes: [Bool],
  edit scaled: [F64],
) {
  size = @shape.plane_size()
  for plane, is_uniform in uniform_planes {
    if is_uniform {
      shared_step = residual.chunk(plane, size).sum() / diagonal.chunk(plane, size).sum()
      scaled.chunk(plane, size).fill(shared_step)
    } else {
      for i in plane * size..(plane + 1) * size { scaled[i] = residual[i] / diagonal[i] }
    }
  }
}

simd fn Equations.multiply(self, values: [F64], edit product: [F64]) {
  product.fill(0.0)
  for cell in @cells {
    var sums = [0.0; 8]
    for j in 0..8 {
      value = values[cell.corners[j]]
      for k in 0..8 { sums[k] += cell.products[j][k] * value }
    }

    for k in 0..8 { product[cell.corners[k]] += sums[k] }
  }

  pull_neighbors(values, 1, @shape.columns, edit product)
  pull_neighbors(values, @shape.columns, @shape.plane_size(), edit product)
  pull_neighbors(values, @shape.plane_size(), values.size, edit product)
}

// Adds the pull between nodes that are `stride` apart, within each run of `run` nodes.
inline fn pull_neighbors(values: [F64], stride: Size, run: Size, edit product: [F64]) {
  for start in 0..values.size by run {
    for i in start..start + run - stride {
      pull = smoothness * (values[i] - values[i + stride])
      product[i] += pull
      product[i + stride] -= pull
    }
  }
}
