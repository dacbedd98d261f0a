// Divides a budget of bytes between the grid and the patches.
//
// Each shape that's worth trying is fitted, and judged by the error that's left once the bytes it
// doesn't use have gone to patches.

import parallel
import ./fit { Layout }
import ./grid { Grid, Shape }
import ./highlight { Highlights }
import ./layer { Patch, patch_size, size_without_patches }
import ./patches
import ./pictures { Picture, Preview, is_black }
import ./survey { Survey }
import ./windows as windowing { Window }

const side_counts = [1, 2, 3, 4, 7, 13, 25]
const plane_counts = [1, 2, 4, 8, 16, 32, 64, 128, 256]

// The samples only show errors in brightness, but patches also go to errors in hue and to pixels
// that round to black. So this much of an error still counts when a patch is expected to mend it.
const unmended_share = 0.1

const smallest_shape = Shape { columns: 1, rows: 1, planes: 1 }
pub const min_budget = size_without_patches(smallest_shape)

// The budget has to hold the layer's header too, apart from its optional fields.
pub fn spend(
  budget: Size,
  picture: Picture,
  preview: Preview,
  highlights: Highlights,
  windows: [Window],
) -> (Grid, List<Patch>) {
  require budget >= min_budget
  proved require picture.has_size_of(preview)

  claim size_without_patches(result.0.shape) + patch_size * result.1.size <= budget
  claim result.0.shape.columns <= picture.width and result.0.shape.rows <= picture.height
  claim every patch in result.1 {
    patch.pixel < picture.pixels.size
      and not (is_black(picture.pixels[patch.pixel]) and preview.is_black_at(patch.pixel))
  }

  // The patches fill the room that the grid leaves.
  claim patches.are_worst_first(
    result.1.map(patch => patch.pixel),
    patches.measure(picture, highlights.peak, preview, result.0),
    (budget - size_without_patches(result.0.shape)) / patch_size,
  )

  survey = Survey(picture, preview, highlights)

  // With more nodes than samples, most of them would be guesses. But a plane for each level always
  // has to be tried for windows, since it's the one sure way to hold them.
  most_nodes = max(survey.to_fit.size, if windows.is_empty() { 16 } else { windowing.sure_planes })
  shapes = candidates(picture, most_nodes, budget)
  errors = parallel.map(shapes, shape => {
    layout = Layout(shape, picture.width, picture.height)
    fitted = grid_for(layout, survey, windows)
    if not windowing.are_held(windows, layout, fitted) { return F64.infinity() }
    error_left(layout, fitted, survey, patch_count(shape, budget))
  })

  shape = shapes[errors.find_min_by(error => error) else panic("the smallest shape always fits")]
  gains = grid_for(Layout(shape, picture.width, picture.height), survey, windows)
  (gains, patches.choose(picture, highlights.peak, preview, gains, patch_count(shape, budget)))
}

fn grid_for(layout: Layout, survey: Survey, windows: [Window]) -> Grid {
  claim result.shape == layout.shape

  var gains = layout.fit(layout.usable_samples(survey), survey.uniform_levels)
  windowing.impose(windows, edit gains)
  gains
}

fn patch_count(shape: Shape, budget: Size) -> Size {
  (budget - size_without_patches(shape)) / patch_size
}

fn candidates(picture: Picture, most_nodes: Size, budget: Size) -> List<Shape> {
  claim every shape in result { size_without_patches(shape) <= budget }
  claim every shape in result {
    shape.columns <= picture.width and shape.rows <= picture.height
  }

  var shapes = List<Shape>()
  for side in side_counts {
    for planes in plane_counts {
      shape = Shape { columns: min(side, picture.width), rows: min(side, picture.height), planes }
      if shape.node_count() <= most_nodes and size_without_patches(shape) <= budget {
        shapes.push_unique(shape)
      }
    }
  }

  shapes
}

// Estimates the sum of the squared errors in the pixels' gains, once the worst have been patched.
simd fn error_left(layout: Layout, gains: Grid, survey: Survey, patched: Size) -> F64 {
  // A histogram of the misses, by their exponent and the next three bits.
  var pixels = List.filled(1 << 12, 0.0), squares = List.filled(1 << 12, 0.0)
  logs = gains.logs()
  for sample in survey.to_judge {
    miss = (layout.interpolate(logs, sample) - F32(sample.gain)).abs()
    bucket = miss.bits() >> 20
    pixels[bucket] += survey.weight(sample.level)
    squares[bucket] += survey.weight(sample.level) * F64(miss * miss)
  }

  var total = 0.0, patches_left = F64(patched)
  for bucket, count in reverse pixels {
    if count > patches_left { total += squares[bucket] * (1.0 - patches_left / count) }
    patches_left = max(patches_left - count, 0.0)
  }

  (1.0 - unmended_share) * total + unmended_share * squares.sum()
}
