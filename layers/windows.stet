// Finds the gains that bring windows back to their own brightness.
//
// A window is a flat surface that's brighter than white, and large enough to hold a pane. As with
// any flat surface, its level is uniform. If that one gain were fitted to all of the level's
// pixels, a sky that passes through the level would pull it away from the window.

import parallel
import ./light
import ./pictures { Picture, Preview, brightness, level_at, work_parts }
import ./survey { Sample }

// The frame is cut into squares of this size, and a pane is one that's all one color. A window of
// 16 by 16 holds a whole one, wherever it is.
const pane_side = 8

// Panes that are further apart than this can't both be within 1% of any window.
const max_spread: F32 = 1.0205

// The dimmest and the brightest of a level's panes.
data Spread { low: F32 = F32.infinity(), high: F32 = 0.0 }

fn Spread.add(edit self, other: Spread) {
  @low = min(@low, other.low)
  @high = max(@high, other.high)
}

// Returns a sample for each level that has a window, with the gain that takes it to the middle of
// its panes. The position makes no difference at such a level.
pub fn find(picture: Picture, preview: Preview) -> List<Sample> {
  spreads = parallel.fold(
    picture.height / pane_side,
    work_parts,
    [Spread {}; 256],
    (edit found, pane_row) => {
      y = pane_row * pane_side
      for column in 0..picture.width / pane_side {
        x = column * pane_side
        if not is_pane(picture, x, y) { continue }
        surface = brightness(picture.row(y)[x])
        found[level_at(preview.row(y), x)].add(Spread { low: surface, high: surface })
      }
    },
    (edit found, take later) => {
      for level in 0..256 { found[level].add(later[level]) }
    },
  )

  var samples = List<Sample>()
  for level, spread in spreads {
    if spread.high <= 1.0 or spread.high / spread.low > max_spread { continue }
    gain = light.to_log(light.mix(spread.low, spread.high, 0.5) / light.level_lights[level])
    samples.push(Sample { x: 0, y: 0, level: u8(level), gain })
  }

  samples
}

fn is_pane(picture: Picture, left: Size, top: Size) -> Bool {
  first = picture.row(top)[left]
  for y in top..top + pane_side {
    if picture.row(y)[left..left + pane_side].any(color => color != first) { return false }
  }

  true
}
