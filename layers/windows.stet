// Finds the gains that bring windows back to their own brightness.
//
// A window is a flat surface that's brighter than white, and large enough to hold a pane. As with
// any flat surface, its level is uniform. If that one gain were fitted to all of the level's
// pixels, a sky that passes through the level would pull it away from the window.

import parallel
import ./fit { Layout }
import ./grid { Grid }
import ./light { LogLight }
import ./pictures { Picture, Preview, brightness, level_at, work_parts }

// The frame is cut into squares of this size, and a pane is one that's all one color. A window of
// 16 by 16 holds a whole one, wherever it is.
const pane_side = 8

// Panes that are further apart than this can't both be within 1% of any window.
const max_spread: F32 = 1.0205

// A grid with this many planes has one for each level, and so can hold any windows.
pub const sure_planes = 256

// The gain that takes a level to the middle of its panes. Windows that share a level are one.
pub data Window { level: u8, gain: LogLight }

// The dimmest and the brightest of a level's panes.
data Spread { low: F32 = F32.infinity(), high: F32 = 0.0 }

fn Spread.add(edit self, other: Spread) {
  @low = min(@low, other.low)
  @high = max(@high, other.high)
}

pub fn find(picture: Picture, preview: Preview) -> List<Window> {
  spreads = parallel.fold(
    picture.height / pane_side,
    work_parts,
    [Spread {}; 256],
    (edit found, pane_row) => {
      y = pane_row * pane_side
      for column in 0..picture.width / pane_side {
        x = column * pane_side
        if not is_pane(picture, x, y) { continue }
        surface = brightness(picture.row(y)[x])
        found[level_at(preview.row(y), x)].add(Spread { low: surface, high: surface })
      }
    },
    (edit found, take later) => {
      for level in 0..256 { found[level].add(later[level]) }
    },
  )

  var windows = List<Window>()
  for level, spread in spreads {
    if spread.high <= 1.0 or spread.high / spread.low > max_spread { continue }
    gain = light.to_log(light.mix(spread.low, spread.high, 0.5) / light.level_lights[level])
    windows.push(Window { level: u8(level), gain })
  }

  windows
}

fn is_pane(picture: Picture, left: Size, top: Size) -> Bool {
  first = picture.row(top)[left]
  for y in top..top + pane_side {
    if picture.row(y)[left..left + pane_side].any(color => color != first) { return false }
  }

  true
}

// Gives each window its gain, if the grid has a plane for each level. In a coarser one that would
// move the levels around it too, so it's left as it was fitted.
pub fn impose(windows: [Window], edit gains: Grid) {
  claim gains.shape == old gains.shape

  if gains.shape.planes != sure_planes { return }
  for window in windows { gains.fill_plane(window.level, window.gain) }
}

// Whether a grid brings every window back within 1%. One may already be 0.5% from the middle of its
// level's panes, and that gain is rounded by up to 0.15%, which leaves room for one step of 0.27%.
pub fn are_held(windows: [Window], layout: Layout, gains: Grid) -> Bool {
  logs = gains.logs()
  windows.all(window => (layout.uniform_log(logs, window.level) - F32(window.gain)).abs() <= 1.0)
}
