// Finds how bright a picture gets, both with its strays and without them. The strays are its few
// brightest pixels, and are often a renderer's noise.

import parallel
import sorted
import ./pictures { Picture, brightness, larger, work_parts }

// A picture can have one stray for each this many pixels.
const pixels_per_stray = 10_000

// The brightness of a picture's brightest pixel.
pub type Peak = F32 where 0.0 <= it <= F32.max_value()

// The brightness of the brightest pixel that isn't a stray, or white if that's more.
pub type HighlightLevel = F32 where 1.0 <= it <= F32.max_value()

// `strays` has the brightness of each pixel that's above the highlight level.
pub data Highlights { peak: Peak, highlight_level: HighlightLevel, strays: List<F32> }

// The picture has to be real light.
pub fn find(picture: Picture) -> Highlights {
  var found = parallel.fold(
    picture.height,
    work_parts,
    Search { max_strays: picture.pixels.size / pixels_per_stray },
    (edit search, y) => {
      var peak = search.peak
      for color in picture.row(y) {
        peak = larger(brightness(color), peak)
        search.offer(brightness(color))
      }

      search.peak = peak
    },
    (edit search, take later) => {
      search.peak = larger(later.peak, search.peak)
      search.floor = max(search.floor, later.floor)
      for light in later.lights { search.offer(light) }
    },
  )

  found.trim()
  strays = found.lights.filter(light => light > found.floor)
  Highlights { peak: found.peak, highlight_level: found.floor, strays }
}

// The highlight level is known to reach `floor`, and `lights` has all that were seen above it.
data Search { max_strays: Size, peak: F32 = 0.0, floor: F32 = 1.0, lights: List<F32> = [] }

// Trimming in batches keeps this fast even in a sky where each pixel is brighter than the last.
inline fn Search.offer(edit self, light: F32) {
  if light <= @floor { return }
  @lights.push(light)
  if @lights.size > 4 * @max_strays { @trim() }
}

// Keeps just the lights that could be strays, and raises the floor to the next.
fn Search.trim(edit self) {
  if @lights.size <= @max_strays { return }
  sorted.select_nth(edit @lights, @max_strays, (a, b) => a > b)
  @floor = max(@floor, @lights[@max_strays])
  @lights.truncate(@max_strays)
}
