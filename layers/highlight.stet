// Finds a picture's highlight level, which is how bright it gets if a few stray pixels don't count.

import parallel
import sorted
import ./pictures { Picture, brightness, work_parts }

// The brightest pixels are set aside, one for each this many in the picture.
const pixels_per_stray = 10_000

// `level` is the brightness of the brightest pixel that isn't set aside, or white if that's more.
// `strays` has the brightness of each pixel that's above it.
pub data Highlights { level: F32, strays: List<F32> }

pub fn find(picture: Picture) -> Highlights {
  var found = parallel.fold(
    picture.height,
    work_parts,
    Search { set_aside: picture.pixels.size / pixels_per_stray },
    (edit search, y) => {
      for color in picture.row(y) { search.offer(brightness(color)) }
    },
    (edit search, take later) => {
      search.floor = max(search.floor, later.floor)
      for light in later.lights { search.offer(light) }
    },
  )

  found.trim()
  Highlights { level: found.floor, strays: found.lights.filter(light => light > found.floor) }
}

// The highlight level is known to reach `floor`, and `lights` has all that were seen above it.
data Search { set_aside: Size, floor: F32 = 1.0, lights: List<F32> = [] }

// Trimming in batches keeps this fast even in a sky where each pixel is brighter than the last.
inline fn Search.offer(edit self, light: F32) {
  if light <= @floor { return }
  @lights.push(light)
  if @lights.size > 4 * @set_aside { @trim() }
}

// Keeps just the lights that would be set aside, and raises the floor to the next.
fn Search.trim(edit self) {
  if @lights.size <= @set_aside { return }
  sorted.select_nth(edit @lights, @set_aside, (a, b) => a > b)
  @floor = max(@floor, @lights[@set_aside])
  @lights.truncate(@set_aside)
}
