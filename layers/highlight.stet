// Finds a picture's highlight level, which is how bright it gets if a few stray pixels don't count.

import parallel
import ./pictures { Picture, brightness }

// The brightest pixels are set aside, one for each this many in the picture.
const pixels_per_stray = 10_000

// How many parts the rows are split into, for the cores to share.
const bands = 16

// Returns the brightness of the brightest pixel that isn't set aside, or white if that's more.
pub fn find_level(picture: Picture) -> F32 {
  // This holds the lights that are set aside and the next one, with the dimmest on top.
  whites = Heap.of(List.filled(picture.pixels.size / pixels_per_stray + 1, F32(1)), is_dimmer)
  brightest = parallel.fold(
    picture.height,
    bands,
    whites,
    (edit lights, y) => {
      for color in picture.row(y) { offer(edit lights, brightness(color)) }
    },
    (edit lights, take later) => {
      for light in later.unordered() { offer(edit lights, light) }
    },
  )

  dimmest(brightest)
}

inline fn offer(edit lights: Heap<F32>, light: F32) {
  if light > dimmest(lights) { lights.replace_first(light, is_dimmer) }
}

inline fn dimmest(lights: Heap<F32>) -> F32 { lights.peek() else panic("it starts out full") }

fn is_dimmer(a: F32, b: F32) -> Bool { a < b }
