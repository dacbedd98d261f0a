// Chooses an automatic exposure, from how many lit pixels there are in each stop.
//
// A whole exposure only changes a float's exponent, and each threshold is a power of two. So the
// exponents are all that has to be kept, and the answer is exact.

import parallel
import ./pictures { Picture, Rgb, brightness, work_parts }

// Half of the lit pixels should reach 1/8 of white, and nine tenths 1/128.
const midtone_stops = 3
const shadow_stops = 7

// The most that's added for the shadows' sake.
const max_added_stops = 6

// These are values of an F32's exponent field. Subnormals all have 0, and needn't be told apart,
// since no exposure up to 100 takes one to either threshold.
const exponent_of_white = 127
const max_exponent = 254
const exponent_count = 256

// How many lit pixels have each exponent in their brightest channel.
pub type Histogram { counts: List<Int> } where counts.size == exponent_count
  claim every count in @counts { count >= 0 }

pub fn Histogram.new() -> Histogram { Histogram { counts: List.filled(exponent_count, 0) } }

// The picture has to be real light.
pub fn Histogram.add(edit self, picture: Picture) {
  // Each lit pixel is counted once, so neither the frames' order nor their sizes matter.
  claim every exponent in 0..exponent_count {
    @counts[exponent] == old @counts[exponent] + count_with(exponent, picture.pixels)
  }

  pixels = picture.pixels
  found = parallel.filled_by(work_parts, index => {
    count_exponents(pixels[part_start(index, pixels.size)..part_start(index + 1, pixels.size)])
  })

  for index, counts in found {
    invariant every exponent in 0..exponent_count {
      @counts[exponent]
        == old @counts[exponent] + count_with(exponent, pixels[..part_start(index, pixels.size)])
    }

    for exponent, count in counts { @counts[exponent] += count }
  }
}

fn part_start(index: Size, pixel_count: Size) -> Size { pixel_count * index / work_parts }

spec fn count_with(exponent: Int, pixels: [Rgb]) -> Int {
  pixels.count(
    color => brightness(color) > 0.0 and (brightness(color).bits() >> 23) & 255 == exponent
  )
}

fn count_exponents(pixels: [Rgb]) -> List<Int> {
  claim result.size == exponent_count
  claim every exponent in 0..exponent_count { result[exponent] == count_with(exponent, pixels) }

  var counts = List.filled(exponent_count, 0)
  for color in pixels {
    light = brightness(color)
    if light > 0.0 { counts[(light.bits() >> 23) & 255] += 1 }
  }

  counts
}

pub fn Histogram.exposure(self) -> Int {
  claim -100 <= result <= 100

  // It takes no pixel's exponent past the largest that's finite.
  claim every exponent in 0..=max_exponent {
    if @counts[exponent] > 0 { exponent + result <= max_exponent }
  }

  lit = @counts.sum()
  if lit == 0 { return 0 }

  for_midtones = exponent_of_white - midtone_stops - @exponent_reached_by(lit.ceil_div(2))
  for_shadows = exponent_of_white - shadow_stops - @exponent_reached_by((9 * lit).ceil_div(10))
  wanted = for_shadows.clamp(for_midtones, for_midtones + max_added_stops)
  min(wanted.clamp(-100, 100), max_exponent - @exponent_reached_by(1))
}

// Returns the largest exponent that this many of the lit pixels reach.
fn Histogram.exponent_reached_by(self, pixels: Int) -> Int {
  require pixels > 0

  claim 0 <= result < exponent_count
  claim @counts[result + 1..].sum() < pixels <= @counts[result..].sum()

  var reached = 0
  for exponent, count in reverse @counts {
    reached += count
    if reached >= pixels { return exponent }
  }

  panic("no more pixels are asked for than are lit")
}
