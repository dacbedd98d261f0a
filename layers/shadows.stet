// Lifts a rendered picture's shadows for a display that can't tell apart light under its black
// level. Light from 0 to the top is squeezed into the range from that level to the top.

import parallel
import ./pictures { Picture, Rgb, larger, smaller }
import ./render { DisplayPeak }

// Both are multiples of white.
pub data Lift { black: F32, top: F32 } where 0.0 <= black < top <= 1.0

// Returns none if the display can't have that black level.
pub fn Lift.for_display(display_peak: DisplayPeak, black: F32) -> Lift? {
  top = min(display_peak, 1.0)
  if 0.0 <= black < top { Lift { black, top } } else { none }
}

// Lifts every pixel but those that `stays_black` marks.
pub fn Lift.apply(self, take picture: Picture, stays_black: [Bool]) -> Picture {
  require stays_black.size == picture.pixels.size

  claim never panics
  claim result.width == picture.width and result.height == picture.height
  claim every pixel, color in picture.pixels {
    identical(result.pixels[pixel], if stays_black[pixel] { color } else { @lifted(color) })
  }

  edit pixels = picture.pixels[..]
  parallel.each_index(pixels.size, i => {
    if not stays_black[i] { pixels[i] = @lifted(pixels[i]) }
  })

  picture
}

pub inline fn Lift.lifted(self, color: Rgb) -> Rgb {
  [@raised(color[0]), @raised(color[1]), @raised(color[2])]
}

inline fn Lift.raised(self, sample: F32) -> F32 {
  claim if sample >= @top { identical(result, sample) }
  claim if 0.0 <= sample < @top { sample <= result <= @top and result >= @black }

  if sample >= @top { return sample }

  // Rounding alone can take this just under the sample, or just over the top.
  light = @black + sample * (1.0 - @black / @top)
  larger(smaller(light, @top), sample)
}
