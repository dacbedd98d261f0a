// Scales a picture from a renderer's own units to those in which 1 is white, and back.

import parallel
import ./pictures { Picture, Rgb, is_black, is_not_negative, is_real_light, smaller }

// An exposure, which multiplies each sample by 2 to this power.
pub type Stops = F32 where -100.0 <= it <= 100.0

type Factor = F32 where 0.0 < it <= F32.max_value()

// This is exact for a whole number of stops.
fn factor_for(stops: Stops) -> Factor { stops.exp2() }

// A sample that overflows becomes infinite.
pub fn apply(picture: Picture, stops: Stops) -> Picture {
  claim result.width == picture.width and result.height == picture.height
  claim every pixel, color in picture.pixels {
    if is_black(color) { is_black(result.pixels[pixel]) }
  }

  factor = factor_for(stops)
  pixels = parallel.map(picture.pixels, color => scaled(color, factor))
  Picture { width: picture.width, height: picture.height, pixels }
}

inline fn scaled(color: Rgb, factor: Factor) -> Rgb {
  [color[0] * factor, color[1] * factor, color[2] * factor]
}

// A sample that overflows becomes the largest float.
pub fn undo(take picture: Picture, stops: Stops) -> Picture {
  claim result.width == picture.width and result.height == picture.height
  claim every pixel, color in picture.pixels {
    if is_black(color) { is_black(result.pixels[pixel]) }
  }

  claim every pixel, color in picture.pixels {
    if is_not_negative(color) { is_real_light(result.pixels[pixel]) }
  }

  factor = factor_for(stops)
  edit pixels = picture.pixels[..]
  parallel.each_index(pixels.size, i => { pixels[i] = unscaled(pixels[i], factor) })
  picture
}

inline fn unscaled(color: Rgb, factor: Factor) -> Rgb {
  [
    smaller(color[0] / factor, F32.max_value()),
    smaller(color[1] / factor, F32.max_value()),
    smaller(color[2] / factor, F32.max_value()),
  ]
}
