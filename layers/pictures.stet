// Pictures in memory. Their pixels go left to right, and then top to bottom.

import parallel

// PNG's limit on a width or a height.
pub type Side = Int where 1 <= it < 1 << 31

// Red, green and blue in linear light, where 1 is the white of an ordinary display.
pub type Rgb = [F32; 3]

pub data Picture { width: Side, height: Side, pixels: List<Rgb> }
  where pixels.size == width * height

// An ordinary picture, with three sRGB bytes for each pixel.
pub data Preview { width: Side, height: Side, bytes: List<u8> }
  where bytes.size == 3 * width * height

// How many parts a pass over a picture is split into, for the cores to share.
pub const work_parts = 32

pub fn Picture.filled_by(width: Side, height: Side, color_at: fn(Int, Int) -> Rgb) -> Picture {
  pixels = List.filled_by(width * height, i => color_at(i % width, i / width))
  Picture { width, height, pixels }
}

pub spec fn Picture.has_size_of(self, preview: Preview) -> Bool {
  @width == preview.width and @height == preview.height
}

pub fn Picture.row(self, y: Size) -> [Rgb] { @pixels.chunk(y, @width) }

pub fn Preview.row(self, y: Size) -> [u8] { @bytes.chunk(y, 3 * @width) }

pub spec fn is_real_light(color: Rgb) -> Bool {
  every light in color { light.is_finite() and light >= 0.0 }
}

// Returns the position of the first pixel with a sample that's negative, infinite or NaN.
pub fn first_unreal_pixel(picture: Picture) -> (Int, Int)? {
  claim (result is none) == every color in picture.pixels { is_real_light(color) }

  firsts = parallel.filled_by(picture.height, y => first_unreal_in(picture.row(y)))
  for y, first in firsts {
    if first is some(x) { return (x, y) }
  }

  prove every pixel, color in picture.pixels { is_real_light(color) } by {
    prove firsts[pixel / picture.width] is none
  }

  none
}

simd fn first_unreal_in(row: [Rgb]) -> Int? {
  claim (result is none) == every color in row { is_real_light(color) }

  // Nearly every row is fine, and counting can be done with vectors.
  if row.count(is_unreal) == 0 { return none }
  row.find_where(is_unreal)
}

inline fn is_unreal(color: Rgb) -> Bool { not color.all(light => 0.0 <= light <= F32.max_value()) }

pub spec fn is_black(color: Rgb) -> Bool { color[0] == 0.0 and color[1] == 0.0 and color[2] == 0.0 }

pub spec fn is_gray(color: Rgb) -> Bool {
  is_real_light(color) and color[0] == color[1] and color[1] == color[2]
}

pub spec fn Preview.is_black_at(self, pixel: Int) -> Bool {
  require 0 <= pixel < @width * @height

  has_black_at(@bytes, pixel)
}

// Whether a pixel is black, in a preview's bytes or in one of its rows.
pub spec fn has_black_at(bytes: [u8], pixel: Int) -> Bool {
  require 0 <= pixel, 3 * pixel + 3 <= bytes.size

  bytes[3 * pixel] == 0 and bytes[3 * pixel + 1] == 0 and bytes[3 * pixel + 2] == 0
}

// Whether no channel is above `peak`, or is NaN.
pub spec fn is_within(color: Rgb, peak: F32) -> Bool {
  color[0] <= peak and color[1] <= peak and color[2] <= peak
}

// Whether no channel is negative, or is NaN.
pub spec fn is_not_negative(color: Rgb) -> Bool {
  color[0] >= 0.0 and color[1] >= 0.0 and color[2] >= 0.0
}

// A pixel is as bright as its brightest channel. Unlike luminance, that says whether it will clip.
pub inline fn brightness(color: Rgb) -> F32 { larger(larger(color[0], color[1]), color[2]) }

// The preview level of a pixel in a row is that of its brightest channel.
pub inline fn level_at(row: [u8], x: Size) -> u8 {
  max(max(row[3 * x], row[3 * x + 1]), row[3 * x + 2])
}

// These are single instructions, since unlike max and min, they don't look for NaN.
pub inline fn larger(a: F32, b: F32) -> F32 {
  if a > b { a } else { b }
}

pub inline fn smaller(a: F32, b: F32) -> F32 {
  if a < b { a } else { b }
}
