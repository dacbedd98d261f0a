// Ways to judge what comes back, which the tests of several rules share.

import gainmap { DisplayPeak, Picture, Rgb, decode, encode, summary_of }

pub const displays: [DisplayPeak; 8] = [
  1e-30,
  0.5,
  1.0,
  1.000001,
  4.0,
  700.0,
  F32.max_value(),
  F32.infinity(),
]

// As NOTES.md defines it, but with every sample as it is.
pub fn relative_errors(original: Picture, decoded: Picture) -> List<F32> {
  List.filled_by(original.pixels.size, i => {
    (a, b) = (original.pixels[i], decoded.pixels[i])
    miss = max(max((a[0] - b[0]).abs(), (a[1] - b[1]).abs()), (a[2] - b[2]).abs())
    miss / max(max(a[0], a[1]), max(a[2], F32(1.0 / 255.0 / 12.92)))
  })
}

pub fn expect_color(found: Rgb, expected: Rgb, share: F32) {
  for channel, light in expected { expect found[channel].is_near(light, share * light) }
}

// Each sample is within 1%, so black has to be exact.
pub fn expect_near(found: Picture, expected: Picture) {
  expect (found.width, found.height) == (expected.width, expected.height)
  for i, color in expected.pixels { expect_color(found.pixels[i], color, 0.01) }
}

pub fn peak_and_highlight(file: [u8]) -> (F32, F32) {
  summary = summary_of(decode(file))
  (summary.peak, summary.highlight_level)
}

pub fn worst_error(picture: Picture, allowance: Int) -> F32 {
  decoded = decode(encode(picture, allowance)).render()
  relative_errors(picture, decoded).max() else panic("a picture has pixels")
}
