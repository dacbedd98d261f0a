// The preview is the same whatever the gain layer, and keeps grays in order.

import gainmap { Picture, decode, decode_preview, encode, min_allowance, without_gain_layer }
import ../layers/pictures { level_at }
import ./scenes { any_picture, windows_beside_sky }

// `file` has to be of `picture`, with no exposure.
pub fn expect_same_preview(picture: Picture, file: [u8]) {
  bare = without_gain_layer(file)
  expect bare == without_gain_layer(encode(picture, min_allowance))
  expect decode_preview(file) == decode_preview(bare)
  expect decode(file).preview == decode_preview(bare)
  expect decode(bare).gain_summary() is none
  if picture.pixels.count(color => color.any(light => light > 1.0)) > picture.pixels.size / 10_000 {
    expect decode(file).render(1.0) == decode(bare).render()
  }
}

test "the preview is the same with any gain layer, or none" (seed: u32, extra: u8) {
  picture = any_picture(seed)
  expect_same_preview(picture, encode(picture, min_allowance + 4 * Int(extra)))
}

test "the brighter of two close windows isn't the darker in the preview" {
  row = decode_preview(encode(windows_beside_sky([1000.0, 1010.0], true), 4000)).row(70)
  expect level_at(row, 120) <= level_at(row, 220)
}

test "the preview's level never falls along a slow ramp" {
  picture = Picture.filled_by(4000, 4, (x, _) => [(F32(x) / 400.0 - 3.0).exp2(); 3])
  preview = decode_preview(encode(picture, 4000))
  for y in 0..4 { expect preview.row(y).is_sorted() }
}
