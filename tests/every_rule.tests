// The rules on the preview, the allowance, patches and displays, all at once, on larger pictures
// and with exposures.

import gainmap {
  Picture, decode, encode, expect_layers_read_back, min_allowance, summary_of, without_gain_layer,
}
import ../layers/exposure as exposing
import ./allowance { expect_within_allowance }
import ./checks { relative_errors }
import ./displays { expect_black_and_within_display }
import ./patches { expect_worst_patched }
import ./preview { expect_same_preview }
import ./scenes { any_picture, any_scene, any_stops }

fn expect_every_rule(picture: Picture, allowance: Int) -> List<u8> {
  file = encode(picture, allowance)
  layers = decode(file)
  expect_same_preview(picture, file)
  expect_within_allowance(file, allowance)
  expect_worst_patched(picture, layers, allowance)
  expect_black_and_within_display(picture, layers)
  expect_layers_read_back(picture, layers, allowance)
  file
}

test "the rules hold for thousands of pixels, in a frame of any shape" (seed: u32, extra: u16) {
  set_time_limit(120s)
  (width, height) = [(1, 3000), (3000, 1), (7, 400), (300, 10), (64, 48)][seed % 5]
  _ = expect_every_rule(any_scene(seed, width, height, 0.0), min_allowance + extra % 8000)
}

test "the rules hold with a fine grid, and more pixels at one level than the survey takes" {
  set_time_limit(120s)
  picture = any_scene(each(1, 6), 160, 120, 0.0)
  layers = decode(expect_every_rule(picture, 30_000))
  spent = summary_of(layers)
  expect spent.columns >= 13 and spent.columns * spent.rows * spent.levels >= 13 * 13 * 16
  expect spent.patches > 0

  // The survey takes 384 pixels of a level to fit, and as many to judge.
  wall_level = layers.preview.bytes[0]
  expect wall_level > 0 and layers.preview.bytes.count(level => level == wall_level) > 3 * 2 * 384

  // The rules would also hold of a grid that was fitted badly.
  errors = relative_errors(picture, layers.render())
  expect errors.sum() < 0.005 * F32(errors.size) and errors.all(error => error < 0.015)
}

test "the rules hold when the pixels take more than one chunk" {
  set_time_limit(120s)
  file = expect_every_rule(any_scene(3, 800, 520, 1.0), 2000)

  // The first chunk of pixels starts well before this.
  expect file[1000..].contains("IDAT")
}

test "the rules hold at any exposure" (seed: u32, share: u16, extra: u8) {
  (picture, allowance) = (any_picture(seed), 28 + 2 * Int(extra))
  stops = any_stops(picture, share)
  file = encode(picture, allowance, :stops(stops))
  layers = decode(file)
  expect layers.gain_summary()?.exposure == stops
  expect without_gain_layer(file) == without_gain_layer(encode(picture, 28, :stops(stops)))
  expect_within_allowance(file, allowance)
  expect_worst_patched(exposing.apply(picture, stops), layers, allowance)
  expect_black_and_within_display(picture, layers)
  expect_layers_read_back(picture, layers, allowance, stops)
}
