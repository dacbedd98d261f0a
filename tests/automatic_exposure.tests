// The exposure that `:automatic` finds for a frame, and a Meter for a shot.

import gainmap { Meter, Picture, Side, decode, encode, own_light_of, summary_of }
import ./checks { displays, expect_near }
import ./scenes {
  any_picture, dim_frame_with_spark, dim_room, gray_columns, scaled_by_hand, two_to,
}

fn automatic_exposure(picture: Picture) -> F32 {
  summary_of(decode(encode(picture, 4000, :automatic))).exposure
}

test "automatic exposure brings half of the lit pixels to an eighth of white" {
  expect automatic_exposure(gray_columns([(100, 0.0)])) == 0.0
  expect automatic_exposure(gray_columns([(100, 0.124)])) == 1.0
  expect automatic_exposure(gray_columns([(100, 0.25)])) == -1.0
  expect automatic_exposure(gray_columns([(50, 1.0), (50, 0.25)])) == -3.0
  expect automatic_exposure(gray_columns([(49, 1.0), (51, 0.25)])) == -1.0
}

test "automatic exposure adds up to six stops for the room beside a big window" {
  expect automatic_exposure(gray_columns([(60, 64.0), (40, 0.25)])) == -5.0
  expect automatic_exposure(gray_columns([(90, 64.0), (10, two_to(-20))])) == -9.0
  expect automatic_exposure(gray_columns([(89, 64.0), (11, two_to(-20))])) == -3.0
}

test "automatic exposure stays within 100 stops, and short of an overflow" {
  expect automatic_exposure(gray_columns([(100, two_to(-140))])) == 100.0
  expect automatic_exposure(gray_columns([(100, two_to(120))])) == -100.0
  expect automatic_exposure(dim_frame_with_spark()) == 7.0
}

test "a stray that would overflow lowers an automatic exposure, and so darkens the rest" {
  (stray_stops, exposure, level) = each((20, F32(17), 99), (120, F32(7), 0))
  picture =
    Picture.filled_by(200, 100, (x, y) => [two_to(if x + y == 0 { stray_stops } else { -20 }); 3])
  layers = decode(encode(picture, 4000, :automatic))
  expect summary_of(layers).exposure == exposure
  expect layers.preview.bytes[3..].all(found => found == level)
}

test "automatic exposure gives the same picture whatever the renderer's units" {
  (units, expected) = each((0, F32(11)), (-20, F32(31)), (20, F32(-9)))
  picture = scaled_by_hand(dim_room(), units)
  expect automatic_exposure(picture) == expected

  (layers, unscaled) =
    (decode(encode(picture, 4000, :automatic)), decode(encode(dim_room(), 4000, :automatic)))
  expect layers.preview == unscaled.preview
  for display_peak in displays {
    expect layers.render(display_peak) == unscaled.render(display_peak)
  }

  expect_near(own_light_of(layers), picture)
}

test "an automatic exposure of 0 costs nothing" {
  picture = gray_columns([(100, 0.125)])
  expect encode(picture, 24, :automatic) == encode(picture, 24)
  expect encode(picture, 23, :automatic) fails :allowance_too_small
}

fn gray_square(side: Side, light: F32) -> Picture {
  Picture.filled_by(side, side, (_, _) => [light; 3])
}

fn metered(pictures: [Picture]) -> Meter {
  var meter = Meter()
  for picture in pictures { meter.add(picture) }
  meter
}

test "a meter goes by all of its frames' pixels, and by none of a frame that it refused" {
  (bright, dim) = (gray_square(20, 1.0), gray_square(10, 1.0 / 64.0))
  expect Meter().exposure() == 0.0
  expect metered([bright]).exposure() == -3.0 and metered([dim]).exposure() == 3.0
  expect metered([dim, bright]).exposure() == -1.0

  var meter = metered([bright, dim])
  expect meter.exposure() == -1.0
  meter.add(gray_square(50, 0.0))
  expect meter.exposure() == -1.0

  var bad = gray_square(100, two_to(-20))
  bad.pixels[9999][1] = each(F32.nan(), F32.infinity(), -1e-30)
  expect meter.add(bad) fails :bad_pixel(99, 99)
  expect meter.exposure() == -1.0
}

test "automatic exposure takes any frame, and is the meter's at any allowance" (
  seed: u32,
  depth: u8,
  extra: u8,
) {
  (picture, allowance) = (scaled_by_hand(any_picture(seed), -Int(depth) / 2), 28 + 2 * Int(extra))
  stops = metered([picture]).exposure()
  expect encode(picture, allowance, :automatic) == encode(picture, allowance, :stops(stops))
}

test "a shot that's metered, encoded and read back has a steady wall, and its own light" {
  // Exposed separately, the second frame's wall would be far darker than the first's.
  shot = [dim_room(), gray_columns([(10, 0.0), (5, 0.0001), (85, 0.75)])]
  expect automatic_exposure(shot[0]) == 11.0 and automatic_exposure(shot[1]) == -2.0

  stops = metered(shot).exposure()
  decoded = shot.map(picture => decode(encode(picture, 4000, :stops(stops))))
  expect decoded[0].preview.bytes[30] == decoded[1].preview.bytes[30]
  for i, layers in decoded { expect_near(own_light_of(layers), shot[i]) }
}
