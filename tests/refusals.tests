// What `encode` refuses, and what each refusal says.

import gainmap { EncodeError, LayerError, Picture, PngError, encode, min_allowance }
import ./checks { peak_and_highlight }
import ./scenes { any_picture, dim_frame_with_spark, dim_room, gray_columns, two_to }

test "what can't be stored is refused" {
  bad = each(F32(-0.001), F32.infinity(), F32.nan())
  picture = Picture.filled_by(4, 3, (x, y) => [1.0, if x >= 2 and y >= 1 { bad } else { 1.0 }, 1.0])
  expect encode(picture, 100) fails :bad_pixel(2, 1)
  expect encode(any_picture(1), each(23, 0, Int.min_value())) fails :allowance_too_small
  expect min_allowance == 24
}

test "an exposure has to be from -100 to 100" {
  expect encode(dim_room(), 4000, :stops(each(F32(-100), 100.0))) succeeds
  bad = each(F32(100.5), 100.00001, -101.0, F32.infinity(), -F32.infinity(), F32.nan())
  expect encode(dim_room(), 4000, :stops(bad)) fails :bad_exposure
}

test "a sample that would overflow is refused, but not one that just fits" {
  expect peak_and_highlight(encode(dim_frame_with_spark(), 4000, :stops(7.0))).0 == two_to(127)
  expect encode(dim_frame_with_spark(), 4000, :stops(7.99)) succeeds
  expect encode(dim_frame_with_spark(), 4000, :stops(8.0)) fails :pixel_would_overflow(7, 3)

  half = gray_columns([(100, F32.max_value() / 2.0)])
  expect peak_and_highlight(encode(half, 4000, :stops(1.0))).0 == F32.max_value()
  expect encode(half, 4000, :stops(1.001)) fails :pixel_would_overflow(0, 0)
}

test "a bad sample is refused whatever exposing makes of it, and ahead of an overflow" {
  var picture = dim_frame_with_spark()
  picture.pixels[905][2] = each(F32(-1e-30), F32.infinity(), F32.nan())
  expect encode(picture, 4000, each(:stops(-100.0), :stops(8.0), :automatic)) fails :bad_pixel(5, 9)
}

test "which refusal comes first, when there are several reasons" {
  picture = Picture.filled_by(4, 3, (x, y) => [if (x, y) == (2, 1) { F32.nan() } else { 1.0 }; 3])
  expect encode(picture, 23, :stops(101.0)) fails :bad_exposure
  expect encode(picture, 27, :stops(3.0)) fails :allowance_too_small_for_exposure
  expect encode(picture, 23) fails :allowance_too_small
  expect encode(picture, 23, :automatic) fails :bad_pixel(2, 1)
  expect encode(picture, 28, :stops(3.0)) fails :bad_pixel(2, 1)
}

test "a refusal's message has the numbers that the caller needs" {
  expect "{EncodeError.allowance_too_small}".ends_with("at least 24 bytes")
  expect "{EncodeError.allowance_too_small_for_exposure}".ends_with("at least 28 bytes")
  expect "{EncodeError.bad_exposure}".ends_with("from -100 to 100")
  expect "{EncodeError.pixel_would_overflow(7, 3)}".starts_with(
    "the pixel at (7, 3) would overflow"
  )
  expect "{EncodeError.bad_pixel(2, 1)}".starts_with("the pixel at (2, 1)")
  expect "{PngError.too_many_pixels(80, 79)}" == "the picture has 80 pixels, and max_pixels is 79"
  expect "{LayerError.unknown_version(5)}"
    == "the gain layer has version 5, and the latest that's known is 4"
}
