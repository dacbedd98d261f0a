// An exposure is the same as scaling the frame, and the frame's own light undoes it.

import gainmap {
  Picture, decode, encode, forged_file, gains_of, min_allowance, own_light_of, without_gain_layer,
}
import ../layers/layer { GainLayer }
import ./checks { displays, expect_near, peak_and_highlight }
import ./scenes {
  any_picture, any_scene, any_stops, dim_room, gray_columns, scaled_by_hand, two_to, wall_and_lamp,
}

test "an exposure saves a wall that would round to black" {
  expect decode(encode(dim_room(), 4000)).render().row(0)[10..70].all(color => color == [0.0; 3])

  file = encode(dim_room(), 4000, :stops(10.0))
  layers = decode(file)
  row = List.filled(30, u8(0)) + List.filled(180, u8(90)) + List.filled(90, u8(255))
  for y in 0..10 { expect layers.preview.row(y) == row }
  expect layers.gain_summary()?.exposure == 10.0 and peak_and_highlight(file) == (256.0, 256.0)
  expect_near(layers.render(16.0), wall_and_lamp(0.1024, 16.0))
  expect_near(own_light_of(layers), dim_room())

  bare = decode(without_gain_layer(file))
  expect bare.preview == layers.preview and bare.own_light() is none
  expect bare.render() == layers.render(1.0)
}

test "an exposure can be a fraction" {
  layers = decode(encode(gray_columns([(50, 20.0), (50, 100.0)]), 4000, :stops(-7.5)))
  expect layers.gain_summary()?.exposure == -7.5
  expect_near(layers.render(), gray_columns([(50, 0.1105), (50, 0.5524)]))
  expect_near(own_light_of(layers), gray_columns([(50, 20.0), (50, 100.0)]))
}

test "an exposure of 0 costs nothing, and changes nothing" (seed: u32, extra: u8) {
  (picture, allowance) = (any_picture(seed), min_allowance + extra)
  for zero in [F32(0), -0.0] {
    expect encode(picture, allowance, :stops(zero)) == encode(picture, allowance)
  }
}

fn expect_same_as_scaling(picture: Picture, allowance: Int, stops: Int) {
  by_hand = encode(scaled_by_hand(picture, stops), allowance - 4) catch :bad_pixel(x, y) {
    expect encode(picture, allowance, :stops(F32(stops))) fails :pixel_would_overflow(x, y)
    return
  }

  file = encode(picture, allowance, :stops(F32(stops)))
  expect file.size == by_hand.size + 4 and without_gain_layer(file) == without_gain_layer(by_hand)
  for display_peak in displays {
    expect decode(file).render(display_peak) == decode(by_hand).render(display_peak)
  }
}

test "a whole exposure is the same as scaling by hand, with four bytes less" (
  seed: u32,
  size: u8,
  extra: u8,
) {
  stops = (1 + Int(size) % 100) * if seed % 3 == 0 { -1 } else { 1 }
  expect_same_as_scaling(any_picture(seed), 28 + 2 * Int(extra), stops)
}

test "with an exposure, the highlight level needs 104 bytes" {
  (picture, allowance) = (any_scene(2, 100, 100, 0.5), each(100, 103, 104, 105))
  expect_same_as_scaling(picture, allowance, 3)
  (peak, highlight_level) = peak_and_highlight(encode(picture, allowance, :stops(3.0)))
  expect (highlight_level == peak) == (allowance < 104)
}

test "the frame's own light is the full picture with the exposure undone" (seed: u32, share: u16) {
  picture = any_picture(seed)
  stops = any_stops(picture, share)
  layers = decode(encode(picture, 200, :stops(stops)))
  own = own_light_of(layers)
  for i, color in layers.render().pixels {
    for channel, light in color {
      expected = min(F64(light) * F64(2).pow(F64(-stops)), F64(F32.max_value()))
      expect F64(own.pixels[i][channel]).is_near(expected, 1e-6 * expected + 1e-45)
    }
  }
}

test "light that would overflow when its exposure is undone is the largest float" {
  picture = gray_columns([(10, 0.0), (60, 1.0), (30, two_to(100))])
  layers = decode(encode(picture, 4000))
  file = forged_file(layers.preview, GainLayer { ..gains_of(layers), stops: -100.0 }.to_bytes())
  own = own_light_of(decode(file))
  expect_near(own, wall_and_lamp(two_to(100), F32.max_value()))
  expect own.pixels[99] == [F32.max_value(); 3]
}

test "a frame with the largest float comes back in its own light" {
  picture = wall_and_lamp(two_to(120), F32.max_value())
  layers = decode(encode(picture, 4000, :stops(each(F32(-100), -99.3, -0.1))))
  expect_near(own_light_of(layers), picture)
}
