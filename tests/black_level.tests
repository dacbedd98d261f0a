// A black level lifts shadows, and leaves pure black and bright light as they are.

import gainmap {
  DisplayPeak, Layers, Picture, RenderError, Rgb, decode, encode, own_light_of, patched_pixels,
  without_gain_layer,
}
import ./checks { displays, expect_color, expect_near }
import ./old_files { old_dim, old_stray, old_highlight, old_patched }
import ./scenes { any_picture, any_stops, gray_columns, wall_and_lamp }

fn decoded_columns(parts: [(Int, F32)]) -> Layers { decode(encode(gray_columns(parts), 4000)) }

fn all_bits(picture: Picture) -> List<u32> {
  picture.pixels.flat_map(color => color.map(light => light.bits()))
}

test "a black level lifts the shadows, and one of 0 changes nothing" {
  layers = decoded_columns([(25, 0.002), (25, 0.01), (25, 0.5), (25, 1.0)])
  lifted = gray_columns([(25, 0.02196), (25, 0.0298), (25, 0.51), (25, 1.0)])
  expect_near(layers.render_lifted(5.0, 0.02), lifted)
  expect all_bits(layers.render_lifted(5.0, each(F32(0), -0.0))) == all_bits(layers.render(5.0))
  expect all_bits(layers.render_lifted(5.0)) == all_bits(layers.render(5.0))
}

test "a black level leaves light above white exactly as it is" {
  layers = decoded_columns([(50, 0.01), (50, 4.0)])
  for (shown, plain) in [
    (layers.render_lifted(4.0, 0.1), layers.render(4.0)),
    (layers.render_lifted(black_level: 0.1), layers.render()),
  ] {
    expect_near(shown, gray_columns([(50, 0.109), (50, 4.0)]))
    for y in 0..10 { expect shown.row(y)[50..] == plain.row(y)[50..] }
  }
}

fn one_color(color: Rgb) -> Picture { Picture.filled_by(100, 10, (_, _) => color) }

test "red, green and blue are lifted separately" {
  layers = decode(encode(one_color([0.5, 0.05, 2.0]), 4000))
  expect_near(layers.render_lifted(8.0, 0.1), one_color([0.55, 0.145, 2.0]))
}

test "a black level works on a display that's dimmer than white, and with no gain layer" {
  file = encode(gray_columns([(50, 0.2), (50, 1.0)]), 4000)
  expect_near(decode(file).render(0.5), gray_columns([(50, 0.1008), (50, 0.5)]))
  expect_near(decode(file).render_lifted(0.5, 0.1), gray_columns([(50, 0.1806), (50, 0.5)]))

  bare = decode(without_gain_layer(file))
  expect_near(bare.render_lifted(5.0, 0.1), gray_columns([(50, 0.2814), (50, 1.0)]))
}

test "a patched pixel is lifted like any other" {
  layers = decode(encode(one_color([0.002, 0.0015, 0.001]), 20_000))
  expect layers.gain_summary()?.patches == 1000
  for color in layers.render_lifted(5.0, 0.01).pixels {
    expect_color(color, [0.01198, 0.011485, 0.01099], 0.001)
  }
}

test "the exposure doesn't scale a black level, which doesn't touch the frame's own light" {
  picture = gray_columns([(70, 0.0001), (30, 0.25)])
  layers = decode(encode(picture, 4000, :stops(10.0)))
  expect_near(layers.render_lifted(16.0, 0.05), gray_columns([(70, 0.1473), (30, 16.0)]))
  expect_near(own_light_of(layers), picture)
}

test "a black level has to be from 0 to just under the top" {
  layers = decoded_columns([(100, 0.5)])
  for bad in [F32(-0.01), -1e-45, 1.0, F32.infinity(), -F32.infinity(), F32.nan()] {
    expect layers.render_lifted(5.0, bad) fails :bad_black_level
  }

  expect layers.render_lifted(5.0, 0.99) succeeds
  expect layers.render_lifted(0.5, 0.5) fails :bad_black_level
  expect layers.render_lifted(0.5, 0.49) succeeds
  expect "{RenderError.bad_black_level}".starts_with("a black level has to be at least 0")
}

test "pure black stays black at any black level, but a color's empty channels are lifted" {
  picture = Picture.filled_by(100, 10, (x, _) => [0.0, 0.0, if x < 50 { 0.0 } else { 1.0 }])
  file = encode(picture, 4000)
  for layers in [decode(file), decode(without_gain_layer(file))] {
    shown = layers.render_lifted(5.0, 0.02)
    expect shown.pixels[0].all(light => light.bits() == 0)
    expect_color(shown.pixels[99], [0.02, 0.02, 1.0], 0.01)
  }
}

test "light that only a patch holds is lifted, even on a display that would show it as black" {
  file = encode(wall_and_lamp(0.0001, 4.0), 20_000)
  expect decode(file).render(1.0).row(0)[..70].all(color => color == [0.0; 3])
  expect_near(decode(file).render_lifted(1.0, 0.02), wall_and_lamp(0.02, 1.0))

  // Without its patches, the file can't tell the wall from pure black.
  expect_near(decode(without_gain_layer(file)).render_lifted(1.0, 0.02), wall_and_lamp(0.0, 1.0))
}

// README.md's formula, in doubles. The black level is `share` of the top.
fn expect_plain_lift(layers: Layers, display_peak: DisplayPeak, share: F32) {
  top = min(display_peak, 1.0)
  black = share * top
  patched = Set.of(patched_pixels(layers))
  shown = layers.render_lifted(display_peak, black).pixels
  for i, color in layers.render(display_peak).pixels {
    stays_black = layers.preview.bytes[3 * i..3 * i + 3] == [0, 0, 0] and not patched.has(i)
    for channel, sample in color {
      found = shown[i][channel]
      if stays_black or sample >= top or black == 0.0 {
        expect found.bits() == sample.bits()
      } else {
        expected = F64(black) + F64(sample) * (1.0 - F64(black) / F64(top))
        expect F64(found).is_near(expected, 1e-6 * expected) and sample <= found <= top
      }
    }
  }
}

test "a black level follows the plain rule on any display, at any exposure" (
  seed: u32,
  exposure_share: u16,
  extra: u8,
  depth: u8,
) {
  picture = any_picture(seed)
  stops = if seed % 3 == 0 { any_stops(picture, exposure_share) } else { 0.0 }
  file = encode(picture, 28 + 8 * Int(extra), :stops(stops))
  for layers in [decode(file), decode(without_gain_layer(file))] {
    for display_peak in displays { expect_plain_lift(layers, display_peak, F32(depth) / 256.0) }
  }
}

test "a black level works on old files" {
  layers = decode(each(old_stray, old_patched, old_dim, old_highlight))
  expect_plain_lift(layers, each(F32(0.5), 5.0), 0.02)
}
