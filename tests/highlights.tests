// The highlight level decides what a limited display gets. The strays above it aren't lost, and
// don't spoil the rest of the picture.

import gainmap {
  Picture, Rgb, Side, decode, encode, min_allowance, without_gain_layer, without_patches,
}
import random
import ../layers/pictures { brightness }
import ./allowance { expect_within_allowance }
import ./checks { expect_color, expect_near, peak_and_highlight, relative_errors }
import ./scenes { any_scene, windows_beside_sky }

const stray: Rgb = [1e7, 5e6, 2.5e6]

// A wall, a sky and a brighter strip, with strays at the start of the top row.
fn frame_with_strays(count: Int) -> Picture {
  Picture.filled_by(400, 250, (x, y) => {
    if y == 0 and x < count { return stray }
    [if x < 200 { F32(0.05) } else if x < 380 { 60.0 } else { 1024.0 }; 3]
  })
}

fn wall_with_stray(width: Side, height: Side) -> Picture {
  Picture.filled_by(width, height, (x, y) => [if x + y == 0 { F32(1000) } else { 0.5 }; 3])
}

test "the highlight level leaves out one stray for each 10,000 pixels" {
  (count, highlight_level) = each((1, F32(1024)), (10, F32(1024)), (11, F32(1e7)))
  expect peak_and_highlight(encode(frame_with_strays(count), 4000)) == (1e7, highlight_level)
  expect peak_and_highlight(encode(wall_with_stray(100, 100), 1000)) == (1000.0, 1.0)
  expect peak_and_highlight(encode(wall_with_stray(99, 101), 1000)) == (1000.0, 1000.0)
}

test "under 100 bytes the peak stands in for the highlight level, which otherwise fits as well" {
  set_time_limit(120s)
  allowance = each(24, 25, 99, 100, 101, 102, 103, 104, 105, 106, 107, 108, 109)
  file = encode(any_scene(2, 100, 100, 0.5), allowance)
  (peak, highlight_level) = peak_and_highlight(file)
  expect (highlight_level == peak) == (allowance < 100)
  expect_within_allowance(file, allowance)
}

test "strays don't dim a frame that the display could show, and aren't lost" {
  layers = decode(encode(frame_with_strays(each(1, 10)), 4000))
  expect_color(layers.render().pixels[0], stray, 0.0015)

  shown = layers.render(1024.0)
  expect_color(shown.pixels[0], [1024.0, 512.0, 256.0], 0.02)
  for y in 0..250 {
    for x in 200..400 {
      expect_color(shown.row(y)[x], [if x < 380 { 60.0 } else { 1024.0 }; 3], 0.02)
    }
  }
}

test "a display with half of the stops up to the highlight level gets half of each gain's" {
  file = encode(frame_with_strays(1), 4000)
  layers = decode(file)
  (preview, full, shown) = (layers.render(1.0), layers.render(), layers.render(32.0))
  expect preview == decode(without_gain_layer(file)).render()
  expect_color(shown.pixels[0], [32.0, 16.0, 8.0], 0.02)
  for y in 0..250 {
    for x in 200..380 {
      expect_color(shown.row(y)[x], [(preview.row(y)[x][0] * full.row(y)[x][0]).sqrt(); 3], 0.01)
    }
  }
}

test "if only a stray is brighter than white, any display from white up gets the whole layer" {
  display_peak = each(F32(1), 2.0)
  shown = decode(encode(wall_with_stray(100, 100), 1000)).render(display_peak).pixels
  expect_color(shown[0], [display_peak; 3], 0.01)
  for color in shown[1..] { expect_color(color, [0.5; 3], 0.01) }
}

test "a display that reaches the highlight level shows the full picture, dimmed only to fit" (
  seed: u32,
  extra: u16,
  headroom: u8,
) {
  set_time_limit(120s)
  var rng = random.new(seed)
  var picture = any_scene(seed, 200, 100, 0.5)
  for _ in 0..2 {
    light = F32(18.0 + 100.0 * rng.float()).exp2()
    picture.pixels[rng.below(20_000)] = [light * F32(rng.float()), light, light * F32(rng.float())]
  }

  file = encode(picture, 100 + extra % 2000)
  display_peak = peak_and_highlight(file).1 * (1.0 + F32(headroom) / 16.0)
  expect display_peak < 1e7
  for layers in [decode(file), without_patches(decode(file))] {
    shown = layers.render(display_peak).pixels
    for i, full in layers.render().pixels {
      share = min(display_peak / brightness(full), 1.0)
      expect_color(shown[i], [full[0] * share, full[1] * share, full[2] * share], 0.0001)
    }
  }
}

// Every pixel but the first.
fn expect_rest_within_a_tenth(a: Picture, b: Picture) {
  for i in 1..a.pixels.size {
    expect a.pixels[i][0] <= 1.1 * b.pixels[i][0] and b.pixels[i][0] <= 1.1 * a.pixels[i][0]
  }
}

test "a stray doesn't darken a wall on an ordinary display" {
  var picture = Picture.filled_by(200, 100, (x, _) => [if x < 100 { F32(0.5) } else { 1.05 }; 3])
  plain = decode(encode(picture, 4000))
  picture.pixels[0] = [10_000.0; 3]
  layers = decode(encode(picture, 4000))
  expect_rest_within_a_tenth(layers.render(1.0), plain.render(1.0))
  expect_near(layers.render(), picture)
}

test "a shot doesn't flicker as a stray comes and goes" {
  set_time_limit(120s)
  plain = decode(encode(windows_beside_sky([3000.0], false), 4000))
  layers = decode(encode(windows_beside_sky([3000.0], true), 4000))
  for display_peak in [F32(1), 5.0] {
    expect_rest_within_a_tenth(layers.render(display_peak), plain.render(display_peak))
  }

  expect_color(layers.render().pixels[0], [1e7; 3], 0.01)
}

// This has up to three strays, which is as many as its size allows. They may be barely brighter
// than the rest or as bright as a float can be. The rest may fit under white.
fn any_scene_with_strays(seed: u32) -> Picture {
  var rng = random.new(seed)
  top = F32([-1.0, 0.0, 0.2, 4.0, 20.0, 100.0][rng.below(6)] * rng.float()).exp2()
  (depth, grain) = (F32(24.0 * rng.float()), F32(rng.below(2)))
  var picture = Picture.filled_by(200, 150, (x, y) => {
    light = top * (-depth * F32(x * y) / 30_000.0).exp2()
    [light * (1.0 - grain * F32(rng.float())), light, light * (1.0 - grain * F32(rng.float()))]
  })

  for _ in 0..1 + rng.below(3) {
    stops = F32([0.2, 20.0, 200.0][rng.below(3)] * rng.float())
    light = min(top * stops.exp2(), F32.max_value())
    picture.pixels[rng.below(30_000)] = [light, light * F32(rng.float()), light / 2.0]
  }

  picture
}

fn preview_light(picture: Picture, allowance: Int) -> Picture {
  decode(without_gain_layer(encode(picture, allowance))).render()
}

test "strays change no other pixel by over 10% in the preview" (seed: u32, extra: u8) {
  set_time_limit(120s)
  picture = any_scene_with_strays(seed)
  highlight_level = max(picture.pixels.map(brightness).sorted().reversed()[3], 1.0)
  dimmed = picture.pixels.map(color => {
    share = min(F64(highlight_level) / F64(brightness(color)), 1.0)
    [F32(share * color[0]), F32(share * color[1]), F32(share * color[2])]
  })

  shown = preview_light(picture, min_allowance + extra)
  plain = preview_light(Picture { ..picture, pixels: dimmed }, min_allowance + extra)
  for errors in [relative_errors(shown, plain), relative_errors(plain, shown)] {
    for i, error in errors {
      expect error <= 0.1 or brightness(picture.pixels[i]) > highlight_level
    }
  }
}

// Walls of 0.5 and 1.05, with ten strays whose errors tie.
fn walls_with_ten_strays() -> Picture {
  Picture.filled_by(400, 250, (x, y) => {
    [if y == 0 and x < 10 { F32(1e6) } else if x < 200 { 0.5 } else { 1.05 }; 3]
  })
}

test "strays with no patch still come back, once the grid can tell them from the rest" {
  picture = walls_with_ten_strays()
  layers = decode(encode(picture, 200))
  expect layers.gain_summary()?.patches == 0
  expect_near(layers.render(), picture)
}

test "strays that a coarse grid can't tell from the rest don't spoil it" {
  picture = walls_with_ten_strays()
  shown = decode(encode(picture, each(40, 60, 100, 140))).render()
  expect relative_errors(picture, shown)[10..].all(error => error < 0.01)
}
