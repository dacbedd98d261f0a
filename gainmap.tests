// The rules in NOTES.md, tried on whole files.

import random
import ./tests/allowance { expect_within_allowance }
import ./tests/checks {
  expect_color, expect_near, peak_and_highlight, relative_errors, worst_error,
}
import ./tests/scenes { any_picture, any_scene, windows_beside_sky }

// Unwraps what any file from `encode` has.
fn written<T>(take value: T?) -> T { value else panic("encode always writes a gain layer") }

pub fn gains_of(layers: Layers) -> GainLayer { written(layers.gains) }
pub fn summary_of(layers: Layers) -> GainSummary { written(layers.gain_summary()) }
pub fn own_light_of(layers: Layers) -> Picture { written(layers.own_light()) }

pub fn patched_pixels(layers: Layers) -> List<Int> {
  layers.gains?.patches.map(patch => Int(patch.pixel)) else []
}

pub fn without_patches(layers: Layers) -> Layers {
  Layers { ..layers, gains: GainLayer { ..gains_of(layers), patches: [] } }
}

// The proofs in rules.stet take this for granted.
pub fn expect_layers_read_back(picture: Picture, layers: Layers, allowance: Int, stops: Stops = 0.0)
    fails EncodeError {
  (preview, gains) = expose_and_split(picture, allowance, stops)
  expect layers.preview == preview and layers.gains == gains
}

test "a file holds the layers that the picture was split into" (seed: u32, extra: u8) {
  picture = any_picture(seed)
  allowance = min_allowance + 8 * Int(extra)
  expect_layers_read_back(picture, decode(encode(picture, allowance)), allowance)
}

test "a round window puts no halo on a wall 50,000 times darker" {
  picture = Picture.filled_by(48, 48, (x, y) => {
    is_window = (x - 30).pow(2) + (y - 20).pow(2) < 150
    [if is_window { 800.0 + 10.0 * F32(y) } else { 0.0203 }; 3]
  })

  // The window's rim has about 150 pixels, so 200 bytes of patches couldn't hide a halo.
  errors = relative_errors(picture, decode(encode(picture, 200)).render())
  for i, error in errors {
    expect error < if picture.pixels[i][0] < 1.0 { 0.003 } else { 0.03 }
  }
}

const wall_displays: [DisplayPeak; 5] = [0.5, 1.0, 5.0, 50.0, F32.infinity()]

// A flat wall, with a round window of any size, anywhere. The window is from 64 to 65,536 at the
// top of the frame, and up to 16 times that at the bottom.
fn wall_with_window(seed: u32, wall: F32) -> Picture {
  var rng = random.new(seed)
  window = F32(6.0 + rng.float() * 10.0).exp2()
  (center_x, center_y, radius) = (rng.below(160), rng.below(90), 3 + rng.below(87))
  slope = F32(rng.float() * 4.0)
  Picture.filled_by(160, 90, (x, y) => {
    is_window = (x - center_x).pow(2) + (y - center_y).pow(2) < radius * radius
    [if is_window { window * (slope * F32(y) / 90.0).exp2() } else { wall }; 3]
  })
}

// How much brighter one pixel of a wall is than another, at most: anywhere, and side by side.
data Unevenness { overall: F32, step: F32 }

fn unevenness(picture: Picture, wall: F32, shown: Picture) -> Unevenness {
  var darkest = F32.infinity(), brightest = F32(0), step = F32(0)
  for y in 0..picture.height {
    for x, color in picture.row(y) {
      if color[0] != wall { continue }
      light = shown.row(y)[x][0]
      (darkest, brightest) = (min(darkest, light), max(brightest, light))
      for (other_x, other_y) in [(max(x - 1, 0), y), (x, max(y - 1, 0))] {
        if picture.row(other_y)[other_x][0] != wall { continue }
        other = shown.row(other_y)[other_x][0]
        step = max(step, max(light, other) / min(light, other) - 1.0)
      }
    }
  }

  Unevenness { overall: brightest / darkest - 1.0, step }
}

fn expect_even_wall(picture: Picture, wall: F32, allowance: Int) {
  layers = decode(encode(picture, allowance))
  for display_peak in wall_displays {
    found = unevenness(picture, wall, layers.render(display_peak))
    expect if display_peak <= 1.0 { found.overall == 0.0 } else { found.overall < 0.02 }
  }
}

test "a wall that's no brighter than white is even on every display" (
  seed: u32,
  depth: u8,
  extra: u16,
) {
  set_time_limit(120s)

  // Half of them are in the top three stops, which the preview dims.
  stops: F32 = if seed % 2 == 0 { 3.0 } else { 11.0 }
  wall = (-stops * F32(depth) / 255.0).exp2()
  expect_even_wall(wall_with_window(seed, wall), wall, 1000 + extra % 4000)
}

// A round window of any brightness, which is flat, glows from its center or is full of noise.
fn wall_with_any_window(seed: u32, wall: Rgb) -> Picture {
  var rng = random.new(seed)
  (center_x, center_y, radius) = (rng.below(48), rng.below(27), F32(2 + rng.below(25)))
  (rim, glow, noise) = (F32(1 + rng.below(16)), F32(rng.below(9)), F32(rng.below(4)))
  Picture.filled_by(48, 27, (x, y) => {
    inward = 1.0 - F32(x - center_x).hypot(F32(y - center_y)) / radius
    if inward <= 0.0 { return wall }
    [(rim + glow * inward + noise * F32(rng.float())).exp2(); 3]
  })
}

fn expect_one_color(picture: Picture, surface: Rgb, layers: Layers) {
  first = picture.pixels.find(surface) else panic("no window fills the frame")
  for display_peak in wall_displays {
    for shown in [layers.render(display_peak), layers.render_lifted(display_peak, 0.02)] {
      for i, color in picture.pixels {
        if color == surface { expect shown.pixels[i] == shown.pixels[first] }
      }
    }
  }
}

test "a wall comes back as one color, patches and all, at any allowance" (
  seed: u32,
  depth: u8,
  tint: [u8; 2],
  extra: u16,
) {
  set_time_limit(120s)
  stops: F32 = if seed % 2 == 0 { 3.0 } else { 13.0 }
  red = (-stops * F32(depth) / 255.0).exp2()
  wall = [red, red * F32(tint[0]) / 255.0, red * F32(tint[1]) / 255.0]
  picture = wall_with_any_window(seed, wall)
  layers =
    decode(encode(picture, min_allowance + extra % if seed % 3 == 0 { 16_000 } else { 2000 }))
  expect_one_color(picture, wall, layers)
  expect_one_color(picture, wall, without_patches(layers))
}

test "a dark, colored wall is patched all over or not at all" {
  wall: Rgb = [0.002, 0.0015, 0.001]
  picture = Picture.filled_by(160, 90, (x, _) => if x < 100 { wall } else { [800.0; 3] })
  (allowance, wall_patches) = each((4000, 0), (200_000, 9000))
  layers = decode(encode(picture, allowance))
  expect_one_color(picture, wall, layers)
  expect layers.gains?.patches.count(patch => patch.pixel % 160 < 100) == wall_patches
  if wall_patches > 0 { expect relative_errors(picture, layers.render())[0] < 0.0015 }
}

test "the preview's curve doesn't shade a light wall" {
  picture = Picture.filled_by(640, 360, (x, _) => [if x < 400 { F32(0.5) } else { 800.0 }; 3])
  expect_even_wall(picture, 0.5, 4000)
  expect_even_wall(wall_with_window(30, 0.9145), 0.9145, 4000)
}

test "a window that glows from its center puts no halo on the wall" {
  picture = Picture.filled_by(160, 90, (x, y) => {
    inward = 1.0 - F32(x - 45).hypot(F32(y - 64)) / 64.0
    [if inward > 0.0 { 37_000.0 * (7.0 * inward).exp2() } else { 0.064 }; 3]
  })

  expect_even_wall(picture, 0.064, 1000)
}

test "a surface that's brighter than white may be shaded, but gets no rim" (seed: u32, height: u8) {
  set_time_limit(120s)
  wall = (2.0 * F32(height) / 255.0).exp2()
  picture = wall_with_window(seed, wall)
  layers = decode(encode(picture, 16_000))
  for display_peak in wall_displays {
    expect unevenness(picture, wall, layers.render(display_peak)).step < 0.05
  }
}

// A round window of any size, anywhere, that's flat or glows up to ten million. Its rim may be
// dimmer than the surface around it, barely brighter, or far brighter.
fn surface_with_window(seed: u32, surface: Rgb) -> Picture {
  var rng = random.new(seed)
  (width, height) = [(160, 90), (48, 27), (90, 160), (400, 12), (9, 7)][rng.below(5)]
  (center_x, center_y) = (rng.below(width), rng.below(height))
  radius = F32(1 + rng.below(max(width, height) / 2))
  rim = brightness(surface) * F32([-1.0, 0.3, 16.0][rng.below(3)] * rng.float()).exp2()
  glow = (1e7 / rim).log2() * F32([0.0, 1.0, rng.float()][rng.below(3)])
  Picture.filled_by(width, height, (x, y) => {
    inward = 1.0 - F32(x - center_x).hypot(F32(y - center_y)) / radius
    if inward > 0.0 { [rim * (glow * inward).exp2(); 3] } else { surface }
  })
}

test "a flat surface up to 100 times white has no bands, beside any round window" (
  seed: u32,
  depth: u8,
  extra: u16,
) {
  set_time_limit(120s)
  surface = F32(100).pow(1.0 - F32(depth) / 255.0)
  picture = surface_with_window(seed, [surface; 3])
  layers = decode(encode(picture, 16_000 + Int(extra)))
  for display_peak in wall_displays {
    expect unevenness(picture, surface, layers.render(display_peak)).step < 0.05
  }
}

test "a flat surface of any color and brightness has no steps, at any allowance" (
  seed: u32,
  depth: u8,
  tint: [u8; 2],
  extra: u16,
) {
  set_time_limit(120s)
  red = (F32(depth) / 12.0).exp2()
  surface = [red, red * F32(tint[0]) / 255.0, red * F32(tint[1]) / 255.0]
  picture = surface_with_window(seed, surface)
  layers = decode(encode(picture, min_allowance + extra % 4000))
  for display_peak in wall_displays {
    expect unevenness(picture, red, layers.render(display_peak)).step == 0.0
  }
}

test "a flat sky beside a glowing window has no bands" {
  set_time_limit(120s)
  (width, height, center_x, center_y, radius, stops, allowance) = each(
    (1280, 720, 148, 156, F32(352), F32(3), 16_000),
    (1280, 720, 148, 156, F32(352), F32(3), 64_000),
    (320, 180, 89, 134, F32(49), F32(8), 16_000),
  )
  picture = Picture.filled_by(width, height, (x, y) => {
    inward = 1.0 - F32(x - center_x).hypot(F32(y - center_y)) / radius
    [if inward > 0.0 { 5000.0 * (stops * inward).exp2() } else { 50.0 }; 3]
  })

  layers = decode(encode(picture, allowance))
  for display_peak in [F32.infinity(), 1.0, 5.0, 1000.0] {
    expect unevenness(picture, 50.0, layers.render(display_peak)).step < 0.05
  }
}

const firefly: Rgb = [1e7, 5e6, 2.5e6]

// A wall, a sky and a brighter strip, with fireflies at the start of the top row.
fn frame_with_fireflies(count: Int) -> Picture {
  Picture.filled_by(400, 250, (x, y) => {
    if y == 0 and x < count { return firefly }
    [if x < 200 { F32(0.05) } else if x < 380 { 60.0 } else { 1024.0 }; 3]
  })
}

fn wall_with_firefly(width: Side, height: Side) -> Picture {
  Picture.filled_by(width, height, (x, y) => [if x + y == 0 { F32(1000) } else { 0.5 }; 3])
}

test "the highlight level leaves out one firefly for each 10,000 pixels" {
  (count, level) = each((1, F32(1024)), (10, F32(1024)), (11, F32(1e7)))
  expect peak_and_highlight(encode(frame_with_fireflies(count), 4000)) == (1e7, level)
  expect peak_and_highlight(encode(wall_with_firefly(100, 100), 1000)) == (1000.0, 1.0)
  expect peak_and_highlight(encode(wall_with_firefly(99, 101), 1000)) == (1000.0, 1000.0)
}

test "fireflies don't dim a frame that the display could show, and aren't lost" {
  layers = decode(encode(frame_with_fireflies(each(1, 10)), 4000))
  expect_color(layers.render().pixels[0], firefly, 0.0015)

  shown = layers.render(1024.0)
  expect_color(shown.pixels[0], [1024.0, 512.0, 256.0], 0.02)
  for y in 0..250 {
    for x in 200..400 {
      expect_color(shown.row(y)[x], [if x < 380 { 60.0 } else { 1024.0 }; 3], 0.02)
    }
  }
}

test "a display with half of the stops up to the highlight level gets half of each gain's" {
  layers = decode(encode(frame_with_fireflies(1), 4000))
  (preview, full, shown) = (layers.render(1.0), layers.render(), layers.render(32.0))
  expect preview == Layers { ..layers, gains: none }.render()
  expect_color(shown.pixels[0], [32.0, 16.0, 8.0], 0.02)
  for y in 0..250 {
    for x in 200..380 {
      expect_color(shown.row(y)[x], [(preview.row(y)[x][0] * full.row(y)[x][0]).sqrt(); 3], 0.01)
    }
  }
}

test "if only a firefly is brighter than white, any display from white up gets the whole layer" {
  display_peak = each(F32(1), 2.0)
  shown = decode(encode(wall_with_firefly(100, 100), 1000)).render(display_peak).pixels
  expect_color(shown[0], [display_peak; 3], 0.01)
  for color in shown[1..] { expect_color(color, [0.5; 3], 0.01) }
}

test "a display that reaches the highlight level shows the full picture, dimmed only to fit" (
  seed: u32,
  extra: u16,
  headroom: u8,
) {
  set_time_limit(120s)
  var rng = random.new(seed)
  var picture = any_scene(seed, 200, 100, 0.5)
  for _ in 0..2 {
    light = F32(18.0 + 100.0 * rng.float()).exp2()
    picture.pixels[rng.below(20_000)] = [light * F32(rng.float()), light, light * F32(rng.float())]
  }

  file = encode(picture, 100 + extra % 2000)
  display_peak = peak_and_highlight(file).1 * (1.0 + F32(headroom) / 16.0)
  expect display_peak < 1e7
  for layers in [decode(file), without_patches(decode(file))] {
    shown = layers.render(display_peak).pixels
    for i, full in layers.render().pixels {
      share = min(display_peak / brightness(full), 1.0)
      expect_color(shown[i], [full[0] * share, full[1] * share, full[2] * share], 0.0001)
    }
  }
}

test "under 100 bytes the peak stands in for the highlight level, which otherwise fits as well" {
  set_time_limit(120s)
  allowance = each(24, 25, 99, 100, 101, 102, 103, 104, 105, 106, 107, 108, 109)
  file = encode(any_scene(2, 100, 100, 0.5), allowance)
  (peak, level) = peak_and_highlight(file)
  expect (level == peak) == (allowance < 100)
  expect_within_allowance(file, allowance)
}

// Every pixel but the first.
fn expect_rest_within_a_tenth(a: Picture, b: Picture) {
  for i in 1..a.pixels.size {
    expect a.pixels[i][0] <= 1.1 * b.pixels[i][0] and b.pixels[i][0] <= 1.1 * a.pixels[i][0]
  }
}

test "a firefly doesn't darken a wall on an ordinary display" {
  var picture = Picture.filled_by(200, 100, (x, _) => [if x < 100 { F32(0.5) } else { 1.05 }; 3])
  plain = decode(encode(picture, 4000))
  picture.pixels[0] = [10_000.0; 3]
  layers = decode(encode(picture, 4000))
  expect_rest_within_a_tenth(layers.render(1.0), plain.render(1.0))
  expect_near(layers.render(), picture)
}

test "a shot doesn't flicker as a firefly comes and goes" {
  set_time_limit(120s)
  plain = decode(encode(windows_beside_sky([3000.0], false), 4000))
  layers = decode(encode(windows_beside_sky([3000.0], true), 4000))
  for display_peak in [F32(1), 5.0] {
    expect_rest_within_a_tenth(layers.render(display_peak), plain.render(display_peak))
  }

  expect_color(layers.render().pixels[0], [1e7; 3], 0.01)
}

fn expect_flat_windows(picture: Picture, windows: [F32], shown: Picture) {
  for i, color in picture.pixels {
    if windows.has(color[0]) { expect_color(shown.pixels[i], color, 0.01) }
  }
}

test "flat windows beside a sky come back within 1%" {
  set_time_limit(120s)
  (windows, has_firefly): (List<F32>, Bool) = each(([1000.0, 1010.0], true), ([3000.0], false))
  picture = windows_beside_sky(windows, has_firefly)
  layers = decode(encode(picture, each(4000, 16_000, 64_000)))
  expect_flat_windows(picture, windows, layers.render())
}

test "a flat window is within 1%, unless another flat surface shares its level" (
  seed: u32,
  extra: u16,
) {
  set_time_limit(120s)
  var rng = random.new(seed)
  stops = [0.1, 4.0, 24.0, 127.0][rng.below(4)] * rng.float()

  // The sky is smooth or grainy, and runs through the levels of all of the windows.
  grain = rng.float() * F64(rng.below(2))
  var picture = Picture.filled_by(128, 80, (x, y) => {
    share = (1.0 - grain) * F64(x + 128 * y) / 10_240.0 + grain * rng.float()
    [F32((stops + 4.0) * share - 4.0).exp2(); 3]
  })

  if rng.below(2) == 0 { picture.pixels[0] = [F32.max_value(); 3] }

  // Each window is somewhere in a square of its own, and half are within 2% of the one before.
  var windows = List<F32>(), corners = List<(Int, Int)>()
  for square in 0..1 + rng.below(8) {
    window = if windows.last() is some(last) and rng.below(2) == 0 {
      last * F32(1.0 + 0.02 * rng.float())
    } else {
      F32(stops * rng.float()).exp2() * 1.000001
    }

    (left, top) = (32 * (square % 4) + rng.below(17), 40 * (square / 4) + rng.below(25))
    for y in top..top + 16 { picture.pixels[128 * y + left..][..16].fill([window; 3]) }
    windows.push(window)
    corners.push((left, top))
  }

  layers = decode(encode(picture, 4000 + if seed % 2 == 0 { 0 } else { Int(extra) }))
  levels = corners.map(((left, top)) => level_at(layers.preview.row(top), left))
  for shown in [layers.render(), without_patches(layers).render()] {
    for i, (left, top) in corners {
      rivals = List.filled_by(windows.size, j => {
        levels[j] == levels[i] and not windows[j].is_near(windows[i], 0.01 * windows[i])
      })

      if rivals.has(true) { continue }
      for y in top..top + 16 {
        for color in shown.row(y)[left..left + 16] { expect_color(color, [windows[i]; 3], 0.01) }
      }
    }
  }
}

// Three pixels of this can be set aside, and up to that many are fireflies, which may be barely
// brighter than the rest or as bright as a float can be. The rest may fit under white.
fn any_scene_with_fireflies(seed: u32) -> Picture {
  var rng = random.new(seed)
  top = F32([-1.0, 0.0, 0.2, 4.0, 20.0, 100.0][rng.below(6)] * rng.float()).exp2()
  (depth, grain) = (F32(24.0 * rng.float()), F32(rng.below(2)))
  var picture = Picture.filled_by(200, 150, (x, y) => {
    light = top * (-depth * F32(x * y) / 30_000.0).exp2()
    [light * (1.0 - grain * F32(rng.float())), light, light * (1.0 - grain * F32(rng.float()))]
  })

  for _ in 0..1 + rng.below(3) {
    stops = F32([0.2, 20.0, 200.0][rng.below(3)] * rng.float())
    light = min(top * stops.exp2(), F32.max_value())
    picture.pixels[rng.below(30_000)] = [light, light * F32(rng.float()), light / 2.0]
  }

  picture
}

fn preview_light(picture: Picture, allowance: Int) -> Picture {
  decode(without_gain_layer(encode(picture, allowance))).render()
}

test "pixels that are set aside change no other by over 10% in the preview" (seed: u32, extra: u8) {
  set_time_limit(120s)
  picture = any_scene_with_fireflies(seed)
  level = max(picture.pixels.map(brightness).sorted().reversed()[3], 1.0)
  dimmed = picture.pixels.map(color => {
    share = min(F64(level) / F64(brightness(color)), 1.0)
    [F32(share * color[0]), F32(share * color[1]), F32(share * color[2])]
  })

  shown = preview_light(picture, min_allowance + extra)
  plain = preview_light(Picture { ..picture, pixels: dimmed }, min_allowance + extra)
  for errors in [relative_errors(shown, plain), relative_errors(plain, shown)] {
    for i, error in errors { expect error <= 0.1 or brightness(picture.pixels[i]) > level }
  }
}

// Walls of 0.5 and 1.05, with ten fireflies whose errors tie.
fn walls_with_ten_fireflies() -> Picture {
  Picture.filled_by(400, 250, (x, y) => {
    [if y == 0 and x < 10 { F32(1e6) } else if x < 200 { 0.5 } else { 1.05 }; 3]
  })
}

test "fireflies with no patch still come back, once the grid can tell them from the rest" {
  picture = walls_with_ten_fireflies()
  layers = decode(encode(picture, 200))
  expect layers.gain_summary()?.patches == 0
  expect_near(layers.render(), picture)
}

test "fireflies that a coarse grid can't tell from the rest don't spoil it" {
  picture = walls_with_ten_fireflies()
  shown = decode(encode(picture, each(40, 60, 100, 140))).render()
  expect relative_errors(picture, shown)[10..].all(error => error < 0.01)
}

test "a window of the largest float is white in the preview, and comes back without patches" {
  // This is what a caller gets by clamping a renderer's infinities, which encode refuses.
  window = F32.max_value()
  picture = Picture.filled_by(64, 64, (x, _) => [if x < 32 { F32(0.05) } else { window }; 3])
  expect decode_preview(encode(picture, 1000)).row(63).last() == 255
  expect worst_error(picture, 1000) < 0.01
}

test "the grid alone brings back a window in any stop above white" {
  window = F32(each(0..128)).exp2() * each(F32(1), 1.9999999)
  picture = Picture.filled_by(8, 1, (x, _) => [if x < 4 { F32(0.05) } else { window }; 3])
  shown = without_patches(decode(encode(picture, 60))).render()
  expect relative_errors(picture, shown).all(error => error < 0.01)
}

// Returns the contents of a file's gain layer.
pub fn layer_bytes_of(file: [u8]) -> [u8] fails png.PngError {
  written(png.find_chunk(file, chunk_name))
}

// Its checksums are right, whatever its gain layer holds.
pub fn forged_file(preview: Preview, layer_bytes: [u8]) -> List<u8> {
  var file = png.begin(preview)
  png.put_chunk(edit file, chunk_name, layer_bytes)
  png.finish(edit file)
  file
}
