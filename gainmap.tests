// The rules in NOTES.md, tried on whole files.

import random
import ./tests/checks { relative_errors }
import ./tests/scenes { any_picture }

// Unwraps what any file from `encode` has.
fn written<T>(take value: T?) -> T { value else panic("encode always writes a gain layer") }

pub fn gains_of(layers: Layers) -> GainLayer { written(layers.gains) }
pub fn summary_of(layers: Layers) -> GainSummary { written(layers.gain_summary()) }
pub fn own_light_of(layers: Layers) -> Picture { written(layers.own_light()) }

pub fn patched_pixels(layers: Layers) -> List<Int> {
  layers.gains?.patches.map(patch => Int(patch.pixel)) else []
}

pub fn without_patches(layers: Layers) -> Layers {
  Layers { ..layers, gains: GainLayer { ..gains_of(layers), patches: [] } }
}

// The proofs in rules.stet take this for granted.
pub fn expect_layers_read_back(picture: Picture, layers: Layers, allowance: Int, stops: Stops = 0.0)
    fails EncodeError {
  (preview, gains) = expose_and_split(picture, allowance, stops)
  expect layers.preview == preview and layers.gains == gains
}

test "a file holds the layers that the picture was split into" (seed: u32, extra: u8) {
  picture = any_picture(seed)
  allowance = min_allowance + 8 * Int(extra)
  expect_layers_read_back(picture, decode(encode(picture, allowance)), allowance)
}

test "a round window puts no halo on a wall 50,000 times darker" {
  picture = Picture.filled_by(48, 48, (x, y) => {
    is_window = (x - 30).pow(2) + (y - 20).pow(2) < 150
    [if is_window { 800.0 + 10.0 * F32(y) } else { 0.0203 }; 3]
  })

  // The window's rim has about 150 pixels, so 200 bytes of patches couldn't hide a halo.
  errors = relative_errors(picture, decode(encode(picture, 200)).render())
  for i, error in errors {
    expect error < if picture.pixels[i][0] < 1.0 { 0.003 } else { 0.03 }
  }
}

const wall_displays: [DisplayPeak; 5] = [0.5, 1.0, 5.0, 50.0, F32.infinity()]

// A flat wall, with a round window of any size, anywhere. The window is from 64 to 65,536 at the
// top of the frame, and up to 16 times that at the bottom.
fn wall_with_window(seed: u32, wall: F32) -> Picture {
  var rng = random.new(seed)
  window = F32(6.0 + rng.float() * 10.0).exp2()
  (center_x, center_y, radius) = (rng.below(160), rng.below(90), 3 + rng.below(87))
  slope = F32(rng.float() * 4.0)
  Picture.filled_by(160, 90, (x, y) => {
    is_window = (x - center_x).pow(2) + (y - center_y).pow(2) < radius * radius
    [if is_window { window * (slope * F32(y) / 90.0).exp2() } else { wall }; 3]
  })
}

// How much brighter one pixel of a wall is than another, at most: anywhere, and side by side.
data Unevenness { overall: F32, step: F32 }

fn unevenness(picture: Picture, wall: F32, shown: Picture) -> Unevenness {
  var darkest = F32.infinity(), brightest = F32(0), step = F32(0)
  for y in 0..picture.height {
    for x, color in picture.row(y) {
      if color[0] != wall { continue }
      light = shown.row(y)[x][0]
      (darkest, brightest) = (min(darkest, light), max(brightest, light))
      for (other_x, other_y) in [(max(x - 1, 0), y), (x, max(y - 1, 0))] {
        if picture.row(other_y)[other_x][0] != wall { continue }
        other = shown.row(other_y)[other_x][0]
        step = max(step, max(light, other) / min(light, other) - 1.0)
      }
    }
  }

  Unevenness { overall: brightest / darkest - 1.0, step }
}

fn expect_even_wall(picture: Picture, wall: F32, allowance: Int) {
  layers = decode(encode(picture, allowance))
  for display_peak in wall_displays {
    found = unevenness(picture, wall, layers.render(display_peak))
    expect if display_peak <= 1.0 { found.overall == 0.0 } else { found.overall < 0.02 }
  }
}

test "a wall that's no brighter than white is even on every display" (
  seed: u32,
  depth: u8,
  extra: u16,
) {
  set_time_limit(120s)

  // Half of them are in the top three stops, which the preview dims.
  stops: F32 = if seed % 2 == 0 { 3.0 } else { 11.0 }
  wall = (-stops * F32(depth) / 255.0).exp2()
  expect_even_wall(wall_with_window(seed, wall), wall, 1000 + extra % 4000)
}

// A round window of any brightness, which is flat, glows from its center or is full of noise.
fn wall_with_any_window(seed: u32, wall: Rgb) -> Picture {
  var rng = random.new(seed)
  (center_x, center_y, radius) = (rng.below(48), rng.below(27), F32(2 + rng.below(25)))
  (rim, glow, noise) = (F32(1 + rng.below(16)), F32(rng.below(9)), F32(rng.below(4)))
  Picture.filled_by(48, 27, (x, y) => {
    inward = 1.0 - F32(x - center_x).hypot(F32(y - center_y)) / radius
    if inward <= 0.0 { return wall }
    [(rim + glow * inward + noise * F32(rng.float())).exp2(); 3]
  })
}

fn expect_one_color(picture: Picture, surface: Rgb, layers: Layers) {
  first = picture.pixels.find(surface) else panic("no window fills the frame")
  for display_peak in wall_displays {
    for shown in [layers.render(display_peak), layers.render_lifted(display_peak, 0.02)] {
      for i, color in picture.pixels {
        if color == surface { expect shown.pixels[i] == shown.pixels[first] }
      }
    }
  }
}

test "a wall comes back as one color, patches and all, at any allowance" (
  seed: u32,
  depth: u8,
  tint: [u8; 2],
  extra: u16,
) {
  set_time_limit(120s)
  stops: F32 = if seed % 2 == 0 { 3.0 } else { 13.0 }
  red = (-stops * F32(depth) / 255.0).exp2()
  wall = [red, red * F32(tint[0]) / 255.0, red * F32(tint[1]) / 255.0]
  picture = wall_with_any_window(seed, wall)
  layers =
    decode(encode(picture, min_allowance + extra % if seed % 3 == 0 { 16_000 } else { 2000 }))
  expect_one_color(picture, wall, layers)
  expect_one_color(picture, wall, without_patches(layers))
}

test "a dark, colored wall is patched all over or not at all" {
  wall: Rgb = [0.002, 0.0015, 0.001]
  picture = Picture.filled_by(160, 90, (x, _) => if x < 100 { wall } else { [800.0; 3] })
  (allowance, wall_patches) = each((4000, 0), (200_000, 9000))
  layers = decode(encode(picture, allowance))
  expect_one_color(picture, wall, layers)
  expect layers.gains?.patches.count(patch => patch.pixel % 160 < 100) == wall_patches
  if wall_patches > 0 { expect relative_errors(picture, layers.render())[0] < 0.0015 }
}

test "the preview's curve doesn't shade a light wall" {
  picture = Picture.filled_by(640, 360, (x, _) => [if x < 400 { F32(0.5) } else { 800.0 }; 3])
  expect_even_wall(picture, 0.5, 4000)
  expect_even_wall(wall_with_window(30, 0.9145), 0.9145, 4000)
}

test "a window that glows from its center puts no halo on the wall" {
  picture = Picture.filled_by(160, 90, (x, y) => {
    inward = 1.0 - F32(x - 45).hypot(F32(y - 64)) / 64.0
    [if inward > 0.0 { 37_000.0 * (7.0 * inward).exp2() } else { 0.064 }; 3]
  })

  expect_even_wall(picture, 0.064, 1000)
}

test "a surface that's brighter than white may be shaded, but gets no rim" (seed: u32, height: u8) {
  set_time_limit(120s)
  wall = (2.0 * F32(height) / 255.0).exp2()
  picture = wall_with_window(seed, wall)
  layers = decode(encode(picture, 16_000))
  for display_peak in wall_displays {
    expect unevenness(picture, wall, layers.render(display_peak)).step < 0.05
  }
}

// A round window of any size, anywhere, that's flat or glows up to ten million. Its rim may be
// dimmer than the surface around it, barely brighter, or far brighter.
fn surface_with_window(seed: u32, surface: Rgb) -> Picture {
  var rng = random.new(seed)
  (width, height) = [(160, 90), (48, 27), (90, 160), (400, 12), (9, 7)][rng.below(5)]
  (center_x, center_y) = (rng.below(width), rng.below(height))
  radius = F32(1 + rng.below(max(width, height) / 2))
  rim = brightness(surface) * F32([-1.0, 0.3, 16.0][rng.below(3)] * rng.float()).exp2()
  glow = (1e7 / rim).log2() * F32([0.0, 1.0, rng.float()][rng.below(3)])
  Picture.filled_by(width, height, (x, y) => {
    inward = 1.0 - F32(x - center_x).hypot(F32(y - center_y)) / radius
    if inward > 0.0 { [rim * (glow * inward).exp2(); 3] } else { surface }
  })
}

test "a flat surface up to 100 times white has no bands, beside any round window" (
  seed: u32,
  depth: u8,
  extra: u16,
) {
  set_time_limit(120s)
  surface = F32(100).pow(1.0 - F32(depth) / 255.0)
  picture = surface_with_window(seed, [surface; 3])
  layers = decode(encode(picture, 16_000 + Int(extra)))
  for display_peak in wall_displays {
    expect unevenness(picture, surface, layers.render(display_peak)).step < 0.05
  }
}

test "a flat surface of any color and brightness has no steps, at any allowance" (
  seed: u32,
  depth: u8,
  tint: [u8; 2],
  extra: u16,
) {
  set_time_limit(120s)
  red = (F32(depth) / 12.0).exp2()
  surface = [red, red * F32(tint[0]) / 255.0, red * F32(tint[1]) / 255.0]
  picture = surface_with_window(seed, surface)
  layers = decode(encode(picture, min_allowance + extra % 4000))
  for display_peak in wall_displays {
    expect unevenness(picture, red, layers.render(display_peak)).step == 0.0
  }
}

test "a flat sky beside a glowing window has no bands" {
  set_time_limit(120s)
  (width, height, center_x, center_y, radius, stops, allowance) = each(
    (1280, 720, 148, 156, F32(352), F32(3), 16_000),
    (1280, 720, 148, 156, F32(352), F32(3), 64_000),
    (320, 180, 89, 134, F32(49), F32(8), 16_000),
  )
  picture = Picture.filled_by(width, height, (x, y) => {
    inward = 1.0 - F32(x - center_x).hypot(F32(y - center_y)) / radius
    [if inward > 0.0 { 5000.0 * (stops * inward).exp2() } else { 50.0 }; 3]
  })

  layers = decode(encode(picture, allowance))
  for display_peak in [F32.infinity(), 1.0, 5.0, 1000.0] {
    expect unevenness(picture, 50.0, layers.render(display_peak)).step < 0.05
  }
}

// Returns the contents of a file's gain layer.
pub fn layer_bytes_of(file: [u8]) -> [u8] fails png.PngError {
  written(png.find_chunk(file, chunk_name))
}

// Its checksums are right, whatever its gain layer holds.
pub fn forged_file(preview: Preview, layer_bytes: [u8]) -> List<u8> {
  var file = png.begin(preview)
  png.put_chunk(edit file, chunk_name, layer_bytes)
  png.finish(edit file)
  file
}
