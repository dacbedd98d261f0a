// A bright window puts no halo or bands on a flat surface beside it, such as a wall or a sky.

import gainmap {
  DisplayPeak, Layers, Picture, Rgb, Side, decode, encode, min_allowance, patched_pixels,
  without_patches,
}
import random
import ../layers/pictures { brightness }
import ./checks { relative_errors }

// A gray window whose light is `rim`, and these many stops more: `glow` at its center, `slope` at
// the bottom of the frame, and up to `noise` at any pixel.
data RoundWindow {
  x: Int,
  y: Int,
  radius: F32,
  rim: F32,
  glow: F32 = 0.0,
  slope: F32 = 0.0,
  noise: F32 = 0.0,
}

fn RoundWindow.draw(self, width: Side, height: Side, surface: Rgb, seed: u32 = 0) -> Picture {
  var rng = random.new(seed)
  Picture.filled_by(width, height, (x, y) => {
    inward = 1.0 - F32(x - @x).hypot(F32(y - @y)) / @radius
    if inward <= 0.0 { return surface }
    stops = @glow * inward + @slope * F32(y) / F32(height) + @noise * F32(rng.float())
    [@rim * stops.exp2(); 3]
  })
}

// The window is anywhere, and of any size that leaves some of the surface. Its rim may be dimmer
// than the surface or than white, barely brighter, or far brighter. It may glow up to ten million.
fn surface_with_any_window(seed: u32, surface: Rgb) -> Picture {
  var rng = random.new(seed)
  (width, height, max_radius) =
    [(160, 90, 89), (48, 27, 26), (90, 160, 80), (400, 12, 200), (9, 7, 4)][rng.below(5)]
  rim = [brightness(surface), 1.0][rng.below(2)]
    * F32([-1.0, 0.3, 16.0, 16.0][rng.below(4)] * rng.float()).exp2()
  window = RoundWindow {
    x: rng.below(width),
    y: rng.below(height),
    radius: F32(1 + rng.below(max_radius)),
    rim,
    glow: (1e7 / rim).log2() * F32([0.0, 1.0, rng.float()][rng.below(3)]),
    slope: F32([0.0, 4.0 * rng.float()][rng.below(2)]),
    noise: F32([0, 0, 1 + rng.below(3)][rng.below(3)]),
  }

  window.draw(width, height, surface, seed)
}

fn tinted(red: F32, tint: [u8; 2]) -> Rgb {
  [red, red * F32(tint[0]) / 255.0, red * F32(tint[1]) / 255.0]
}

const wall_displays: [DisplayPeak; 6] = [0.5, 1.0, 5.0, 50.0, 1000.0, F32.infinity()]

// This is more than NOTES.md promises of a surface that's brighter than white.
fn expect_one_color(picture: Picture, surface: Rgb, layers: Layers) {
  places = List.filled_by(picture.pixels.size, i => i).filter(i => picture.pixels[i] == surface)
  first = places.first() else panic("no window fills the frame")
  for display_peak in wall_displays {
    for shown in [layers.render(display_peak), layers.render_lifted(display_peak, 0.02)] {
      expect places.find_where(i => shown.pixels[i] != shown.pixels[first]) is none
    }
  }
}

test "a wall comes back as one color, patches and all, at any allowance" (
  seed: u32,
  depth: u8,
  tint: [u8; 2],
  extra: u16,
) {
  set_time_limit(120s)

  // Half of them are in the top three stops, which the preview dims.
  stops: F32 = if seed % 2 == 0 { 3.0 } else { 13.0 }
  light = (-stops * F32(depth) / 255.0).exp2()
  wall = each([light; 3], tinted(light, tint))
  picture = surface_with_any_window(seed, wall)
  allowance = min_allowance + extra % [16_000, 5000, 2000][seed % 3]
  layers = decode(encode(picture, allowance))
  expect_one_color(picture, wall, layers)
  expect_one_color(picture, wall, without_patches(layers))
}

test "a dark, colored wall is patched all over or not at all" {
  wall: Rgb = [0.002, 0.0015, 0.001]
  picture = Picture.filled_by(160, 90, (x, _) => if x < 100 { wall } else { [800.0; 3] })
  (allowance, wall_patches) = each((4000, 0), (200_000, 9000))
  layers = decode(encode(picture, allowance))
  expect_one_color(picture, wall, layers)
  expect patched_pixels(layers).count(pixel => pixel % 160 < 100) == wall_patches
  if wall_patches > 0 { expect relative_errors(picture, layers.render())[0] < 0.0015 }
}

test "a round window puts no halo on a wall 50,000 times darker" {
  picture = Picture.filled_by(48, 48, (x, y) => {
    is_window = (x - 30).pow(2) + (y - 20).pow(2) < 150
    [if is_window { 800.0 + 10.0 * F32(y) } else { 0.0203 }; 3]
  })

  // The window's rim has about 150 pixels, so 200 bytes of patches couldn't hide a halo.
  errors = relative_errors(picture, decode(encode(picture, 200)).render())
  for i, error in errors {
    expect error < if picture.pixels[i][0] < 1.0 { 0.003 } else { 0.03 }
  }
}

test "the preview's curve doesn't shade a light wall" {
  set_time_limit(120s)
  halves = Picture.filled_by(640, 360, (x, _) => [if x < 400 { F32(0.5) } else { 800.0 }; 3])
  expect_one_color(halves, [0.5; 3], decode(encode(halves, 4000)))

  window = RoundWindow { x: 29, y: 23, radius: 72.0, rim: 124.78215, slope: 3.5308812 }
  picture = window.draw(160, 90, [0.9145; 3])
  expect_one_color(picture, [0.9145; 3], decode(encode(picture, 4000)))
}

test "a window that glows from its center puts no halo on the wall" {
  window = RoundWindow { x: 45, y: 64, radius: 64.0, rim: 37_000.0, glow: 7.0 }
  picture = window.draw(160, 90, [0.064; 3])
  expect_one_color(picture, [0.064; 3], decode(encode(picture, 1000)))
}

test "a flat surface up to 100 times white has no bands, beside any round window" (
  seed: u32,
  depth: u8,
  extra: u16,
) {
  set_time_limit(120s)

  // Half of them are in the two stops above white.
  surface = [each(F32(4), 100.0).pow(1.0 - F32(depth) / 255.0); 3]
  picture = surface_with_any_window(seed, surface)
  expect_one_color(picture, surface, decode(encode(picture, 16_000 + Int(extra))))
}

test "a flat surface of any color and brightness has no steps, at any allowance" (
  seed: u32,
  depth: u8,
  tint: [u8; 2],
  extra: u16,
) {
  set_time_limit(120s)
  surface = tinted((F32(depth) / 12.0).exp2(), tint)
  picture = surface_with_any_window(seed, surface)
  expect_one_color(picture, surface, decode(encode(picture, min_allowance + extra % 4000)))
}

test "a flat sky beside a glowing window has no bands" {
  set_time_limit(120s)
  large = RoundWindow { x: 148, y: 156, radius: 352.0, rim: 5000.0, glow: 3.0 }
  small = RoundWindow { x: 89, y: 134, radius: 49.0, rim: 5000.0, glow: 8.0 }
  (window, width, height, allowance) =
    each((large, 1280, 720, 16_000), (large, 1280, 720, 64_000), (small, 320, 180, 16_000))
  picture = window.draw(width, height, [50.0; 3])
  expect_one_color(picture, [50.0; 3], decode(encode(picture, allowance)))
}
