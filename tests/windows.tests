// A flat window comes back within 1%.

import gainmap {
  Picture, decode, decode_preview, encode, gains_of, own_light_of, summary_of, without_patches,
}
import random
import ../layers/pictures { level_at }
import ./checks { expect_color, relative_errors, worst_error }
import ./scenes { windows_beside_sky }

fn expect_flat_windows(picture: Picture, windows: [F32], shown: Picture) {
  for i, color in picture.pixels {
    if windows.has(color[0]) { expect_color(shown.pixels[i], color, 0.01) }
  }
}

test "flat windows beside a sky come back within 1%" {
  set_time_limit(120s)
  (windows, has_stray): (List<F32>, Bool) = each(([1000.0, 1010.0], true), ([3000.0], false))
  picture = windows_beside_sky(windows, has_stray)
  layers = decode(encode(picture, each(4000, 16_000, 64_000)))
  expect_flat_windows(picture, windows, layers.render())
}

test "4000 bytes hold the windows, even beside a highlight level and an exposure" {
  set_time_limit(120s)
  picture = Picture.filled_by(640, 360, (x, y) => {
    if x + y == 0 { return [1_250_000.0; 3] }
    if x >= 320 { return [(F32(y) / 24.0 - 3.0).exp2(); 3] }
    if 50 <= y < 90 and 100 <= x < 140 { return [125.0; 3] }
    if 50 <= y < 90 and 200 <= x < 240 { return [126.25; 3] }
    [0.00625; 3]
  })

  layers = decode(encode(picture, 4000, :stops(3.0)))
  expect gains_of(layers).stored_highlight_level is not none and summary_of(layers).exposure == 3.0
  expect_flat_windows(picture, [125.0, 126.25], own_light_of(layers))
}

test "a window in the frame's last corner is found, whatever the frame's size" {
  picture = Picture.filled_by(101, 99, (x, y) => {
    [if x >= 85 and y >= 83 { 50.0 } else { F32(2 + y) + F32(x) / 128.0 }; 3]
  })

  shown = decode(encode(picture, 4000)).render()
  for y in 83..99 {
    for color in shown.row(y)[85..] { expect_color(color, [50.0; 3], 0.01) }
  }
}

test "a flat window is within 1%, unless another flat surface shares its level" (
  seed: u32,
  extra: u16,
) {
  set_time_limit(120s)
  var rng = random.new(seed)
  stops = [0.1, 4.0, 24.0, 127.0][rng.below(4)] * rng.float()

  // The sky is smooth or grainy, and runs through the levels of all of the windows.
  grain = rng.float() * F64(rng.below(2))
  var picture = Picture.filled_by(128, 80, (x, y) => {
    share = (1.0 - grain) * F64(x + 128 * y) / 10_240.0 + grain * rng.float()
    [F32((stops + 4.0) * share - 4.0).exp2(); 3]
  })

  if rng.below(2) == 0 { picture.pixels[0] = [F32.max_value(); 3] }

  // Each window is somewhere in a square of its own, and half are within 2% of the one before.
  var windows = List<F32>(), corners = List<(Int, Int)>()
  for square in 0..1 + rng.below(8) {
    window = if windows.last() is some(last) and rng.below(2) == 0 {
      last * F32(1.0 + 0.02 * rng.float())
    } else {
      F32(stops * rng.float()).exp2() * 1.000001
    }

    (left, top) = (32 * (square % 4) + rng.below(17), 40 * (square / 4) + rng.below(25))
    for y in top..top + 16 { picture.pixels[128 * y + left..][..16].fill([window; 3]) }
    windows.push(window)
    corners.push((left, top))
  }

  layers = decode(encode(picture, 4000 + if seed % 2 == 0 { 0 } else { Int(extra) }))
  levels = corners.map(((left, top)) => level_at(layers.preview.row(top), left))
  for shown in [layers.render(), without_patches(layers).render()] {
    for i, (left, top) in corners {
      rivals = List.filled_by(windows.size, j => {
        levels[j] == levels[i] and not windows[j].is_near(windows[i], 0.01 * windows[i])
      })

      if rivals.has(true) { continue }
      for y in top..top + 16 {
        for color in shown.row(y)[left..left + 16] { expect_color(color, [windows[i]; 3], 0.01) }
      }
    }
  }
}

test "a window of the largest float is white in the preview, and comes back without patches" {
  // This is what a caller gets by clamping a renderer's infinities, which encode refuses.
  window = F32.max_value()
  picture = Picture.filled_by(64, 64, (x, _) => [if x < 32 { F32(0.05) } else { window }; 3])
  expect decode_preview(encode(picture, 1000)).row(63).last() == 255
  expect worst_error(picture, 1000) < 0.01
}

test "the grid alone brings back a window in any stop above white" {
  window = F32(each(0..128)).exp2() * each(F32(1), 1.9999999)
  picture = Picture.filled_by(8, 1, (x, _) => [if x < 4 { F32(0.05) } else { window }; 3])
  shown = without_patches(decode(encode(picture, 60))).render()
  expect relative_errors(picture, shown).all(error => error < 0.01)
}
