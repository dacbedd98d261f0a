// Patches go to the largest relative errors first, and mend them.

import gainmap { Layers, Picture, Rgb, decode, encode, gains_of, min_allowance, without_patches }
import random
import ./checks { expect_color, relative_errors, worst_error }
import ./scenes { any_picture }

// The errors that patches go by, in which no sample counts as more than a patch can store.
fn mendable_errors(original: Picture, decoded: Picture) -> List<F32> {
  most = F32(3.3936226e38)
  pixels = original.pixels.map(color => {
    [min(color[0], most), min(color[1], most), min(color[2], most)]
  })

  relative_errors(Picture { ..original, pixels }, decoded)
}

pub fn expect_worst_patched(picture: Picture, layers: Layers, allowance: Int) {
  gains = gains_of(layers)
  before = mendable_errors(picture, without_patches(layers).render())
  after = mendable_errors(picture, layers.render())

  ranked = before.sorted_indexes((a, b) => a > b)
  count = gains.patches.size
  expect gains.patches.map(patch => Int(patch.pixel)) == ranked[..count]
  expect ranked[..count].all(pixel => after[pixel] < 0.0015 <= before[pixel])
  expect ranked[count..].all(pixel => after[pixel] == before[pixel])

  // The next pixel is left out along with all that tie with it, and only if they wouldn't fit.
  next = ranked.get(count) else return
  tied = before.count(error => error == before[next])
  expect ranked[..count].all(pixel => before[pixel] > before[next])
  expect before[next] < 0.0015 or 12 + gains.to_bytes().size + 10 * tied > allowance
}

test "patches go to the largest relative errors first, and mend them" (seed: u32, extra: u8) {
  picture = any_picture(seed)
  allowance = min_allowance + 8 * Int(extra)
  expect_worst_patched(picture, decode(encode(picture, allowance)), allowance)
}

test "every patch changes its pixel for the better, anywhere in a float's range" (
  seed: u32,
  extra: u8,
) {
  // Each sample is at either end of the range, or any distance from one.
  var rng = random.new(seed)
  top = Int(F32.max_value().bits())
  picture = Picture.filled_by(6, 4, (_, _) => {
    var color: Rgb = [0.0; 3]
    for edit light in color {
      distance = rng.below(top) >> rng.below(32)
      light = F32.from_bits(u32(if rng.below(2) == 0 { distance } else { top - distance }))
    }

    color
  })

  layers = decode(encode(picture, min_allowance + 2 * Int(extra)))
  (plain, patched) = (without_patches(layers).render(), layers.render())
  (before, after) = (relative_errors(picture, plain), relative_errors(picture, patched))
  for patch in gains_of(layers).patches {
    expect patched.pixels[patch.pixel] != plain.pixels[patch.pixel]
    expect after[patch.pixel] <= before[patch.pixel]
  }
}

test "the extremes of a float, alone and together" {
  lights = [F32(0), -0.0, F32.from_bits(1), 1.0, F32.max_value()]
  pair = [each(lights), each(lights)]
  picture = Picture.filled_by(2, 1, (x, _) => [pair[x]; 3])
  expect worst_error(picture, Int.max_value()) < 0.003
}

test "a window of the largest float is within 0.3%, and spare bytes aren't spent on it" {
  window = F32.max_value()
  picture = Picture.filled_by(200, 100, (x, _) => [if x < 100 { F32(0.5) } else { window }; 3])
  layers = decode(encode(picture, 200_000))
  expect layers.gain_summary()?.patches == 0
  shown = layers.render()
  for y in 0..100 {
    for color in shown.row(y)[100..] { expect_color(color, [window; 3], 0.003) }
  }
}
