import random

fn exposure_of(pictures: [Picture]) -> Int {
  var histogram = Histogram()
  for picture in pictures { histogram.add(picture) }
  histogram.exposure()
}

// README.md's three steps, one stop at a time, on every pixel. An F64 holds each product exactly.
fn plain_exposure(pixels: [Rgb]) -> Int {
  lit = pixels
    .filter(color => color != [0.0, 0.0, 0.0])
    .map(color => F64(max(max(color[0], color[1]), color[2])))
  if lit.is_empty() { return 0 }

  var stops = -200
  while 2 * count_reaching(lit, stops, 1.0 / 8.0) < lit.size { stops += 1 }
  for _ in 0..6 {
    if 10 * count_reaching(lit, stops, 1.0 / 128.0) < 9 * lit.size { stops += 1 }
  }

  stops = stops.clamp(-100, 100)
  while lit.any(light => light.ldexp(stops) > F64(F32.max_value())) { stops -= 1 }
  stops
}

fn count_reaching(lights: [F64], stops: Int, floor: F64) -> Int {
  lights.count(light => light.ldexp(stops) >= floor)
}

// One to four small frames, whose samples spread over a few stops or many, anywhere in a float's
// range. Many are black, or right at the edge of a stop.
fn any_shot(seed: u32) -> List<Picture> {
  var rng = random.new(seed)
  spread = [1, 4, 12, 24, 255][rng.below(5)]
  lowest = [0, 255 - spread, rng.below(256 - spread), rng.below(256 - spread)][rng.below(4)]
  black_in_eight = rng.below(8)
  List.filled_by(1 + rng.below(4), _ => {
    Picture.filled_by(1 + rng.below(8), 1 + rng.below(5), (_, _) => {
      var color: Rgb = [-0.0, 0.0, -0.0]
      for edit light in color {
        if rng.below(8) < black_in_eight { continue }
        exponent = if rng.below(100) == 0 { rng.below(255) } else { lowest + rng.below(spread) }
        mantissa = [0, 1, 0x7f_ffff, rng.below(1 << 23)][rng.below(4)]
        light = F32.from_bits(u32((exponent << 23) | mantissa))
      }

      color
    })
  })
}

test "the exposure is what the plain rule gives for all of the pixels, in any order" (seed: u32) {
  shot = any_shot(seed)
  expected = plain_exposure(shot.flat_map(picture => picture.pixels))
  expect exposure_of(shot) == expected and exposure_of(shot.reversed()) == expected
}

test "no sample overflows at the exposure that's chosen" (seed: u32) {
  shot = any_shot(seed)
  stops = exposure_of(shot)
  for picture in shot {
    expect picture.pixels.all(color => color.all(light => light.ldexp(stops).is_finite()))
  }
}

test "the smallest float is lit, and -0 isn't" {
  pixels: List<Rgb> = [[-0.0; 3], [-0.0; 3], [0.0, -0.0, F32.from_bits(1)]]
  expect exposure_of([Picture { width: 3, height: 1, pixels }]) == 100
}
