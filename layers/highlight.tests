import random

test "there can be one stray for each whole 10,000 pixels" {
  (width, height, max_strays) = each((99, 101, 0), (100, 100, 1), (19_999, 1, 1), (1, 20_000, 2))

  // The last three pixels are the brightest, in green.
  picture = Picture.filled_by(width, height, (x, y) => {
    from_end = width * height - 1 - (y * width + x)
    [0.5, if from_end < 3 { F32(1000 - from_end) } else { 2.0 }, 0.0]
  })

  expect find(picture).highlight_level == F32(1000 - max_strays)
}

test "the highlight level is never under white" {
  picture = Picture.filled_by(100, 100, (x, y) => [if x + y == 0 { F32(1000) } else { 0.5 }; 3])
  expect find(picture).highlight_level == 1.0
}

test "the peak and the highlight level are what a full sort would give" (seed: u32) {
  set_time_limit(120s)
  var rng = random.new(seed)
  (width, height) = (1 + rng.below(250), 1 + rng.below(250))

  // The sparks may be rare or everywhere, and may all tie or seldom do.
  (rarity, kinds) = (1 << rng.below(16), 1 << rng.below(16))
  picture = Picture.filled_by(width, height, (_, _) => {
    var color: [F32; 3] = [0.25; 3]
    if rng.below(rarity) == 0 { color[rng.below(3)] = F32(2 + rng.below(kinds)) }
    color
  })

  lights = picture.pixels.map(color => max(max(color[0], color[1]), color[2])).sorted().reversed()
  found = find(picture)
  expect found.peak == lights[0]
  expect found.highlight_level == max(lights[lights.size / 10_000], 1.0)
  expect found.strays.sorted().reversed() == lights.filter(light => light > found.highlight_level)
}
