import random

test "one pixel is set aside for each whole 10,000" {
  (width, height, set_aside) = each((99, 101, 0), (100, 100, 1), (19_999, 1, 1), (1, 20_000, 2))

  // The last three pixels are the brightest, in green.
  picture = Picture.filled_by(width, height, (x, y) => {
    from_end = width * height - 1 - (y * width + x)
    [0.5, if from_end < 3 { F32(1000 - from_end) } else { 2.0 }, 0.0]
  })

  expect find(picture).level == F32(1000 - set_aside)
}

test "the level is never under white" {
  picture = Picture.filled_by(100, 100, (x, y) => [if x + y == 0 { F32(1000) } else { 0.5 }; 3])
  expect find(picture).level == 1.0
}

test "the level is what a full sort would give" (seed: u32) {
  set_time_limit(120s)
  var rng = random.new(seed)
  (width, height) = (1 + rng.below(250), 1 + rng.below(250))

  // The sparks may be rare or everywhere, and may all tie or seldom do.
  (rarity, kinds) = (1 << rng.below(16), 1 << rng.below(16))
  picture = Picture.filled_by(width, height, (_, _) => {
    var color: [F32; 3] = [0.25; 3]
    if rng.below(rarity) == 0 { color[rng.below(3)] = F32(2 + rng.below(kinds)) }
    color
  })

  lights = picture.pixels.map(color => max(max(color[0], color[1]), color[2])).sorted().reversed()
  found = find(picture)
  expect found.level == max(lights[lights.size / 10_000], 1.0)
  expect found.strays.sorted().reversed() == lights.filter(light => light > found.level)
}
