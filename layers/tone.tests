import random

fn gray(light: F32) -> Rgb { [light, light, light] }
fn preview_of(picture: Picture) -> Preview { make_preview(picture, highlight.find(picture)) }

test "a picture that already fits under white is just converted to sRGB" {
  picture = Picture.filled_by(16, 16, (x, y) => gray(light.level_lights[16 * y + x]))
  expect preview_of(picture).bytes == List.filled_by(768, i => u8(i / 3))
}

test "any colors up to white get their plain sRGB, between levels too" (seed: u32) {
  var rng = random.new(seed)
  depth = 8.0 * rng.float()
  picture = Picture.filled_by(40, 40, (_, _) => {
    brightest = F32(-depth * rng.float()).exp2()
    [brightest * F32(rng.float()), brightest, brightest * F32(rng.float())]
  })

  expect preview_of(picture).bytes == picture.pixels.flat_map(color => color.map(light.to_level))
}

test "a wall is the same beside a window as far from it" {
  picture = Picture.filled_by(40, 1, (x, _) => gray(if x < 20 { 0.05 } else { 3000.0 }))
  preview = preview_of(picture)
  expect preview.bytes[..60].all(level => level == light.to_level(0.05))
  expect preview.bytes[60..].all(level => level == 255)
}

test "light of any brightness gets one level, wherever it is" (stops: u8) {
  sky = gray((F32(stops) / 8.0 - 8.0).exp2())
  picture = Picture.filled_by(40, 40, (x, y) => if x < 20 and y < 20 {
    gray(F32(x + 5).exp2())
  } else {
    sky
  })

  bytes = preview_of(picture).bytes
  for i, color in picture.pixels {
    if color == sky { expect bytes[3 * i] == bytes[bytes.size - 1] }
  }
}

test "highlights stay apart, and in order" {
  picture = Picture.filled_by(160, 1, (x, _) => gray(F32(x % 16 - 3).exp2()))
  row = preview_of(picture).bytes
  for x in 1..160 {
    if x % 16 > 0 { expect row[3 * x] > row[3 * (x - 1)] }
  }
}

test "for a peak in any stop, the peak is white and no light is dimmed into the shadows" {
  peak = F32(each(0..128)).exp2() * each(F32(1), 1.5, 1.9999999)

  // The light falls from the peak to white, by the same factor at each pixel.
  picture = Picture.filled_by(33, 1, (x, _) => gray(peak.pow(1.0 - F32(x) / 32.0)))
  levels = preview_of(picture).bytes
  expect levels[0] == 255 and levels.all(level => level >= light.to_level(0.125))
}

test "a bright color keeps its hue" {
  picture = Picture.filled_by(1, 1, (_, _) => [800.0, 200.0, 0.0])
  expect preview_of(picture).bytes == [255, light.to_level(0.25), 0]
}

test "room that one bin can't use goes to the others" {
  expect share_out(8.0, [0.125, 0.75, 0.125], 4.0) == [2.0, 4.0, 2.0]
}

test "sunlit things look bright, even if nothing in the picture is a midtone" {
  picture = Picture.filled_by(200, 20, (x, _) => gray(F32(3 + x % 10).exp2()))
  expect preview_of(picture).bytes.all(level => level > 150)
}

test "a brighter gray never has a lower level, however close the two are" (seed: u32) {
  var rng = random.new(seed)
  stops = [0.1, 4.0, 24.0, 127.0][rng.below(4)] * rng.float()

  // Each run starts anywhere above the shadows, and rises by single floats or in larger steps.
  var lights = List<F32>()
  for _ in 0..1 + rng.below(20) {
    start = F32((stops + 3.1) * rng.float() - 3.1).exp2().bits()
    stride = u32(1 << rng.below(16))
    for step in 0..1 + rng.below(200) { lights.push(F32.from_bits(start + stride * u32(step))) }
  }

  lights.sort()
  picture = Picture.filled_by(lights.size, 1, (x, _) => gray(lights[x]))
  expect preview_of(picture).bytes.is_sorted()
}
