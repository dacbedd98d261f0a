// Runs a 4K frame through the package, checks what comes back, and prints how long each step took.

import gainmap { Layers, Picture }
import random
import ../demo/errors
import ../demo/room

const allowance = 64_000

fn timed<T: Owned, E>(name: Str, work: fn() -> T fails E) -> T fails E {
  start = Clock.monotonic()
  answer = work()
  Console.print("{name}: {(Clock.monotonic() - start).ms()} ms")
  answer
}

fn main() {
  picture = room.draw(3840, 2160)
  file = timed("encode", () => gainmap.encode(picture, allowance))
  layers = timed("decode", () => gainmap.decode(file))
  shown = timed("render", () => layers.render())

  bare = gainmap.without_gain_layer(file)
  (mean, worst) = errors.compare(picture, shown)
  Console.print("{file.size} bytes, mean error {mean.to_fixed(2)}%, worst {worst.to_fixed(1)}%")

  if file.size - bare.size > allowance { panic("the gain layer is over its allowance") }
  if gainmap.decode_preview(bare) != layers.preview { panic("the preview changed") }

  // Eight bits alone put the dim walls about 1% off.
  if mean > 1.3 or worst > 10.0 { panic("the errors are too large") }
  for i, color in picture.pixels {
    if color == [0.0; 3] and shown.pixels[i] != color { panic("black was lifted") }
  }

  check_projector(picture, layers)
  check_dim_room(picture)
  check_strays(picture)
}

// On a display that starts at 0.02, nothing but black is left under that.
fn check_projector(picture: Picture, layers: Layers) {
  plain = layers.render(5.0)
  lifted = timed("render, lifted", () => layers.render_lifted(5.0, 0.02))
  for i, color in lifted.pixels {
    if picture.pixels[i] == [0.0; 3] and color != [0.0; 3] { panic("a black level lifted black") }
    if plain.pixels[i] == [0.0; 3] { continue }
    for channel, light in plain.pixels[i] {
      expected = if light < 1.0 { 0.02 + 0.98 * light } else { light }
      if not color[channel].is_near(expected, 1e-6) { panic("{light} became {color[channel]}") }
    }
  }
}

// With no exposure, most of this would come back black.
fn check_dim_room(bright: Picture) {
  picture = dimmed(bright, 256.0)
  file = timed("encode, automatic", () => gainmap.encode(picture, allowance, :automatic))
  layers = gainmap.decode(file)
  own = timed("own light", () => layers.own_light() else panic("encode always writes a gain layer"))

  // Errors are measured against the preview's first level, so the dimming has to be undone.
  (mean, worst) = errors.compare(bright, dimmed(own, 1.0 / 256.0))
  Console.print("{file.size} bytes, mean error {mean.to_fixed(2)}%, worst {worst.to_fixed(1)}%")

  if file.size - gainmap.without_gain_layer(file).size > allowance {
    panic("the exposed gain layer is over its allowance")
  }

  if mean > 1.3 or worst > 10.0 {
    panic("the errors in the dim room's own light are too large")
  }
}

// These reach nine stops above the sun, and 4000 bytes can't patch them all. The window among them
// is small enough that its pixels are strays too.
fn check_strays(plain: Picture) {
  window: F32 = 70_000.0
  var picture = copy plain, rng = random.new(1)
  for _ in 0..570 {
    picture.pixels[rng.below(picture.pixels.size)] = [5000.0 * F32(9.0 * rng.float()).exp2(); 3]
  }

  for y in 3..19 { picture.pixels[3840 * y + 3..][..16].fill([window; 3]) }
  layers = gainmap.decode(timed("encode, strays", () => gainmap.encode(picture, 4000)))
  shown = layers.render()
  for i, color in picture.pixels {
    (light, found) = (color[0], shown.pixels[i][0])
    if light > 5000.0 and not light / 2.0 <= found <= light * 2.0 {
      panic("a stray of {light} came back as {found}")
    }

    if light == window and not found.is_near(window, 0.01 * window) {
      panic("a small window came back as {found}")
    }
  }

  (mean, _) = errors.compare(picture, shown)
  if mean > 1.3 { panic("strays took the mean error to {mean}%") }
}

fn dimmed(picture: Picture, divisor: F32) -> Picture {
  pixels = picture.pixels.map(color => [color[0] / divisor, color[1] / divisor, color[2] / divisor])
  Picture { width: picture.width, height: picture.height, pixels }
}
