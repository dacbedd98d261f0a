import random
import ./grid { Shape }
import ./layer { Patch }
import ./pictures { Side }

const preview = Preview { width: 3, height: 1, bytes: [0, 0, 0, 255, 0, 255, 255, 255, 255] }

// The grid brightens everything by `gain`, and the last pixel has a patch.
fn even_gains(gain: F32) -> GainLayer {
  GainLayer {
    peak: 256.0,
    grid: grid.quantize(Shape { columns: 1, rows: 1, planes: 1 }, [light.to_log(gain)]),
    patches: [Patch { pixel: 2, color: light.to_logs([256.0, 16.0, 4.0]) }],
  }
}

test "a bright enough display gets the whole gain, and the patch's own color" {
  display_peak = each(F32(256), 1000.0, F32.infinity())
  expect with_gains(preview, even_gains(16.0), display_peak).pixels
    == [[0.0, 0.0, 0.0], [16.0, 0.0, 16.0], [256.0, 16.0, 4.0]]
}

test "a display with half of the stops gets half of each gain's" {
  expect with_gains(preview, even_gains(16.0), 16.0).pixels
    == [[0.0, 0.0, 0.0], [4.0, 0.0, 4.0], [16.0, 4.0, 2.0]]
}

test "an ordinary display gets the preview, and a dimmer one a dimmed preview" {
  white = each(F32(1), 0.25)
  expect with_gains(preview, even_gains(16.0), white).pixels
    == [[0.0, 0.0, 0.0], [white, 0.0, white], [white, white, white]]
}

test "a gain that overshoots stops at the display's peak, and keeps its hue" {
  orange = Preview { ..preview, bytes: [255, 137, 0, 0, 0, 0, 0, 0, 0] }
  pixels = with_gains(orange, even_gains(F32.max_value()), 8.0).pixels
  expect pixels[..2] == [[8.0, 8.0 * level_lights[137], 0.0], [0.0, 0.0, 0.0]]
}

test "the highlight level sets a display's share, and what's then too bright keeps its hue" {
  gains = GainLayer { ..even_gains(16.0), stored_highlight_level: 4.0 }
  (display_peak, plain, patched) = each(
    (F32(1), F32(1), [F32(1), 1.0, 1.0]),
    (F32(2), F32(2), [F32(2), 0.5, 0.25]),
    (F32(4), F32(4), [F32(4), 0.25, 0.0625]),
    (F32(64), F32(16), [F32(64), 4.0, 1.0]),
    (F32.infinity(), F32(16), [F32(256), 16.0, 4.0]),
  )
  expect with_gains(preview, gains, display_peak).pixels
    == [[0.0, 0.0, 0.0], [plain, 0.0, plain], patched]
}

test "a patch that's rounded over the peak keeps its other channels" {
  gains = GainLayer { ..even_gains(16.0), peak: 255.7, stored_highlight_level: 4.0 }
  expect with_gains(preview, gains, F32.infinity()).pixels[2] == [255.7, 16.0, 4.0]
}

// The format's formula, with no tables: every node counts, by how near it is along each axis.
fn plain_light(gains: Grid, position: [F64; 3], level: u8, weight: F64) -> F64 {
  counts = [gains.shape.columns, gains.shape.rows, gains.shape.planes]
  var log = 0.0
  for i, node in gains.nodes {
    place = [i % counts[0], i / counts[0] % counts[1], i / counts[0] / counts[1]]
    var nearness = 1.0
    for k in 0..3 {
      nearness *= max(1.0 - (position[k] * F64(counts[k] - 1) - F64(place[k])).abs(), 0.0)
    }

    scale = gains.scales[place[2]]
    log += nearness * (F64(scale.base) + F64(scale.step) * F64(node))
  }

  value = F64(level) / 255.0
  linear = if value <= 0.04045 { value / 12.92 } else { ((value + 0.055) / 1.055).pow(2.4) }
  linear * (weight * (log / 256.0 - 127.0)).exp2()
}

// Renders noise with a grid of random gains, for a display that has `stops` of the 16 up to the
// picture's highlight level.
fn expect_plain_formula(edit rng: random.Rng, shape: Shape, width: Side, height: Side, stops: Int) {
  logs: List<LogLight> = List.filled_by(shape.node_count(), _ => u16(32_000 + rng.below(4000)))
  var gains = GainLayer { peak: 65_536.0, grid: grid.quantize(shape, logs), patches: [] }
  if rng.below(2) == 0 {
    gains = GainLayer { ..gains, peak: 1e7, stored_highlight_level: 65_536.0 }
  }

  noise = Preview { width, height, bytes: rng.bytes(3 * width * height) }
  for i, color in with_gains(noise, gains, F32(1 << stops)).pixels {
    levels = noise.bytes[3 * i..3 * i + 3]
    position = [
      F64(i % width) / F64(width - 1),
      F64(i / width) / F64(height - 1),
      F64(levels.sorted()[2]) / 255.0,
    ]
    for channel in 0..3 {
      expected = plain_light(gains.grid, position, levels[channel], F64(stops) / 16.0)
      expect F64(color[channel]).is_near(expected, 0.0015 * expected)
    }
  }
}

test "the tables agree with the plain formula" (seed: u32) {
  var rng = random.new(seed)
  shape = Shape { columns: 1 + rng.below(4), rows: 1 + rng.below(4), planes: 1 + rng.below(6) }
  stops = rng.below(17)
  expect_plain_formula(edit rng, shape, 19, 4, stops)
}

test "they agree with the most nodes that an axis can have" {
  (columns, rows, planes) = each((256, 2, 1), (2, 256, 1), (1, 2, 256))
  var rng = random.new(1)
  expect_plain_formula(edit rng, Shape { columns, rows, planes }, columns + 3, rows + 3, 16)
}
