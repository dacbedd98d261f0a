// Reading files that aren't as `encode` wrote them, or aren't trusted. A damaged one is refused,
// and none can crash the caller.

import gainmap {
  GainSummary, LayerError, Picture, PngError, Preview, decode, decode_preview, encode, forged_file,
  gains_of, layer_bytes_of, own_light_of, summary_of, without_gain_layer,
}
import ../layers/axis { NodeCount }
import ../layers/grid
import ../layers/layer { GainLayer }
import ../png/png
import ./checks { displays }
import ./scenes { any_picture, any_scene, two_walls_with_stray }

test "damage anywhere is refused, but the preview survives it in the gain layer" {
  file = encode(any_picture(3), 60)
  preview = decode_preview(file)
  layer_start = without_gain_layer(file).size - png.chunk_overhead
  for at in 0..file.size {
    var damaged = copy file
    damaged[at] ^= 0x10
    for bytes in [damaged[..], file[..at]] {
      expect decode(bytes) fails PngError(_)
      if at >= layer_start { expect decode_preview(bytes) == preview }
    }
  }
}

test "no reader gives a wrong answer for a damaged file" (seed: u32, flipped: u8) {
  set_time_limit(120s)
  file = encode(any_picture(seed), 60)
  (preview, bare) = (decode_preview(file), without_gain_layer(file))

  // The gain layer's contents and checksum, which are thrown away when it's removed.
  (removed_start, removed_end) =
    (bare.size - png.chunk_overhead + 8, file.size - png.chunk_overhead)
  for at in 0..file.size {
    var damaged = copy file
    damaged[at] ^= max(flipped, 1)
    expect decode(damaged) fails PngError(_)
    if removed_start <= at < removed_end {
      expect without_gain_layer(damaged) == bare
    } else {
      expect without_gain_layer(damaged) fails _
    }

    read = decode_preview(damaged) catch _ { continue }
    expect read == preview
  }
}

test "a gain layer whose name is damaged isn't passed off as removed" {
  var file = encode(any_picture(3), 60)
  name_start = without_gain_layer(file).size - png.chunk_overhead + 4
  file[name_start] ^= 0x01
  expect without_gain_layer(file) fails :damaged
}

test "a gain layer that's moved ahead of the pixels is read the same" {
  file = encode(two_walls_with_stray(), 4000)
  pixels_start = (file.find_bytes("IDAT") else panic("a PNG has pixels")) - 4
  layer_end = file.size - png.chunk_overhead
  layer_start = without_gain_layer(file).size - png.chunk_overhead
  moved = concat([
    file[..pixels_start],
    file[layer_start..layer_end],
    file[pixels_start..layer_start],
    file[layer_end..],
  ])

  expect moved != file and summary_of(decode(moved)) == summary_of(decode(file))
  for display_peak in [F32(1), 2.0, F32.infinity()] {
    expect decode(moved).render(display_peak) == decode(file).render(display_peak)
  }
}

test "another picture's gain layer isn't detected if it fits" {
  preview = decode_preview(encode(Picture.filled_by(400, 250, (_, _) => [1.0; 3]), 4000))
  other = encode(Picture.filled_by(200, 100, (_, _) => [4.0; 3]), 4000)
  expect decode(forged_file(preview, layer_bytes_of(other))).render()
    == Picture.filled_by(400, 250, (_, _) => [4.0; 3])
}

test "a forged gain layer is refused, or renders within the display" (seed: u32, at: u8, byte: u8) {
  layers = decode(encode(any_picture(seed), 70))
  var gains = gains_of(layers)
  if seed % 2 == 0 { gains.stored_highlight_level = 2.0 }
  if seed % 3 == 0 { gains.stops = -100.0 }
  var forged = gains.to_bytes()
  forged[at % forged.size] = byte
  file = forged_file(layers.preview, forged)

  expect decode_preview(file) == layers.preview
  accepted = decode(file) catch LayerError(_) { return }
  for display_peak in displays {
    for color in accepted.render(display_peak).pixels {
      expect color.all(light => light.is_finite() and 0.0 <= light <= display_peak)
    }
  }

  for color in own_light_of(accepted).pixels {
    expect color.all(light => light.is_finite() and light >= 0.0)
  }
}

fn with_forged_grid(preview: Preview, columns: NodeCount, rows: NodeCount) -> List<u8> {
  gains =
    grid.quantize(grid.Shape { columns, rows, planes: 1 }, List.filled(columns * rows, 0x8000))
  forged_file(preview, GainLayer { peak: 8.0, grid: gains, patches: [] }.to_bytes())
}

test "a forged grid can't be finer than its picture, which would multiply the work of rendering" {
  (columns, rows) = each((3, 1), (1, 4), (256, 1))
  preview = Preview { width: 2, height: 3, bytes: List.filled(18, 200) }
  expect decode(with_forged_grid(preview, 2, 3)) succeeds
  expect decode(with_forged_grid(preview, columns, rows)) fails LayerError(:malformed)
}

test "the summary says what the layer holds" {
  preview = Preview { width: 2, height: 3, bytes: List.filled(18, 200) }
  expect decode(with_forged_grid(preview, 2, 3)).gain_summary() == GainSummary {
    size: 29,
    exposure: 0.0,
    peak: 8.0,
    highlight_level: 8.0,
    columns: 2,
    rows: 3,
    levels: 1,
    patches: 0,
  }
}

test "max_pixels lets in a picture of just that size" {
  file = encode(any_scene(1, 5, 4, 0.0), 100)
  expect decode(file, 20).preview == decode_preview(file, 20)
  expect decode(file, 19) fails PngError(:too_many_pixels(20, 19))
  expect decode_preview(file, 19) fails :too_many_pixels(20, 19)
}
