// Puts the two layers back together for a display.
//
// A display that can show half of the stops between white and the picture's highlight level gets
// half of each gain's stops. That's applied to the tables, so a pixel costs the same on any
// display.

import parallel
import ./axis { Between }
import ./grid { GainTable, GainTables, Grid }
import ./highlight { Peak }
import ./layer { GainLayer }
import ./light { LogLight, level_lights }
import ./pictures {
  Picture, Preview, Rgb, brightness, has_black_at, is_black, is_not_negative, is_within, level_at,
  smaller,
}

// The brightest light that a display can show, as a multiple of white. It may be infinite.
pub type DisplayPeak = F32 where it > 0.0

pub fn with_gains(preview: Preview, gains: GainLayer, display_peak: DisplayPeak) -> Picture {
  proved require gains.fits(preview.width, preview.height)

  claim never panics
  claim result.width == preview.width and result.height == preview.height
  claim every color in result.pixels { is_within(color, display_peak) }
  claim every color in result.pixels { is_not_negative(color) }
  claim every pixel, color in result.pixels {
    if preview.is_black_at(pixel) and not gains.has_patch_for(pixel) { is_black(color) }
  }

  // At full brightness and without patches, it's what the encoder measures its errors on.
  claim if display_peak == F32.infinity() and gains.patches.is_empty() {
    painter = Painter.at_full_brightness(preview, gains.grid, gains.peak)
    every pixel, color in result.pixels {
      identical(color, painter.color_at(preview, pixel % preview.width, pixel / preview.width))
    }
  }

  highlight_level = gains.highlight_level()
  if display_peak < highlight_level and display_peak <= 1.0 {
    return without_gains(preview, display_peak)
  }

  weight: F32 = if display_peak >= highlight_level {
    1.0
  } else {
    display_peak.log2() / highlight_level.log2()
  }

  painter = Painter(preview, gains.grid, gains.peak, weight, display_peak)
  var pixels = List.filled(preview.width * preview.height, [F32(0); 3])
  parallel.each_index(preview.height, y => {
    painter.paint_row(preview.row(y), y, edit pixels.chunk(y, preview.width))
  })

  limit = patch_limit(gains, painter)
  for patch in gains.patches {
    color = painter.patched(preview.bytes.chunk(patch.pixel, 3), patch.color, limit)
    pixels[patch.pixel] = dimmed_to_fit(color, painter.ceiling)
  }

  Picture { width: preview.width, height: preview.height, pixels }
}

// Returns the most that a patch can reach except by rounding. A channel that's rounded over it is
// just cut off, since dimming the whole pixel would take the other two further from their colors.
//
// If the peak stands in for the highlight level, a display's share of the stops brings every patch
// under its ceiling, so none is ever dimmed. Files from before there were highlight levels rely on
// that to render as they did. With a stored level, a stray can be far over the ceiling, and cutting
// it off there would change its hue. So it's only held to the peak, and is then dimmed to fit.
fn patch_limit(gains: GainLayer, painter: Painter) -> F32 {
  if gains.stored_highlight_level is none { painter.ceiling } else { gains.peak }
}

// Returns the preview as linear light, dimmed if the display can't even reach white.
pub fn without_gains(preview: Preview, display_peak: DisplayPeak) -> Picture {
  claim result.width == preview.width and result.height == preview.height
  claim every color in result.pixels { is_within(color, display_peak) }
  claim every color in result.pixels { is_not_negative(color) }
  claim every pixel, color in result.pixels {
    if preview.is_black_at(pixel) { is_black(color) }
  }

  lights = level_lights.map(light => light * min(display_peak, 1.0))
  pixels = parallel.filled_by(preview.width * preview.height, i => {
    levels = preview.bytes.chunk(i, 3)
    [lights[levels[0]], lights[levels[1]], lights[levels[2]]]
  })

  Picture { width: preview.width, height: preview.height, pixels }
}

// The tables that apply one grid for one display.
pub type Painter {
  weight: F32,
  pub readonly ceiling: F32,
  max_gains: List<F32>,
  tables: GainTables,
  pub readonly across: List<Between>,
  pub readonly down: List<Between>,
} where ceiling > 0.0 and max_gains.size == 256 and max_gains[0] > 0.0
  claim every gain in @max_gains { gain >= 0.0 }
  claim every at in @across { at.is_among(@tables.columns) }
  claim every at in @down { at.is_among(@tables.rows) }

// `weight` is the share of each gain's stops to apply, from 0 to 1.
pub fn Painter.new(
  preview: Preview,
  gains: Grid,
  peak: Peak,
  weight: F32,
  display_peak: F32,
) -> Painter {
  require display_peak >= 1.0

  claim result.ceiling <= display_peak
  claim result.is_for(preview)

  ceiling = min(display_peak, max(peak, 1.0))
  Painter {
    weight,
    ceiling,
    max_gains: level_lights.map(light => ceiling / light),
    tables: gains.tables(weight),
    across: axis.places(preview.width, gains.shape.columns),
    down: axis.places(preview.height, gains.shape.rows),
  }
}

// Applies the whole of each gain, for a display that has no limit.
pub fn Painter.at_full_brightness(preview: Preview, gains: Grid, peak: Peak) -> Painter {
  Painter(preview, gains, peak, weight: 1.0, display_peak: F32.infinity())
}

pub spec fn Painter.is_for(self, preview: Preview) -> Bool {
  @across.size == preview.width and @down.size == preview.height
}

// What the grid alone makes of one pixel.
pub spec fn Painter.color_at(self, preview: Preview, x: Int, y: Int) -> Rgb {
  require @is_for(preview), 0 <= x < preview.width, 0 <= y < preview.height

  @paint(@tables.for_row(@down[y]), @across[x], preview.row(y), x)
}

// Brightens row `y` of the preview by the grid alone.
pub simd fn Painter.paint_row(self, row: [u8], y: Size, edit out: [Rgb]) {
  require row.size == 3 * out.size, out.size == @across.size, y < @down.size

  claim never panics
  claim every color in out { is_within(color, @ceiling) }
  claim every color in out { is_not_negative(color) }

  claim every x in 0..out.size {
    if has_black_at(row, x) { is_black(out[x]) }
  }

  claim every x in 0..out.size {
    identical(out[x], @paint(@tables.for_row(@down[y]), @across[x], row, x))
  }

  tables = @tables.for_row(@down[y])
  for x, at in @across { out[x] = @paint(tables, at, row, x) }
}

inline fn Painter.paint(self, row_tables: [GainTable], at: Between, row: [u8], x: Size) -> Rgb {
  claim is_within(result, @ceiling)
  claim is_not_negative(result)

  // Whatever the grid holds, it can't lift black.
  claim if has_black_at(row, x) { is_black(result) }

  level = level_at(row, x)

  // Limiting the gain keeps the hue of a pixel that the grid makes too bright.
  gain = smaller(grid.gain(row_tables, at, level), @max_gains[level])
  [
    brighten(row[3 * x], gain, @ceiling),
    brighten(row[3 * x + 1], gain, @ceiling),
    brighten(row[3 * x + 2], gain, @ceiling),
  ]
}

// There's no offset here, as other gain maps have, since that would lift black.
inline fn brighten(level: u8, gain: F32, ceiling: F32) -> F32 {
  claim if level == 0 and gain.is_finite() and ceiling > 0.0 { result == 0.0 }
  claim if not ceiling.is_nan() { result <= ceiling }
  claim if gain >= 0.0 and ceiling > 0.0 { result >= 0.0 }

  smaller(level_lights[level] * gain, ceiling)
}

fn Painter.patched(self, levels: [u8], targets: [LogLight; 3], limit: F32) -> Rgb {
  require levels.size == 3

  claim if limit >= 0.0 { is_not_negative(result) }

  var color: Rgb = [0.0; 3]
  for channel, target in targets {
    log = light.mix(F32(light.to_log(level_lights[levels[channel]])), F32(target), @weight)
    color[channel] = smaller(light.from_log(light.nearest_log(log)), limit)
  }

  color
}

// All three channels are dimmed alike, to keep their hue.
fn dimmed_to_fit(color: Rgb, ceiling: F32) -> Rgb {
  claim if not ceiling.is_nan() { is_within(result, ceiling) }
  claim if is_not_negative(color) and ceiling > 0.0 { is_not_negative(result) }

  factor = smaller(ceiling / brightness(color), 1.0)
  [
    smaller(color[0] * factor, ceiling),
    smaller(color[1] * factor, ceiling),
    smaller(color[2] * factor, ceiling),
  ]
}
