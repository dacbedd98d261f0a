// Makes the preview, by dimming the bright parts of a picture until they fit under white.
//
// Shadows are left alone. The stops above them have to share the preview's top three, and those
// that the picture uses most get the most room. One rising curve serves the whole picture, since a
// curve that changed with position would spread a flat sky over several levels, and band it. All
// three channels are dimmed alike, to keep their hue.
//
// The curve is made for the picture as if it stopped at its highlight level, and only then gives up
// a few levels to the strays above that.

import parallel
import ./curve { ToneCurve, knee, midtone_stops }
import ./highlight { Highlights }
import ./light { log_of_one, mix, steps_per_stop }
import ./pictures {
  Picture, Preview, Rgb, brightness, has_black_at, is_black, is_gray, is_real_light, is_within,
  level_at,
}
import ./strays

// The histogram looks at about this many pixels along each side.
const surveyed_side = 256

// Each bin is counted as having this many more, so that a few pixels can't sway the curve much.
const extra_pixels: F32 = 16.0

// The share of the room that's spread evenly, so that a rare highlight still gets some levels.
const even_share: F32 = 0.25

// The share that's kept for the stops under white, so that sunlit things still look bright.
const midtone_share: F32 = 0.3

// The range from the knee to the highlight level, cut into bins of about a stop.
data Bins { count: Size, width: F32 } where count >= 1

pub fn make_preview(picture: Picture, highlights: Highlights) -> Preview {
  claim picture.has_size_of(result)
  claim every pixel, color in picture.pixels {
    if is_black(color) { result.is_black_at(pixel) }
  }

  // A shadow gets its plain sRGB whatever is around it, so the preview has no halo there.
  claim every pixel, color in picture.pixels {
    if is_shadow(color) { is_shown_as(color, result.bytes, pixel) }
  }

  // A brighter gray never has a lower level than a dimmer one.
  claim keeps_grays_in_order(picture, result)

  tones = curve_for(picture, highlights)
  var bytes = List.filled(3 * picture.width * picture.height, u8(0))
  parallel.each_index(picture.height, y => {
    dim_row(picture.row(y), tones, edit bytes.chunk(y, 3 * picture.width))
  })

  prove every pixel, color in picture.pixels { is_shown_as(tones.dim(color), bytes, pixel) }
  prove every pixel, color in picture.pixels {
    if is_black(color) { has_black_at(bytes, pixel) }
  } by {
    black_is_shown_as_black(color, bytes, pixel)
  }

  prove every a, dimmer in picture.pixels {
    every b, brighter in picture.pixels {
      if is_gray(dimmer) and is_gray(brighter) and dimmer[0] <= brighter[0] {
        level_at(bytes, a) <= level_at(bytes, b)
      }
    }
  } by {
    tones.keeps_order(dimmer, brighter)
  }

  Preview { width: picture.width, height: picture.height, bytes }
}

fn curve_for(picture: Picture, highlights: Highlights) -> ToneCurve {
  span = light.to_log(highlights.highlight_level) - knee
  count = span.ceil_div(steps_per_stop)
  bins = Bins { count, width: F32(span) / F32(count) }
  ceilings = ceilings_for(dimming_at_edges(histogram(picture, bins), bins), bins, span)
  ToneCurve(strays.make_room(ceilings, highlights))
}

spec fn keeps_grays_in_order(picture: Picture, preview: Preview) -> Bool {
  require picture.has_size_of(preview)

  every a, dimmer in picture.pixels {
    every b, brighter in picture.pixels {
      if is_gray(dimmer) and is_gray(brighter) and dimmer[0] <= brighter[0] {
        level_at(preview.bytes, a) <= level_at(preview.bytes, b)
      }
    }
  }
}

spec fn is_shadow(color: Rgb) -> Bool { is_real_light(color) and is_within(color, 0.125) }

// Whether the preview's pixel is the plain sRGB of `color`.
spec fn is_shown_as(color: Rgb, bytes: [u8], pixel: Int) -> Bool {
  require 0 <= pixel, 3 * pixel + 3 <= bytes.size

  bytes[3 * pixel] == light.to_level(color[0])
    and bytes[3 * pixel + 1] == light.to_level(color[1])
    and bytes[3 * pixel + 2] == light.to_level(color[2])
}

proof fn black_is_shown_as_black(color: Rgb, bytes: [u8], pixel: Int) {
  require is_black(color), 0 <= pixel, 3 * pixel + 3 <= bytes.size

  claim is_shadow(color)
  claim if is_shown_as(color, bytes, pixel) { has_black_at(bytes, pixel) }
}

// Returns the bin that's this many steps above the knee, and how far through it they reach.
inline fn Bins.find(self, steps: Int) -> (Int, F32) {
  position = F32(steps) * (1.0 / @width)
  bin = position.to_int_clamped(0, @count - 1)
  (bin, position - F32(bin))
}

// Counts the pixels in each bin. A stray is in the last, as it would be at the highlight level.
fn histogram(picture: Picture, bins: Bins) -> List<F32> {
  var counts = List.filled(bins.count, F32(0))
  for y in 0..picture.height by picture.height.ceil_div(surveyed_side) {
    for x in 0..picture.width by picture.width.ceil_div(surveyed_side) {
      log = light.to_log(brightness(picture.row(y)[x]))
      if log <= knee { continue }
      (bin, _) = bins.find(log - knee)
      counts[bin] += 1.0
    }
  }

  counts
}

// Returns the share of the preview's room that each bin asks for.
fn shares_for(counts: [F32]) -> List<F32> {
  // The square root keeps a large flat area from taking all of the room.
  demands = counts.map(count => (count + extra_pixels).sqrt())
  total = demands.sum()
  var shares = demands.map(demand => {
    (1.0 - even_share - midtone_share) * demand / total + even_share / F32(demands.size)
  })

  for edit share in shares[..midtone_stops] { share += midtone_share / F32(midtone_stops) }
  shares
}

// Returns the logarithm of the factor that dims the light at each edge of the bins, in steps.
fn dimming_at_edges(counts: [F32], bins: Bins) -> List<F32> {
  var log = F32(0)
  var logs: List<F32> = [log]
  for room in share_out(F32(log_of_one - knee), shares_for(counts), bins.width) {
    log -= bins.width - room
    logs.push(log)
  }

  logs
}

// Divides `room` in proportion to `shares`, but gives none more than `limit`, which would raise its
// contrast. What one can't use goes to the smaller ones.
fn share_out(room: F32, shares: [F32], limit: F32) -> List<F32> {
  var given = List.filled(shares.size, F32(0))
  var room_left = room, shares_left = shares.sum()
  for i in shares.sorted_indexes((a, b) => a > b) {
    given[i] = min(room_left * shares[i] / shares_left, limit)
    room_left -= given[i]
    shares_left -= shares[i]
  }

  given
}

// Returns what each step from the knee up is dimmed to. Each is one step generous, so that a part
// of the curve that does no dimming leaves light exactly as it is.
fn ceilings_for(dimming: [F32], bins: Bins, span: Size) -> List<F32> {
  List.filled_by(span + 1, steps => {
    (bin, share) = bins.find(steps)
    log = F32(knee - log_of_one + steps + 1) + mix(dimming[bin], dimming[bin + 1], share)
    min((log / F32(steps_per_stop)).exp2(), 1.0)
  })
}

simd fn dim_row(row: [Rgb], tones: ToneCurve, edit out: [u8]) {
  require out.size == 3 * row.size

  claim every x, color in row { is_shown_as(tones.dim(color), out, x) }

  for x, color in row {
    dimmed = tones.dim(color)
    for channel in 0..3 { out[3 * x + channel] = light.to_level(dimmed[channel]) }
  }
}
