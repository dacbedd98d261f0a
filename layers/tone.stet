// Makes the preview, by dimming the bright parts of a picture until they fit under white.
//
// Shadows are left alone. The stops above them have to share the preview's top three, and those
// that the picture uses most get the most room. One rising curve serves the whole picture, since a
// curve that changed with position would spread a flat sky over several levels, and band it. All
// three channels are dimmed alike, to keep their hue.

import parallel
import ./light { LogLight, log_of_one, mix, steps_per_stop }
import ./pictures { Picture, Preview, Rgb, brightness, is_black, is_real_light, is_within }

// Light up to an eighth of white is never dimmed.
const midtone_stops = 3
const knee = log_of_one - midtone_stops * steps_per_stop

// The histogram looks at about this many pixels along each side.
const surveyed_side = 256

// Each bin is counted as having this many more, so that a few pixels can't sway the curve much.
const extra_pixels: F32 = 16.0

// The share of the room that's spread evenly, so that a rare highlight still gets some levels.
const even_share: F32 = 0.25

// The share that's kept for the stops under white, so that sunlit things still look bright.
const midtone_share: F32 = 0.3

// The range from the knee to the picture's peak, cut into bins of about a stop.
data Bins { count: Size, width: F32 } where count >= 1

// `peak` is the brightness of the picture's brightest pixel.
pub fn make_preview(picture: Picture, peak: F32) -> Preview {
  claim picture.has_size_of(result)
  claim every pixel, color in picture.pixels {
    if is_black(color) { result.is_black_at(pixel) }
  }

  // A shadow gets its plain sRGB whatever is around it, so the preview has no halo there.
  claim every pixel, color in picture.pixels {
    if is_shadow(color) { is_dimmed_by(1.0, color, result.bytes, pixel) }
  }

  span = max(Int(light.to_log(peak)), log_of_one) - knee
  count = span.ceil_div(steps_per_stop)
  bins = Bins { count, width: F32(span) / F32(count) }
  curve = dimming_curve(histogram(picture, bins), bins)

  var bytes = List.filled(3 * picture.width * picture.height, u8(0))
  parallel.each_index(picture.height, y => {
    dim_row(picture.row(y), curve, bins, edit bytes.chunk(y, 3 * picture.width))
  })

  Preview { width: picture.width, height: picture.height, bytes }
}

spec fn is_shadow(color: Rgb) -> Bool { is_real_light(color) and is_within(color, 0.125) }

// Whether the preview's pixel is the plain sRGB of `color` times `factor`.
spec fn is_dimmed_by(factor: F32, color: Rgb, bytes: [u8], pixel: Int) -> Bool {
  require 0 <= pixel, 3 * pixel + 3 <= bytes.size

  bytes[3 * pixel] == light.to_level(color[0] * factor)
    and bytes[3 * pixel + 1] == light.to_level(color[1] * factor)
    and bytes[3 * pixel + 2] == light.to_level(color[2] * factor)
}

proof fn shadow_is_under_knee(color: Rgb) {
  require is_shadow(color)

  claim light.to_log(brightness(color)) <= knee
}

// Returns the bin that a logarithm is in, and how far through it.
inline fn Bins.find(self, log: LogLight) -> (Int, F32) {
  position = F32(max(Int(log) - knee, 0)) * (1.0 / @width)
  bin = position.to_int_clamped(0, @count - 1)
  (bin, position - F32(bin))
}

// Counts the pixels in each bin.
fn histogram(picture: Picture, bins: Bins) -> List<F32> {
  var counts = List.filled(bins.count, F32(0))
  for y in 0..picture.height by picture.height.ceil_div(surveyed_side) {
    for x in 0..picture.width by picture.width.ceil_div(surveyed_side) {
      log = light.to_log(brightness(picture.row(y)[x]))
      if log <= knee { continue }
      (bin, _) = bins.find(log)
      counts[bin] += 1.0
    }
  }

  counts
}

// Returns the share of the preview's room that each bin asks for.
fn shares_for(counts: [F32]) -> List<F32> {
  // The square root keeps a large flat area from taking all of the room.
  demands = counts.map(count => (count + extra_pixels).sqrt())
  total = demands.sum()
  var shares = demands.map(demand => {
    (1.0 - even_share - midtone_share) * demand / total + even_share / F32(demands.size)
  })

  for edit share in shares[..midtone_stops] { share += midtone_share / F32(midtone_stops) }
  shares
}

// Returns the logarithm of the factor that dims the light at each edge of the bins.
fn dimming_curve(counts: [F32], bins: Bins) -> List<F32> {
  var log = F32(log_of_one)
  var curve: List<F32> = [log]
  for room in share_out(F32(log_of_one - knee), shares_for(counts), bins.width) {
    log -= bins.width - room
    curve.push(log)
  }

  curve
}

// Divides `room` in proportion to `shares`, but gives none more than `limit`, which would raise its
// contrast. What one can't use goes to the smaller ones.
fn share_out(room: F32, shares: [F32], limit: F32) -> List<F32> {
  var given = List.filled(shares.size, F32(0))
  var room_left = room, shares_left = shares.sum()
  for i in shares.sorted_indexes((a, b) => a > b) {
    given[i] = min(room_left * shares[i] / shares_left, limit)
    room_left -= given[i]
    shares_left -= shares[i]
  }

  given
}

// This takes several short passes, since one long chain of lookups would leave the processor idle.
simd fn dim_row(row: [Rgb], curve: [F32], bins: Bins, edit out: [u8]) {
  require out.size == 3 * row.size

  claim every x, color in row {
    if is_black(color) {
      out[3 * x] == 0 and out[3 * x + 1] == 0 and out[3 * x + 2] == 0
    }
  }

  claim every x, color in row {
    if is_shadow(color) { is_dimmed_by(1.0, color, out, x) }
  }

  var logs = List<LogLight>.filled(row.size, 0)
  for x, color in row { logs[x] = light.to_log(brightness(color)) }
  prove every x, color in row {
    if is_shadow(color) { logs[x] <= knee }
  } by {
    shadow_is_under_knee(color)
  }

  var factors = List.filled(row.size, F32(1))
  for x, log in logs {
    if log > knee { factors[x] = dimming(log, curve, bins) }
  }

  prove every x, color in row {
    if is_shadow(color) { factors[x] == 1.0 }
  }

  for x, color in row {
    invariant every done in 0..x { is_dimmed_by(factors[done], row[done], out, done) }

    for channel in 0..3 {
      out[3 * x + channel] = light.to_level(color[channel] * factors[x])
    }
  }

  prove every color in row {
    if is_black(color) { is_shadow(color) }
  }
}

inline fn dimming(log: LogLight, curve: [F32], bins: Bins) -> F32 {
  (bin, share) = bins.find(log)
  factor_for(mix(curve[bin], curve[bin + 1], share))
}

// The largest float has to be dimmed by 128 stops, but a LogLight is only true down to 126.
inline fn factor_for(log: F32) -> F32 {
  if log >= F32(steps_per_stop) { return light.from_log(light.nearest_log(log)) }
  light.from_log(light.nearest_log(log + F32(3 * steps_per_stop))) / 8.0
}
