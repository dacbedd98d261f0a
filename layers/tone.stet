// Makes the preview, by dimming the bright parts of a picture until they fit under white.
//
// Shadows are left alone. The stops above them have to share the preview's top three, and above
// white each region gives the most room to those that it uses most. The regions' curves are
// blended, and each of them only rises. So position and preview level are enough to say how much a
// pixel was dimmed, which is what lets a coarse grid undo it. All three channels are dimmed alike,
// to keep their hue.

import parallel
import ./axis { Between }
import ./light { LogLight, log_of_one, mix, steps_per_stop }
import ./pictures { Picture, Preview, Rgb, brightness, is_black, is_real_light, is_within }

// Light up to an eighth of white is never dimmed.
const midtone_stops = 3
const knee = log_of_one - midtone_stops * steps_per_stop

// How many curves there are along each side. With more, their changes would show as blotches.
const regions = 4

// The histograms look at about this many pixels along each side.
const surveyed_side = 256

// The share of the room that's spread evenly, so that a rare highlight still gets some levels.
const even_share: F32 = 0.25

// The share that's kept for the stops under white, so that sunlit things still look bright.
const midtone_share: F32 = 0.3

// The range from the knee to the picture's peak, cut into bins of about a stop.
data Bins { count: Size, width: F32 } where count >= 1

// `peak` is the brightness of the picture's brightest pixel.
pub fn make_preview(picture: Picture, peak: F32) -> Preview {
  claim picture.has_size_of(result)
  claim every pixel, color in picture.pixels {
    if is_black(color) { result.is_black_at(pixel) }
  }

  // A shadow gets its plain sRGB whatever is around it, so the preview has no halo there.
  claim every pixel, color in picture.pixels {
    if is_shadow(color) { is_dimmed_by(1.0, color, result.bytes, pixel) }
  }

  span = max(Int(light.to_log(peak)), log_of_one) - knee
  count = span.ceil_div(steps_per_stop)
  bins = Bins { count, width: F32(span) / F32(count) }
  curves = dimming_curves(histograms(picture, bins), bins)

  across = axis.places(picture.width, regions)
  down = axis.places(picture.height, regions)
  var bytes = List.filled(3 * picture.width * picture.height, u8(0))
  parallel.each_index(picture.height, y => {
    row_curves = curves_for_row(curves, down[y])
    dim_row(picture.row(y), across, row_curves, bins, edit bytes.chunk(y, 3 * picture.width))
  })

  Preview { width: picture.width, height: picture.height, bytes }
}

spec fn is_shadow(color: Rgb) -> Bool { is_real_light(color) and is_within(color, 0.125) }

// Whether the preview's pixel is the plain sRGB of `color` times `factor`.
spec fn is_dimmed_by(factor: F32, color: Rgb, bytes: [u8], pixel: Int) -> Bool {
  require 0 <= pixel, 3 * pixel + 3 <= bytes.size

  bytes[3 * pixel] == light.to_level(color[0] * factor)
    and bytes[3 * pixel + 1] == light.to_level(color[1] * factor)
    and bytes[3 * pixel + 2] == light.to_level(color[2] * factor)
}

proof fn shadow_is_under_knee(color: Rgb) {
  require is_shadow(color)

  claim light.to_log(brightness(color)) <= knee
}

// Returns the bin that a logarithm is in, and how far through it.
inline fn Bins.find(self, log: LogLight) -> (Int, F32) {
  position = F32(max(Int(log) - knee, 0)) * (1.0 / @width)
  bin = position.to_int_clamped(0, @count - 1)
  (bin, position - F32(bin))
}

// Counts the pixels in each bin around each region's center, with nearer ones counting for more.
fn histograms(picture: Picture, bins: Bins) -> List<List<F32>> {
  var counts = List.filled(regions * regions, List.filled(bins.count, F32(0)))
  across = axis.places(picture.width, regions)
  down = axis.places(picture.height, regions)
  for y in 0..picture.height by picture.height.ceil_div(surveyed_side) {
    for x in 0..picture.width by picture.width.ceil_div(surveyed_side) {
      log = light.to_log(brightness(picture.row(y)[x]))
      if log <= knee { continue }
      (bin, _) = bins.find(log)
      for (row, row_weight) in down[y].weights() {
        for (column, column_weight) in across[x].weights() {
          counts[row * regions + column][bin] += row_weight * column_weight
        }
      }
    }
  }

  counts
}

// Returns a curve for each region. As far as white they all follow their average, or a flat wall
// would be dimmed more beside a window than far from it.
fn dimming_curves(regional: [List<F32>], bins: Bins) -> List<List<F32>> {
  shares = regional.map(shares_for)
  wanted = shares.map(its_shares => share_out(F32(log_of_one - knee), its_shares, bins.width))
  averages = List.filled_by(bins.count, bin => wanted.sum(rooms => rooms[bin]) / F32(wanted.size))

  (white_bin, _) = bins.find(log_of_one - 1)
  common = averages[..white_bin + 1]
  room_left = averages[common.size..].sum()
  shares.map(its_shares => {
    dimming_curve(common + share_out(room_left, its_shares[common.size..], bins.width), bins.width)
  })
}

// Returns the share of the preview's room that each bin asks for.
fn shares_for(histogram: [F32]) -> List<F32> {
  // The square root keeps a large flat area from taking all of the room.
  demands = histogram.map(count => (count + 1.0).sqrt())
  total = demands.sum()
  var shares = demands.map(demand => {
    (1.0 - even_share - midtone_share) * demand / total + even_share / F32(demands.size)
  })

  for edit share in shares[..midtone_stops] { share += midtone_share / F32(midtone_stops) }
  shares
}

// Returns the logarithm of the factor that dims the light at each edge of the bins.
fn dimming_curve(rooms: [F32], bin_width: F32) -> List<F32> {
  var log = F32(log_of_one)
  var curve: List<F32> = [log]
  for room in rooms {
    log -= bin_width - room
    curve.push(log)
  }

  curve
}

// Divides `room` in proportion to `shares`, but gives none more than `limit`, which would raise its
// contrast. What one can't use goes to the smaller ones.
fn share_out(room: F32, shares: [F32], limit: F32) -> List<F32> {
  var given = List.filled(shares.size, F32(0))
  var room_left = room, shares_left = shares.sum()
  for i in shares.sorted_indexes((a, b) => a > b) {
    given[i] = min(room_left * shares[i] / shares_left, limit)
    room_left -= given[i]
    shares_left -= shares[i]
  }

  given
}

// Blends the curves above and below a row of pixels, and puts them end to end.
fn curves_for_row(curves: [List<F32>], at: Between) -> List<F32> {
  var blended = List<F32>()
  for column in 0..regions {
    below = curves[Int(at.high) * regions + column]
    for i, above in curves[Int(at.low) * regions + column] {
      blended.push(mix(above, below[i], at.share))
    }
  }

  blended
}

// This takes several short passes, since one long chain of lookups would leave the processor idle.
simd fn dim_row(row: [Rgb], across: [Between], curves: [F32], bins: Bins, edit out: [u8]) {
  require across.size == row.size, out.size == 3 * row.size

  claim every x, color in row {
    if is_black(color) {
      out[3 * x] == 0 and out[3 * x + 1] == 0 and out[3 * x + 2] == 0
    }
  }

  claim every x, color in row {
    if is_shadow(color) { is_dimmed_by(1.0, color, out, x) }
  }

  var logs = List<LogLight>.filled(row.size, 0)
  for x, color in row { logs[x] = light.to_log(brightness(color)) }
  prove every x, color in row {
    if is_shadow(color) { logs[x] <= knee }
  } by {
    shadow_is_under_knee(color)
  }

  var factors = List.filled(row.size, F32(1))
  for x, log in logs {
    if log > knee { factors[x] = dimming(log, across[x], curves, bins) }
  }

  prove every x, color in row {
    if is_shadow(color) { factors[x] == 1.0 }
  }

  for x, color in row {
    invariant every done in 0..x { is_dimmed_by(factors[done], row[done], out, done) }

    for channel in 0..3 {
      out[3 * x + channel] = light.to_level(color[channel] * factors[x])
    }
  }

  prove every color in row {
    if is_black(color) { is_shadow(color) }
  }
}

inline fn dimming(log: LogLight, at: Between, curves: [F32], bins: Bins) -> F32 {
  (bin, share) = bins.find(log)
  left = Int(at.low) * (bins.count + 1) + bin
  right = Int(at.high) * (bins.count + 1) + bin
  on_left = mix(curves[left], curves[left + 1], share)
  on_right = mix(curves[right], curves[right + 1], share)
  factor_for(mix(on_left, on_right, at.share))
}

// The largest float has to be dimmed by 128 stops, but a LogLight is only true down to 126.
inline fn factor_for(log: F32) -> F32 {
  if log >= F32(steps_per_stop) { return light.from_log(light.nearest_log(log)) }
  light.from_log(light.nearest_log(log + F32(3 * steps_per_stop))) / 8.0
}
