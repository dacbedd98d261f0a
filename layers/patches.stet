// Chooses the pixels to patch. Errors are measured on every pixel, with the decoder's own code.

import parallel
import ./grid { Grid }
import ./highlight { Peak }
import ./layer { Patch }
import ./light
import ./pictures {
  Picture, Preview, Rgb, brightness, is_black, is_real_light, is_within, larger, smaller,
}
import ./render { Painter }

// A patch is itself rounded by up to this much, so it couldn't be counted on to mend a smaller
// error.
pub const patch_precision: F32 = 0.0015

// The most that a patch can store, which is 0.27% under the largest float.
const max_patch_light: F32 = light.from_log(light.max_log)

// Returns at most `count` patches, with the one for the largest relative error first. Pixels with
// equal errors all get one or all go without, since patching just some would stripe a flat wall.
pub fn choose(
  picture: Picture,
  peak: Peak,
  preview: Preview,
  gains: Grid,
  count: Size,
) -> List<Patch> {
  proved require picture.has_size_of(preview)

  claim result.size <= count
  claim every patch in result { patch.pixel < picture.pixels.size }
  claim every patch in result { patch.color == light.to_logs(picture.pixels[patch.pixel]) }
  claim every patch in result {
    not (is_black(picture.pixels[patch.pixel]) and preview.is_black_at(patch.pixel))
  }

  claim are_worst_first(
    result.map(patch => patch.pixel),
    measure(picture, peak, preview, gains),
    count,
  )

  if count == 0 { return [] }
  errors = measure(picture, peak, preview, gains)
  worst_first(errors, patch_precision.bits(), count)
    .map(pixel => { Patch { pixel, color: light.to_logs(picture.pixels[pixel]) } })
}

pub spec fn are_worst_first(pixels: [u32], errors: [u32], count: Int) -> Bool {
  (every pixel in pixels {
    pixel < errors.size and errors[pixel] >= patch_precision.bits()
  })
    and (every j in 0..pixels.size {
      every i in 0..j { outranks(errors, pixels[i], pixels[j]) }
    })
    and every left_out in 0..errors.size {
      pixels.any(pixel => pixel == left_out)
        or errors[left_out] < patch_precision.bits()
        or (count_reaching(errors, errors[left_out]) > count
          and pixels.all(pixel => errors[pixel] > errors[left_out]))
    }
}

pub spec fn count_reaching(errors: [u32], floor: Int) -> Int {
  errors.count(error => error >= floor)
}

pub spec fn outranks(errors: [u32], a: Int, b: Int) -> Bool {
  require 0 <= a < errors.size, 0 <= b < errors.size

  errors[a] > errors[b] or (errors[a] == errors[b] and a < b)
}

// Light that's dimmer than the preview's first level is measured against that level. Otherwise
// every invisible speck that rounds to black would outrank the highlights. A sample that's more
// than a patch can store counts as that much, since no patch could mend the rest.
pub inline fn relative_error(original: Rgb, decoded: Rgb) -> F32 {
  claim if is_black(original) and is_black(decoded) { result.bits() == 0 }

  // It's never negative or NaN, so errors can be ranked by their bits.
  claim if is_real_light(original) and is_within(decoded, F32.infinity()) {
    result.bits() <= F32.infinity().bits()
  }

  var miss = F32(0)
  for channel in 0..3 {
    miss = larger(miss, (decoded[channel] - smaller(original[channel], max_patch_light)).abs())
  }

  miss / larger(smaller(brightness(original), max_patch_light), light.level_lights[1])
}

// Returns the bits of each pixel's error under the grid alone, which are in the same order as the
// errors.
pub fn measure(picture: Picture, peak: Peak, preview: Preview, gains: Grid) -> List<u32> {
  proved require picture.has_size_of(preview)

  claim result.size == picture.pixels.size
  claim every pixel, color in picture.pixels {
    painter = Painter.at_full_brightness(preview, gains, peak)
    result[pixel]
      == relative_error(
        color,
        painter.color_at(preview, pixel % picture.width, pixel / picture.width),
      ).bits()
  }

  claim every pixel, color in picture.pixels {
    if is_black(color) and preview.is_black_at(pixel) { result[pixel] == 0 }
  }

  painter = Painter.at_full_brightness(preview, gains, peak)
  var errors = List.filled(picture.pixels.size, u32(0))
  parallel.each_index(picture.height, y => {
    var decoded = List.filled(picture.width, [F32(0); 3])
    painter.paint_row(preview.row(y), y, edit decoded)
    compare_row(picture.row(y), decoded, edit errors.chunk(y, picture.width))
  })

  errors
}

simd fn compare_row(original: [Rgb], decoded: [Rgb], edit errors: [u32]) {
  require original.size == errors.size, decoded.size == errors.size

  claim every x in 0..errors.size { errors[x] == relative_error(original[x], decoded[x]).bits() }

  for x in 0..errors.size { errors[x] = relative_error(original[x], decoded[x]).bits() }
}

// Returns a value that more than `count` errors reach, but few more, so that the rest needn't be
// sorted.
fn shortlist_floor(errors: [u32], count: Size) -> u32 {
  claim result == 0 or count_reaching(errors, result) > count

  var histogram = List.filled(1 << 12, 0)
  for at, error in errors {
    invariant every bucket in 0..1 << 12 {
      histogram[bucket] == errors[..at].count(each => each >> 20 == bucket)
    }

    histogram[error >> 20] += 1
  }

  var reached = 0
  for bucket, size in reverse histogram {
    invariant reached == errors.count(error => error >> 20 >= bucket)

    reached += size
    if reached > count { return u32(bucket) << 20 }
  }

  0
}

// Returns the positions of the largest errors that reach `least`, as far as the first tie that
// would take them past `count`.
fn worst_first(errors: [u32], least: u32, count: Size) -> List<u32> {
  claim result.size <= count
  claim every pixel in result { pixel < errors.size and errors[pixel] >= least }
  claim every j in 0..result.size {
    every i in 0..j { outranks(errors, result[i], result[j]) }
  }

  claim every left_out in 0..errors.size {
    result.any(pixel => pixel == left_out)
      or errors[left_out] < least
      or (count_reaching(errors, errors[left_out]) > count
        and result.all(pixel => errors[pixel] > errors[left_out]))
  }

  var pixels = shortlist(errors, max(shortlist_floor(errors, count), least))
  pixels.sort_by_int(pixel => -Int(errors[pixel]))
  if pixels.size <= count { return pixels }

  cutoff = errors[pixels[count]]
  prove pixels.count(pixel => errors[pixel] >= cutoff) > count
  prove pixels.count(pixel => errors[pixel] >= cutoff) == count_reaching(errors, cutoff)

  // So there's no room for the tie at the cutoff, or for any error under it.
  prove every error in errors {
    if error <= cutoff { count_reaching(errors, error) > count }
  }

  pixels.truncate(pixels.partition_point(pixel => errors[pixel] > cutoff))
  pixels
}

fn shortlist(errors: [u32], floor: u32) -> List<u32> {
  claim every pixel in result { pixel < errors.size and errors[pixel] >= floor }
  claim result.size == errors.count(error => error >= floor)
  claim every j in 0..result.size {
    every i in 0..j { result[i] < result[j] }
  }

  claim every i, error in errors { error < floor or result.any(pixel => pixel == i) }
  claim every higher: u32 {
    if higher >= floor {
      result.count(pixel => errors[pixel] >= higher) == count_reaching(errors, higher)
    }
  }

  var pixels = List<u32>()
  for pixel, error in errors {
    if error >= floor { pixels.push(u32(pixel)) }
  }

  pixels
}
