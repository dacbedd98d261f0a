// Chooses the pixels to patch. Errors are measured on every pixel, with the decoder's own code.

import parallel
import ./grid { Grid }
import ./layer { Patch }
import ./light
import ./pictures { Picture, Preview, Rgb, brightness, larger }
import ./render { Painter }

// A patch is itself rounded by up to this much, so it couldn't be counted on to mend a smaller
// error.
const patch_precision: F32 = 0.0015

// Returns at most `count` patches, with the one for the largest relative error first.
pub fn choose(
  picture: Picture,
  peak: F32,
  preview: Preview,
  gains: Grid,
  count: Size,
) -> List<Patch> {
  claim result.size <= count
  claim every patch in result { patch.pixel < picture.pixels.size }

  if count == 0 { return [] }
  errors = measure(picture, preview, Painter(preview, gains, peak, F32.infinity()))
  floor = max(shortlist_floor(errors, count), patch_precision.bits())
  worst_first(errors, floor, count)
    .map(pixel => { Patch { pixel, color: light.to_logs(picture.pixels[pixel]) } })
}

// Light that's dimmer than the preview's first level is measured against that level. Otherwise
// every invisible speck that rounds to black would outrank the highlights.
inline fn relative_error(original: Rgb, decoded: Rgb) -> F32 {
  var miss = F32(0)
  for channel in 0..3 {
    miss = larger(miss, (decoded[channel] - original[channel]).abs())
  }

  miss / larger(brightness(original), light.level_lights[1])
}

// Returns the bits of each pixel's error, which are in the same order as the errors.
fn measure(picture: Picture, preview: Preview, painter: Painter) -> List<u32> {
  var errors = List.filled(picture.pixels.size, u32(0))
  parallel.each_index(picture.height, y => {
    var decoded = List.filled(picture.width, [F32(0); 3])
    painter.paint_row(preview.row(y), y, edit decoded)
    compare_row(picture.row(y), decoded, edit errors.chunk(y, picture.width))
  })

  errors
}

simd fn compare_row(original: [Rgb], decoded: [Rgb], edit errors: [u32]) {
  require original.size == errors.size, decoded.size == errors.size

  for x in 0..errors.size { errors[x] = relative_error(original[x], decoded[x]).bits() }
}

// Returns a value that the `count` largest errors all reach, and that few others do, so that the
// rest needn't be sorted.
fn shortlist_floor(errors: [u32], count: Size) -> u32 {
  var histogram = List.filled(1 << 12, 0)
  for error in errors { histogram[error >> 20] += 1 }

  var reached = 0
  for bucket, size in reverse histogram {
    reached += size
    if reached >= count { return u32(bucket) << 20 }
  }

  0
}

// Returns the positions of the `count` largest errors that reach `floor`. A tie goes to the
// earlier.
fn worst_first(errors: [u32], floor: u32, count: Size) -> List<u32> {
  claim result.size <= count
  claim every pixel in result { pixel < errors.size and errors[pixel] >= floor }
  claim every i in 1..result.size { errors[result[i - 1]] >= errors[result[i]] }

  // A pixel is only left out if none that's chosen has a smaller error, and it's under the floor or
  // there's no room.
  claim every left_out in 0..errors.size {
    result.any(pixel => pixel == left_out)
      or (result.all(pixel => errors[pixel] >= errors[left_out])
        and (errors[left_out] < floor or result.size == count))
  }

  var pixels = shortlist(errors, floor)
  pixels.sort_by_int(pixel => -Int(errors[pixel]))
  pixels.truncate(count)
  pixels
}

fn shortlist(errors: [u32], floor: u32) -> List<u32> {
  claim every pixel in result { pixel < errors.size and errors[pixel] >= floor }
  claim every i, error in errors { error < floor or result.any(pixel => pixel == i) }

  var pixels = List<u32>()
  for pixel, error in errors {
    if error >= floor { pixels.push(u32(pixel)) }
  }

  pixels
}
