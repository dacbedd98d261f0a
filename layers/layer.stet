// The gain layer, and its bytes. Numbers are big-endian, as in the PNG that carries it.
//
//   1 byte         the version, from 1 to 4
//   4 bytes        the brightness of the picture's brightest pixel, as an F32
//   3 bytes        the grid's columns, rows and planes, each less 1
//   4 bytes        the highlight level, as an F32, only in versions 2 and 4
//   4 bytes        the exposure in stops, as an F32, only in versions 3 and 4
//   3 per plane    the plane's base (2 bytes) and step (1 byte)
//   1 per node     by plane, then by row, then by column
//   10 per patch   a pixel's index (4 bytes), and the logarithms of its red, green and blue
//
// The patches run to the end, with the one for the largest error first. The grid has no more
// columns or rows than the picture.

import cursor
import ./exposure { Stops }
import ./grid { Grid, Scale, Shape }
import ./highlight { HighlightLevel, Peak }
import ./light { LogLight }
import ./pictures { Side }

const latest_version = 4
const header_size = 8
const scale_size = 3
pub const patch_size = 10
pub const highlight_level_size = 4
pub const exposure_size = 4

// A pixel's own color. It replaces what the preview and the grid give, so it mends hue as well.
pub data Patch { pixel: u32, color: [LogLight; 3] }

// If no highlight level is stored, the peak stands in for it. If `stops` is none, the exposure
// is 0.
pub data GainLayer {
  peak: Peak,
  stored_highlight_level: HighlightLevel? = none,
  stops: Stops? = none,
  grid: Grid,
  patches: List<Patch>,
}

pub fn GainLayer.highlight_level(self) -> HighlightLevel {
  @stored_highlight_level else max(@peak, 1.0)
}

pub fn GainLayer.exposure(self) -> Stops { @stops else 0.0 }

// Whether this can be the layer of a picture of this size.
pub spec fn GainLayer.fits(self, width: Int, height: Int) -> Bool {
  @grid.shape.columns <= width
    and @grid.shape.rows <= height
    and every patch in @patches { patch.pixel < width * height }
}

pub spec fn GainLayer.has_patch_for(self, pixel: Int) -> Bool {
  any patch in @patches { patch.pixel == pixel }
}

pub type LayerError = unknown_version(u8) | malformed

pub LayerError is Shown {
  fn text(self) -> Text {
    match self {
      :unknown_version(found) =>
        "the gain layer has version {found}, and the latest that's known is {latest_version}"
      :malformed => "the gain layer is malformed"
    }
  }
}

pub fn size_without_patches(shape: Shape) -> Size {
  header_size + scale_size * shape.planes + shape.node_count()
}

// What the optional fields add to the size above.
pub fn optional_size(highlight_level: HighlightLevel?, stops: Stops?) -> Size {
  (if highlight_level is none { 0 } else { highlight_level_size })
    + (if stops is none { 0 } else { exposure_size })
}

table version_for(highlight_level: HighlightLevel?, stops: Stops?) -> u8 {
  none    | none    => 1
  some(_) | none    => 2
  none    | some(_) => 3
  some(_) | some(_) => 4
}

pub fn GainLayer.byte_size(self) -> Size {
  optional = optional_size(@stored_highlight_level, @stops)
  size_without_patches(@grid.shape) + optional + patch_size * @patches.size
}

// The format above, for the writer's and the reader's claims.
spec fn layer_bytes(gains: GainLayer) -> [u8] {
  header_bytes(gains.peak, gains.stored_highlight_level, gains.stops, gains.grid.shape)
    + gains.grid.scales.flat_map(scale_bytes)
    + gains.grid.nodes
    + gains.patches.flat_map(patch_bytes)
}

spec fn header_bytes(
  peak: Peak,
  highlight_level: HighlightLevel?,
  stops: Stops?,
  shape: Shape,
) -> [u8] {
  [version_for(highlight_level, stops)]
    + big_endian_bytes(Int(peak.bits()), 4)
    + [u8(shape.columns - 1), u8(shape.rows - 1), u8(shape.planes - 1)]
    + (if highlight_level is some(stored) { big_endian_bytes(Int(stored.bits()), 4) } else { [] })
    + (if stops is some(given) { big_endian_bytes(Int(given.bits()), 4) } else { [] })
}

spec fn scale_bytes(scale: Scale) -> [u8] { log_bytes(scale.base) + [scale.step] }

spec fn patch_bytes(patch: Patch) -> [u8] {
  big_endian_bytes(Int(patch.pixel), 4)
    + log_bytes(patch.color[0])
    + log_bytes(patch.color[1])
    + log_bytes(patch.color[2])
}

spec fn log_bytes(log: LogLight) -> [u8] { big_endian_bytes(Int(log), 2) }

pub fn GainLayer.to_bytes(self) -> List<u8> {
  claim result == layer_bytes(self)
  claim result.size == @byte_size()

  shape = @grid.shape
  var out: List<u8> = [version_for(@stored_highlight_level, @stops)]
  out.put_be32(@peak.bits())
  out.extend([u8(shape.columns - 1), u8(shape.rows - 1), u8(shape.planes - 1)])
  if @stored_highlight_level is some(stored) { out.put_be32(stored.bits()) }
  if @stops is some(stops) { out.put_be32(stops.bits()) }
  put_scales(edit out, @grid.scales)
  out.extend(@grid.nodes)
  put_patches(edit out, @patches)
  out
}

fn put_scales(edit out: List<u8>, scales: [Scale]) {
  claim out == old out + scales.flat_map(scale_bytes)
  claim out.size == old out.size + scale_size * scales.size

  for scale in scales {
    out.put_be16(scale.base)
    out.push(scale.step)
  }
}

fn put_patches(edit out: List<u8>, patches: [Patch]) {
  claim out == old out + patches.flat_map(patch_bytes)
  claim out.size == old out.size + patch_size * patches.size

  for i, patch in patches {
    invariant out == old out + patches[..i].flat_map(patch_bytes)

    out.put_be32(patch.pixel)
    for log in patch.color { out.put_be16(log) }
  }
}

// Reads the layer of a picture of this size.
pub fn parse(bytes: [u8], width: Side, height: Side) -> GainLayer fails LayerError {
  claim if succeeds { result.fits(width, height) }

  read_fields(bytes, width, height) catch cursor.Error(_) { fail LayerError.malformed }
}

// Any layer that fits its picture is accepted, and comes back as it was written.
pub proof fn reads_back(gains: GainLayer, width: Side, height: Side) {
  require gains.fits(width, height)

  claim identical(parse(gains.to_bytes(), width, height), gains)
}

fn read_fields(bytes: [u8], width: Side, height: Side) -> GainLayer {
  claim if succeeds { result.fits(width, height) }
  claim every gains: GainLayer {
    if bytes == layer_bytes(gains) and gains.fits(width, height) {
      succeeds and identical(result, gains)
    }
  }

  var input = cursor.new(bytes)
  (peak, highlight_level, stops, shape) = read_header(edit input)

  // Rendering makes a table for each column in each row of pixels, and one for each position in the
  // grid. So a grid that's finer than its picture could make each pixel cost 256 times as much.
  if shape.columns > width or shape.rows > height { fail LayerError.malformed }

  scales = read_scales(edit input, shape.planes)
  nodes = copy input.bytes(shape.node_count())
  patches = read_patches(edit input, width * height)
  GainLayer {
    peak,
    stored_highlight_level: highlight_level,
    stops,
    grid: Grid { shape, scales, nodes },
    patches,
  }
}

fn read_header(edit input: cursor.Cursor) -> (Peak, HighlightLevel?, Stops?, Shape) {
  claim every peak: Peak, highlight_level: HighlightLevel?, stops: Stops?, shape: Shape {
    if (old input.rest).starts_with(header_bytes(peak, highlight_level, stops, shape)) {
      succeeds
        and identical(result, (peak, highlight_level, stops, shape))
        and old input.rest == header_bytes(peak, highlight_level, stops, shape) + input.rest
    }
  }

  version = input.u8()
  if not 1 <= version <= latest_version { fail LayerError.unknown_version(version) }
  brightest = Peak.of(F32.from_bits(input.be32())) else fail LayerError.malformed

  columns = Int(input.u8()) + 1
  rows = Int(input.u8()) + 1
  planes = Int(input.u8()) + 1

  var stored: HighlightLevel? = none, given: Stops? = none
  if version is 2 | 4 {
    stored = HighlightLevel.of(F32.from_bits(input.be32())) else fail LayerError.malformed
  }

  if version is 3 | 4 {
    given = Stops.of(F32.from_bits(input.be32())) else fail LayerError.malformed
  }

  (brightest, stored, given, Shape { columns, rows, planes })
}

fn read_scales(edit input: cursor.Cursor, count: Size) -> List<Scale> {
  claim if succeeds { result.size == count }
  claim every scales: List<Scale> {
    if scales.size == count and (old input.rest).starts_with(scales.flat_map(scale_bytes)) {
      succeeds and result == scales and old input.rest == scales.flat_map(scale_bytes) + input.rest
    }
  }

  var found = List<Scale>()
  for i in 0..count {
    invariant every scales: List<Scale> {
      if scales.size == count and (old input.rest).starts_with(scales.flat_map(scale_bytes)) {
        found == scales[..i] and old input.rest == scales[..i].flat_map(scale_bytes) + input.rest
      }
    }

    found.push(read_scale(edit input))
  }

  found
}

fn read_scale(edit input: cursor.Cursor) -> Scale {
  claim every scale: Scale {
    if (old input.rest).starts_with(scale_bytes(scale)) {
      succeeds and result == scale and old input.rest == scale_bytes(scale) + input.rest
    }
  }

  Scale { base: read_log(edit input), step: input.u8() }
}

fn read_patches(edit input: cursor.Cursor, pixel_count: Int) -> List<Patch> {
  claim if succeeds {
    every patch in result { patch.pixel < pixel_count }
  }

  claim every patches: List<Patch> {
    if old input.rest == patches.flat_map(patch_bytes)
        and patches.all(patch => patch.pixel < pixel_count) {
      succeeds and result == patches
    }
  }

  var found = List<Patch>()
  while not input.is_at_end() {
    invariant every patches: List<Patch> {
      if old input.rest == patches.flat_map(patch_bytes) {
        found.size <= patches.size
          and found == patches[..found.size]
          and input.rest == patches[found.size..].flat_map(patch_bytes)
      }
    }

    next = read_patch(edit input)
    if next.pixel >= pixel_count { fail LayerError.malformed }
    found.push(next)
  }

  found
}

fn read_patch(edit input: cursor.Cursor) -> Patch {
  claim every patch: Patch {
    if (old input.rest).starts_with(patch_bytes(patch)) {
      succeeds and result == patch and old input.rest == patch_bytes(patch) + input.rest
    }
  }

  pixel = input.be32()
  Patch { pixel, color: [read_log(edit input), read_log(edit input), read_log(edit input)] }
}

fn read_log(edit input: cursor.Cursor) -> LogLight {
  claim every log: LogLight {
    if (old input.rest).starts_with(log_bytes(log)) {
      succeeds and result == log and old input.rest == log_bytes(log) + input.rest
    }
  }

  LogLight.of(input.be16()) else fail LayerError.malformed
}
