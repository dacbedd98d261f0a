// The gain layer, and its bytes. Numbers are big-endian, as in the PNG that carries it.
//
//   1 byte         the version, which is 1
//   4 bytes        the brightness of the picture's brightest pixel, as an F32
//   3 bytes        the grid's columns, rows and planes, each less 1
//   3 per plane    the plane's base (2 bytes) and step (1 byte)
//   1 per node     by plane, then by row, then by column
//   10 per patch   a pixel's index (4 bytes), and the logarithms of its red, green and blue
//
// The patches run to the end, with the one for the largest error first. The grid has no more
// columns or rows than the picture.

import cursor
import ./grid { Grid, Scale, Shape }
import ./light { LogLight }
import ./pictures { Side }

const version = 1
const header_size = 8
const scale_size = 3
pub const patch_size = 10

// A pixel's own color. It replaces what the preview and the grid give, so it mends hue as well.
pub data Patch { pixel: u32, color: [LogLight; 3] }

// The brightness of a picture's brightest pixel.
pub type Peak = F32 where 0.0 <= it <= F32.max_value()

pub data GainLayer { peak: Peak, grid: Grid, patches: List<Patch> }

// Whether this can be the layer of a picture of this size.
pub spec fn GainLayer.fits(self, width: Int, height: Int) -> Bool {
  @grid.shape.columns <= width
    and @grid.shape.rows <= height
    and every patch in @patches { patch.pixel < width * height }
}

pub spec fn GainLayer.has_patch_for(self, pixel: Int) -> Bool {
  any patch in @patches { patch.pixel == pixel }
}

pub type LayerError = unknown_version(u8) | malformed

pub LayerError is Shown {
  fn text(self) -> Text {
    match self {
      :unknown_version(found) => "the gain layer has version {found}, and only {version} is known"
      :malformed => "the gain layer is malformed"
    }
  }
}

pub fn size_without_patches(shape: Shape) -> Size {
  header_size + scale_size * shape.planes + shape.node_count()
}

pub fn GainLayer.byte_size(self) -> Size {
  size_without_patches(@grid.shape) + patch_size * @patches.size
}

pub fn GainLayer.to_bytes(self) -> List<u8> {
  claim result.size == @byte_size()

  shape = @grid.shape
  var out: List<u8> = [version]
  out.put_be32(@peak.bits())
  out.extend([u8(shape.columns - 1), u8(shape.rows - 1), u8(shape.planes - 1)])
  for scale in @grid.scales {
    out.put_be16(scale.base)
    out.push(scale.step)
  }

  out.extend(@grid.nodes)
  for patch in @patches {
    out.put_be32(patch.pixel)
    for log in patch.color { out.put_be16(log) }
  }

  out
}

// Reads the layer of a picture of this size.
pub fn parse(bytes: [u8], width: Side, height: Side) -> GainLayer fails LayerError {
  claim if succeeds { result.fits(width, height) }

  read_fields(bytes, width, height) catch cursor.Error(_) { fail LayerError.malformed }
}

fn read_fields(bytes: [u8], width: Side, height: Side) -> GainLayer {
  claim if succeeds { result.fits(width, height) }

  var input = cursor.new(bytes)
  found_version = input.u8()
  if found_version != version { fail LayerError.unknown_version(found_version) }
  peak = Peak.of(F32.from_bits(input.be32())) else fail LayerError.malformed

  columns = Int(input.u8()) + 1
  rows = Int(input.u8()) + 1
  planes = Int(input.u8()) + 1
  shape = Shape { columns, rows, planes }

  // Rendering makes a curve for each column in each row of pixels, and one for each position in the
  // grid. So a grid that's finer than its picture could make each pixel cost 256 times as much.
  if columns > width or rows > height { fail LayerError.malformed }

  scales = List.filled_by(planes, _ => Scale { base: read_log(edit input), step: input.u8() })
  nodes = copy input.bytes(shape.node_count())

  var patches = List<Patch>()
  while not input.is_at_end() {
    pixel = input.be32()
    if pixel >= width * height { fail LayerError.malformed }
    color = [read_log(edit input), read_log(edit input), read_log(edit input)]
    patches.push(Patch { pixel, color })
  }

  GainLayer { peak, grid: Grid { shape, scales, nodes }, patches }
}

fn read_log(edit input: cursor.Cursor) -> LogLight {
  LogLight.of(input.be16()) else fail LayerError.malformed
}
