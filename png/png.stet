// Writes and reads eight-bit RGB PNG files, with room for a chunk of the caller's own.

import crc
import ../layers/pictures { Preview, Side }
import ./deflate { deflate }
import ./filters
import ./inflate { inflate }

const signature: [u8; 8] = [0x89, 'P', 'N', 'G', '\r', '\n', 0x1a, '\n']

// Eight bits for each of red, green and blue, the usual compression and filters, and no
// interlacing.
const pixel_format: [u8; 5] = [8, 2, 0, 0, 0]

// A chunk's length, name and checksum.
pub const chunk_overhead = 12
pub const max_chunk_size = (1 << 31) - 1

pub type PngError = not_png | unsupported | damaged | too_many_pixels(count: Int, limit: Int)

pub PngError is Shown {
  fn text(self) -> Text {
    match self {
      :not_png => "the file isn't a PNG"
      :unsupported => "the PNG isn't eight-bit RGB without interlacing"
      :damaged => "the PNG is damaged or cut short"
      :too_many_pixels(count, limit) => "the picture has {count} pixels, and max_pixels is {limit}"
    }
  }
}

// Returns a file up to the end of its pixels. Add any other chunks, and then call `finish`.
pub fn begin(preview: Preview) -> List<u8> {
  var header = List<u8>()
  header.put_be32(u32(preview.width))
  header.put_be32(u32(preview.height))
  header.extend(pixel_format)

  var file = signature.list()
  put_chunk(edit file, "IHDR", header)
  put_chunk(edit file, "sRGB", [0])
  stream = deflate(filters.apply(preview.bytes, 3 * preview.width))
  for piece in stream.chunks(1 << 20) { put_chunk(edit file, "IDAT", piece) }
  file
}

pub fn finish(edit file: List<u8>) { put_chunk(edit file, "IEND", []) }

pub spec fn chunk_bytes(name: [u8], contents: [u8]) -> [u8] {
  require name.size == 4, contents.size <= max_chunk_size

  big_endian_bytes(contents.size, 4)
    + name
    + contents
    + big_endian_bytes(Int(checksum(name, contents)), 4)
}

pub fn put_chunk(edit file: List<u8>, name: [u8], contents: [u8]) {
  require name.size == 4, contents.size <= max_chunk_size

  claim file == old file + chunk_bytes(name, contents)

  file.put_be32(u32(contents.size))
  file.extend(name)
  file.extend(contents)
  file.put_be32(checksum(name, contents))
}

fn checksum(name: [u8], contents: [u8]) -> u32 { crc.crc32(crc.crc32(0, name), contents) }

data Chunk { name: [u8], contents: [u8], checksum: u32, end: Size }

fn chunk_at(file: [u8], start: Size) -> Chunk {
  claim if succeeds { start < result.end <= file.size }

  size = file.be32(start) else fail PngError.damaged
  end = start + chunk_overhead + size
  if end > file.size { fail PngError.damaged }
  Chunk {
    name: file[start + 4..start + 8],
    contents: file[start + 8..end - 4],
    checksum: file.load_be32(end - 4),
    end,
  }
}

fn Chunk.verify(self) {
  if @checksum != checksum(@name, @contents) { fail PngError.damaged }
}

fn first_chunk(file: [u8]) -> Chunk {
  if not file.starts_with(signature) { fail PngError.not_png }
  chunk_at(file, signature.size)
}

// Stops at the end of the pixels, so nothing that comes after them can change or spoil them.
pub fn read_pixels(file: [u8], max_pixels: Size) -> Preview fails PngError {
  var chunk = first_chunk(file)
  (width, height) = read_header(chunk)
  if width * height > max_pixels { fail :too_many_pixels(width * height, max_pixels) }

  while chunk.name != "IDAT" { chunk = chunk_at(file, chunk.end) }
  var stream = List<u8>()
  loop {
    chunk.verify()
    stream.extend(chunk.contents)
    if file.slice(chunk.end + 4, chunk.end + 8) != "IDAT".bytes { break }
    chunk = chunk_at(file, chunk.end)
  }

  size = Size.of((3 * width + 1) * height) else fail :damaged
  filtered = inflate(stream, size) catch _ { fail :damaged }
  Preview { width, height, bytes: filters.undo(filtered, 3 * width) else fail :damaged }
}

fn read_header(chunk: Chunk) -> (Side, Side) fails PngError {
  chunk.verify()
  if chunk.name != "IHDR" or chunk.contents.size != 13 { fail :damaged }
  width = Side.of(chunk.contents.load_be32(0)) else fail :damaged
  height = Side.of(chunk.contents.load_be32(4)) else fail :damaged
  if chunk.contents[8..] != pixel_format { fail :unsupported }
  (width, height)
}

// Verifies every chunk, or one whose name was damaged would just seem to be absent.
pub fn find_chunk(file: [u8], name: [u8]) -> [u8]? fails PngError {
  var chunk = first_chunk(file), found: [u8]? = none
  loop {
    chunk.verify()
    if chunk.name == "IEND" { return found }
    if chunk.name == name {
      if found is not none { fail :damaged }
      found = chunk.contents
    }

    chunk = chunk_at(file, chunk.end)
  }
}

// Returns the file without the chunks that have this name. Every other byte stays as it was.
pub fn without_chunk(file: [u8], name: [u8]) -> List<u8> fails PngError {
  claim never panics

  var chunk = first_chunk(file)
  var out = copy file[..chunk.end]
  while chunk.name != "IEND" {
    start = chunk.end
    chunk = chunk_at(file, start)
    if chunk.name != name { out.extend(file[start..chunk.end]) }
  }

  out.extend(file[chunk.end..])
  out
}
