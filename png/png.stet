// Writes and reads eight-bit RGB PNG files, with room for a chunk of the caller's own.

import crc
import ../layers/pictures { Preview, Side }
import ./deflate { deflate }
import ./filters
import ./inflate { inflate }

const signature: [u8; 8] = [0x89, 'P', 'N', 'G', '\r', '\n', 0x1a, '\n']

// Eight bits for each of red, green and blue, the usual compression and filters, and no
// interlacing.
const pixel_format: [u8; 5] = [8, 2, 0, 0, 0]

// A chunk's length, name and checksum.
pub const chunk_overhead = 12
pub const max_chunk_size = (1 << 31) - 1

// What's written ahead of the pixels: the signature, and chunks of 13 bytes and 1.
const header_size = 8 + 2 * chunk_overhead + 13 + 1

// The most that's written in one chunk of pixels.
const piece_size = 1 << 20

pub type PngError = not_png | unsupported | damaged | too_many_pixels(count: Int, limit: Int)

pub PngError is Shown {
  fn text(self) -> Text {
    match self {
      :not_png => "the file isn't a PNG"
      :unsupported => "the PNG isn't eight-bit RGB without interlacing"
      :damaged => "the PNG is damaged or cut short"
      :too_many_pixels(count, limit) => "the picture has {count} pixels, and max_pixels is {limit}"
    }
  }
}

// Returns a file up to the end of its pixels. Add any other chunks, and then call `finish`.
pub fn begin(preview: Preview) -> List<u8> {
  claim result == header_bytes(preview.width, preview.height) + pixel_chunks(compress(preview))

  var header = List<u8>()
  header.put_be32(u32(preview.width))
  header.put_be32(u32(preview.height))
  header.extend(pixel_format)

  var file = signature.list()
  put_chunk(edit file, "IHDR", header)
  put_chunk(edit file, "sRGB", [0])
  put_pixel_chunks(edit file, compress(preview))
  file
}

fn compress(preview: Preview) -> List<u8> {
  deflate(filters.apply(preview.bytes, 3 * preview.width))
}

fn put_pixel_chunks(edit file: List<u8>, stream: [u8]) {
  claim file == old file + pixel_chunks(stream)

  var rest = stream
  while rest.size > piece_size {
    put_chunk(edit file, "IDAT", rest[..piece_size])
    rest = rest[piece_size..]
  }

  put_chunk(edit file, "IDAT", rest)
}

spec fn header_fields(width: Side, height: Side) -> [u8] {
  big_endian_bytes(width, 4) + big_endian_bytes(height, 4) + pixel_format
}

spec fn header_bytes(width: Side, height: Side) -> [u8] {
  claim result.size == header_size

  signature + chunk_bytes("IHDR", header_fields(width, height)) + chunk_bytes("sRGB", [0])
}

spec fn pixel_chunks(stream: [u8]) -> [u8] {
  claim result.size >= chunk_overhead and result[4..8] == "IDAT".bytes

  if stream.size <= piece_size { return chunk_bytes("IDAT", stream) }
  chunk_bytes("IDAT", stream[..piece_size]) + pixel_chunks(stream[piece_size..])
}

// Whether the bytes start with a chunk that's named as pixels.
pub spec fn starts_pixels(bytes: [u8]) -> Bool { bytes.size >= 8 and bytes[4..8] == "IDAT".bytes }

// Whether `bytes` starts with `start`, and no more pixels follow that.
pub spec fn has_just_pixels_of(bytes: [u8], start: [u8]) -> Bool {
  bytes.starts_with(start) and not starts_pixels(bytes[start.size..])
}

pub fn finish(edit file: List<u8>) { put_chunk(edit file, "IEND", []) }

pub spec fn chunk_bytes(name: [u8], contents: [u8]) -> [u8] {
  require name.size == 4, contents.size <= max_chunk_size

  big_endian_bytes(contents.size, 4)
    + name
    + contents
    + big_endian_bytes(Int(checksum(name, contents)), 4)
}

pub fn put_chunk(edit file: List<u8>, name: [u8], contents: [u8]) {
  require name.size == 4, contents.size <= max_chunk_size

  claim file == old file + chunk_bytes(name, contents)

  file.put_be32(u32(contents.size))
  file.extend(name)
  file.extend(contents)
  file.put_be32(checksum(name, contents))
}

fn checksum(name: [u8], contents: [u8]) -> u32 { crc.crc32(crc.crc32(0, name), contents) }

data Chunk { name: [u8], contents: [u8], checksum: u32, end: Size }

fn chunk_at(file: [u8], start: Size) -> Chunk {
  claim if succeeds { start < result.end <= file.size }
  claim every name: List<u8>, contents: List<u8> {
    if name.size == 4
        and contents.size <= max_chunk_size
        and start <= file.size
        and file[start..].starts_with(chunk_bytes(name, contents)) {
      succeeds
        and result.name == name
        and result.contents == contents
        and result.checksum == checksum(name, contents)
        and result.end == start + chunk_overhead + contents.size
    }
  }

  size = file.be32(start) else fail PngError.damaged
  end = start + chunk_overhead + size
  if end > file.size { fail PngError.damaged }
  Chunk {
    name: file[start + 4..start + 8],
    contents: file[start + 8..end - 4],
    checksum: file.load_be32(end - 4),
    end,
  }
}

fn Chunk.verify(self) {
  if @checksum != checksum(@name, @contents) { fail PngError.damaged }
}

fn first_chunk(file: [u8]) -> Chunk {
  if not file.starts_with(signature) { fail PngError.not_png }
  chunk_at(file, signature.size)
}

// Stops at the end of the pixels, so nothing that comes after them can change or spoil them.
pub fn read_pixels(file: [u8], max_pixels: Size) -> Preview fails PngError {
  claim if succeeds { result.width * result.height <= max_pixels }

  (width, height, stream) = read_stream(file, max_pixels)
  decompress(width, height, stream)
}

// If two files start with what `begin` wrote, they're read alike, whatever follows in each.
pub proof fn ignores_the_rest(preview: Preview, a: [u8], b: [u8], max_pixels: Size) {
  require preview.width * preview.height <= max_pixels

  claim if begin(preview) returns start {
    if has_just_pixels_of(a, start) and has_just_pixels_of(b, start) {
      if read_pixels(a, max_pixels) returns found { read_pixels(b, max_pixels) == found }
    }
  }
}

fn read_stream(file: [u8], max_pixels: Size) -> (Side, Side, List<u8>) fails PngError {
  claim if succeeds { result.0 * result.1 <= max_pixels }
  claim every w: Side, h: Side, stream: List<u8> {
    if has_just_pixels_of(file, header_bytes(w, h) + pixel_chunks(stream)) and w * h <= max_pixels {
      succeeds and result == (w, h, stream)
    }
  }

  (width, height, start) = read_up_to_pixels(file, max_pixels)
  (width, height, join_pixel_chunks(file[start..]))
}

// Returns the picture's size, and where its first chunk of pixels starts.
fn read_up_to_pixels(file: [u8], max_pixels: Size) -> (Side, Side, Size) fails PngError {
  claim if succeeds { result.0 * result.1 <= max_pixels and result.2 <= file.size }
  claim every w: Side, h: Side {
    if file.starts_with(header_bytes(w, h))
        and starts_pixels(file[header_size..])
        and w * h <= max_pixels {
      succeeds and result == (w, h, header_size)
    }
  }

  first = first_chunk(file)
  prove every w: Side, h: Side {
    if file.starts_with(header_bytes(w, h)) {
      first.contents == header_fields(w, h)
        and file[first.end..].starts_with(chunk_bytes("sRGB", [0]))
        and first.end == 33
    }
  }

  (width, height) = read_header(first)
  if width * height > max_pixels { fail :too_many_pixels(width * height, max_pixels) }

  var start = first.end
  while not is_pixel_chunk_at(file, start) {
    invariant every w: Side, h: Side {
      if file.starts_with(header_bytes(w, h)) and starts_pixels(file[header_size..]) {
        start == first.end or start == header_size
      }
    }

    start = chunk_at(file, start).end
  }

  (width, height, start)
}

fn is_pixel_chunk_at(file: [u8], start: Size) -> Bool {
  claim if start <= file.size { result == starts_pixels(file[start..]) }

  file.slice(start + 4, start + 8) == "IDAT".bytes
}

fn join_pixel_chunks(bytes: [u8]) -> List<u8> fails PngError {
  claim every whole: List<u8> {
    if has_just_pixels_of(bytes, pixel_chunks(whole)) { succeeds and result == whole }
  }

  var stream = List<u8>(), start: Size = 0
  loop {
    invariant every whole: List<u8> {
      if has_just_pixels_of(bytes, pixel_chunks(whole)) {
        whole.starts_with(stream)
          and has_just_pixels_of(bytes[start..], pixel_chunks(whole[stream.size..]))
      }
    }

    chunk = chunk_at(bytes, start)
    chunk.verify()
    stream.extend(chunk.contents)
    start = chunk.end
    if not is_pixel_chunk_at(bytes, start) { return stream }
  }
}

fn decompress(width: Side, height: Side, stream: [u8]) -> Preview fails PngError {
  claim if succeeds { result.width == width and result.height == height }

  size = Size.of((3 * width + 1) * height) else fail :damaged
  filtered = inflate(stream, size) catch _ { fail :damaged }
  Preview { width, height, bytes: filters.undo(filtered, 3 * width) else fail :damaged }
}

fn read_header(chunk: Chunk) -> (Side, Side) fails PngError {
  claim every w: Side, h: Side {
    if chunk.name == "IHDR".bytes
        and chunk.contents == header_fields(w, h)
        and chunk.checksum == checksum(chunk.name, chunk.contents) {
      succeeds and result == (w, h)
    }
  }

  chunk.verify()
  if chunk.name != "IHDR" or chunk.contents.size != 13 { fail :damaged }
  width = Side.of(chunk.contents.load_be32(0)) else fail :damaged
  height = Side.of(chunk.contents.load_be32(4)) else fail :damaged
  if chunk.contents[8..] != pixel_format { fail :unsupported }
  (width, height)
}

// Verifies every chunk, or one whose name was damaged would just seem to be absent.
pub fn find_chunk(file: [u8], name: [u8]) -> [u8]? fails PngError {
  var chunk = first_chunk(file), found: [u8]? = none
  loop {
    chunk.verify()
    if chunk.name == "IEND" { return found }
    if chunk.name == name {
      if found is not none { fail :damaged }
      found = chunk.contents
    }

    chunk = chunk_at(file, chunk.end)
  }
}

// Returns the file without the chunks that have this name. Every other byte stays as it was.
// Only the chunks that are kept are verified, so that a damaged one can be removed.
pub fn without_chunk(file: [u8], name: [u8]) -> List<u8> fails PngError {
  claim never panics

  var chunk = first_chunk(file)
  chunk.verify()
  var out = copy file[..chunk.end]
  while chunk.name != "IEND" {
    start = chunk.end
    chunk = chunk_at(file, start)
    if chunk.name == name { continue }
    chunk.verify()
    out.extend(file[start..chunk.end])
  }

  out.extend(file[chunk.end..])
  out
}
